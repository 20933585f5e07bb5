// The stored data, and the rules that every change to it follows.
import tzdata
import server/saved_state { Tx }
import server/store
import ./access { Role }
import ./amendment { Reason }
import ./calendar { Calendar }
import ./district_grid { DistrictGrid }
import ./district_map { DistrictMap }
import ./grid { Frame, Shape, Span }
import ./issuing { is_issued_rightly }
import ./rulebook { Rulebook }
import ./wording { Wording }

// One period, such as today or tonight. It keeps the map that it was created on. `grid_version`
// goes up by one with each replacement of its grid, and each batch of edits. `time_zone` is an IANA
// name.
pub data Forecast {
  starts: Moment,
  shape: Shape,
  map_version: Int,
  grid_version: Int = 1,
  time_zone: Text? = none,
}

fn Forecast.start_of(self, hour: Int) -> Moment { @starts + 1h * hour }

pub fn Forecast.ends(self) -> Moment { @start_of(@shape.hours) }

// Returns when the span's first hour starts, and when its last ends.
pub fn Forecast.times_of(self, hours: Span) -> (Moment, Moment) {
  (@start_of(hours.first), @start_of(hours.last + 1))
}

// Returns none if there's no such zone.
pub fn Forecast.calendar(self) -> Calendar? {
  claim if result is some(found) {
    found.starts == @starts
      and (found.zone is none) == (@time_zone is none)
      and found.divides(@shape.hours)
  }

  name = @time_zone else return Calendar { starts: @starts }
  Calendar.in_zone(try tzdata.load(name), @starts, @shape.hours)
}

pub data ForecastIndexes { ends: store.Index<Moment> }

pub ForecastIndexes is store.Indexes<Text, Forecast> {
  fn add_keys(edit self, _id: Text, forecast: Forecast) { @ends.add(forecast.ends()) }
}

// One district's issued text. `reasons` says why it amended the one before.
pub data Bulletin {
  district_name: Text,
  issued_at: Moment,
  issued_by: Text,
  wording: Wording,
  reasons: List<Reason>,
}

// A forecast, a district, and a number that counts that district's bulletins from 1.
pub type BulletinKey = (Text, Text, Int)

pub type State {
  // Every version of the map and of the rulebook, numbered from 1.
  pub maps: store.Table<Int, DistrictMap> = store.Table(),
  pub rulebooks: store.Table<Int, Rulebook> = store.Table(),
  pub forecasts: store.Table<Text, Forecast, store.InMemory, ForecastIndexes> = store.Table(),
  // The grids that forecasters edit, by forecast and hour.
  pub frames: store.Table<(Text, Int), Frame, store.OnDisk> = store.Table(),
  pub bulletins: store.Table<BulletinKey, Bulletin, store.OnDisk> = store.Table(),
  // The values that each bulletin was worded from, which later edits are compared with.
  pub issued_grids: store.Table<BulletinKey, DistrictGrid, store.OnDisk> = store.Table(),
}

pub State is store.Tables

pub const database = saved_state.Database<State>.new()

// This is 0, which no map has, until the first is saved.
pub fn State.map_version(self) -> Int { @maps.size() }

pub spec fn State.map_of(self, id: Str) -> DistrictMap? {
  @maps.row((try @forecasts.row(id)).map_version)
}

pub spec fn State.calendar_of(self, id: Str) -> Calendar? { (try @forecasts.row(id)).calendar() }

pub spec fn State.present_rulebook(self) -> Rulebook {
  @rulebooks.row(@rulebooks.size()) else rulebook.standard()
}

pub fn State.rulebook(self) -> Rulebook {
  claim result == @present_rulebook()

  @rulebooks.get(@rulebooks.size()) else rulebook.standard()
}

pub spec fn State.issued_count(self, id: Str, district: Str) -> Int {
  @bulletins.count_in(:under((id, district)))
}

// This is 0 until the district has been issued.
pub fn State.last_number(self, id: Str, district: Str) -> Int {
  claim result == @issued_count(id, district)

  @bulletins.count_under((id, district))
}

// `State.rules` numbers a district's bulletins from 1 with no gaps, so the last has their count.
pub spec fn State.last_bulletin(self, id: Str, district: Str) -> Bulletin? {
  last = @issued_count(id, district)
  if 0 <= last <= Int.max_value() { @bulletins.row((id, district, last)) } else { none }
}

// Returns the district's last bulletin with its number, or none until it has been issued.
pub fn State.last_issue(self, id: Str, district: Str) -> (Int, Bulletin)? {
  claim match result {
    some((number, bulletin)) =>
      number == @issued_count(id, district) and @last_bulletin(id, district) == some(bulletin)
    none => @issued_count(id, district) == 0
  }

  number = @last_number(id, district)
  if number == 0 { return none }
  (number, @bulletins.get((id, district, number)) else panic("bulletins are numbered from 1"))
}

pub State is saved_state.Stored {
  keeps_members = true

  fn rules(before: State, after: State, edit tx: Tx) {
    // A new table won't compile until it's listed here.
    State { maps, rulebooks, forecasts, frames, bulletins, issued_grids } = after

    has_admin = tx.members.list().items.any(member => member.role == Role.admin.rank)
    tx.guard_rule("there's always an admin", has_admin)

    is_admin = tx.role >= Role.admin.rank
    maps_are_added = maps.all_changes(before.maps, (_, earlier, _) => is_admin and earlier is none)
    tx.guard_rule("only an admin adds a map, and nobody changes one", maps_are_added)

    admin_sets_rules = rulebooks.all_changes(before.rulebooks, (_, _, _) => is_admin)
    tx.guard_rule("only an admin sets the rulebook", admin_sets_rules)

    // The present map and rulebook are found by counting.
    versions_are_in_order = maps.all_changes(
      before.maps,
      (version, earlier, _) => earlier is none and version == before.maps.size() + 1,
    )
      and rulebooks.all_changes(
        before.rulebooks,
        (version, earlier, _) => earlier is none and version == before.rulebooks.size() + 1,
      )
    kept_versions_are_in_order = tx.keeps_rule(
      "a map or a rulebook takes the next version, and is kept",
      versions_are_in_order,
    )
    proved require kept_versions_are_in_order

    forecasts_are_fixed = forecasts.all_changes(
      before.forecasts,
      (_, earlier, later) => match (earlier, later) {
        (some(was), some(now)) => now == Forecast { ..was, grid_version: now.grid_version }
        else => true
      },
    )
    kept_forecasts_are_fixed =
      tx.keeps_rule("a forecast's period, zone and map never change", forecasts_are_fixed)
    proved require kept_forecasts_are_fixed

    version_counts_up = forecasts.all_changes(
      before.forecasts,
      (_, earlier, later) => match (earlier, later) {
        (some(was), some(now)) => i128(now.grid_version) - was.grid_version == 1
        (none, some(now)) => now.grid_version == 1
        else => true
      },
    )
    kept_version_counts_up =
      tx.keeps_rule("a grid's version starts at 1, and goes up by one", version_counts_up)
    proved require kept_version_counts_up

    senior_issues =
      bulletins.all_changes(before.bulletins, (_, _, _) => tx.role >= Role.senior.rank)
    tx.guard_rule("only a senior forecaster issues", senior_issues)

    has_grid = bulletins.all_changes(before.bulletins, (key, _, _) => issued_grids.has(key))
    kept_has_grid = tx.keeps_rule("a bulletin is saved with its grid", has_grid)
    proved require kept_has_grid

    takes_next_number = bulletins.all_changes(before.bulletins, ((id, district, number), _, _) => {
      number == before.last_number(id, district) + 1
    })

    kept_takes_next_number =
      tx.keeps_rule("a bulletin takes its district's next number", takes_next_number)
    proved require kept_takes_next_number

    issues_are_kept = bulletins.all_old_rows(before.bulletins, _ => false)
      and issued_grids.all_old_rows(before.issued_grids, _ => false)
      and forecasts.all_changes(
        before.forecasts,
        (id, _, _) => forecasts.has(id) or before.bulletins.count_under(id) == 0,
      )
    kept_issues_are_kept =
      tx.keeps_rule("what has been issued is never changed or removed", issues_are_kept)
    proved require kept_issues_are_kept

    // Rules 1 to 4 of NOTES.md, for every route. It would be slow to word each grid again here, so
    // this is proved and not run.
    if not tx.skips_proof {
      proved require every key: BulletinKey {
        bulletins.row(key) == before.bulletins.row(key) or is_issued_rightly(before, after, key)
      }

      // No grid changes under the version that someone read it at.
      proved require every key: (Text, Int) {
        frames.row(key) == before.frames.row(key)
          or forecasts.row(key.0)?.grid_version != before.forecasts.row(key.0)?.grid_version
      }
    }
  }
}
