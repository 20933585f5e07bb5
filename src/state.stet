// The stored data, and the rules that every change to it follows.
import server/saved_state { Tx }
import server/store
import ./access { Role }
import ./district_map { DistrictMap }
import ./grid { Frame, Shape }
import ./rulebook { Rulebook }

// One period, such as today or tonight. It keeps the map that it was created on.
pub data Forecast { starts: Moment, shape: Shape, map_version: Int }

pub fn Forecast.start_of(self, hour: Int) -> Moment { @starts + 1h * hour }

pub fn Forecast.ends(self) -> Moment { @start_of(@shape.hours) }

pub data ForecastIndexes { ends: store.Index<Moment> }

pub ForecastIndexes is store.Indexes<Text, Forecast> {
  fn add_keys(edit self, _id: Text, forecast: Forecast) { @ends.add(forecast.ends()) }
}

pub type State {
  // Every version of the map and of the rulebook, numbered from 1.
  pub maps: store.Table<Int, DistrictMap> = store.Table(),
  pub rulebooks: store.Table<Int, Rulebook> = store.Table(),
  pub forecasts: store.Table<Text, Forecast, store.InMemory, ForecastIndexes> = store.Table(),
  // The grids that forecasters edit, by forecast and hour.
  pub frames: store.Table<(Text, Int), Frame, store.OnDisk> = store.Table(),
}

pub State is store.Tables

pub const database = saved_state.Database<State>.new()

// This is 0, which no map has, until the first is saved.
pub fn State.map_version(self) -> Int { @maps.size() }

pub fn State.rulebook(self) -> Rulebook {
  @rulebooks.get(@rulebooks.size()) else rulebook.standard()
}

pub State is saved_state.Stored {
  keeps_members = true

  fn rules(before: State, after: State, edit tx: Tx) {
    // A new table won't compile until it's listed here.
    State { maps, rulebooks, forecasts, frames: _ } = after

    is_admin = tx.role >= Role.admin.rank
    maps_are_added = maps.all_changes(before.maps, (_, earlier, _) => is_admin and earlier is none)
    tx.guard_rule("only an admin adds a map, and nobody changes one", maps_are_added)

    admin_sets_rules = rulebooks.all_changes(before.rulebooks, (_, _, _) => is_admin)
    tx.guard_rule("only an admin sets the rulebook", admin_sets_rules)

    forecasts_are_fixed = forecasts.all_changes(
      before.forecasts,
      (_, earlier, later) => earlier is none or later is none,
    )
    tx.guard_rule("a forecast's period and map never change", forecasts_are_fixed)
  }
}
