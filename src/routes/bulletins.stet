// Reading what has been issued. The public gets the text that's in force, and staff also get the
// history and the grids behind it.
import error
import json { Json }
import server/http { Anyone, Request }
import server/verbs { Verbs }
import ../access { Forecaster }
import ../amendment { Reason }
import ../area { Quadrant }
import ../district_map { District, Label }
import ../issuing
import ../state { database, Bulletin, Forecast, State }
import ../weather { Value }
import ../wording { Wording }
import ./views { Paging, PartView, StatementView, WarningView }

pub fn add_routes(edit router: http.Router<Text>) {
  router.read("GET /districts", list_districts)
  router.read("GET /districts/:district", show_in_force)
  router.read("GET /districts/:district/brief", show_brief)
  router.read("GET /forecasts/:id/bulletins/:district", show_history)
  router.with(views.whole_grid, group => {
    group.read("GET /forecasts/:id/bulletins/:district/:number/grid", show_issued_grid)
  })
}

data DistrictList is Json { districts: List<Label> }

fn list_districts(_: Anyone) -> DistrictList {
  DistrictList { districts: labels(database.state()) }
}

fn labels(state: State) -> List<Label> {
  state.maps.read(state.map_version(), map => map.districts) else []
}

data PublicForecast {
  district_name: Text,
  starts: Moment,
  ends: Moment,
  number: Int,
  issued_at: Moment,
  text: Text,
  warnings: List<WarningView>,
  parts: List<PartView>,
}

data InForce is Json { forecasts: List<PublicForecast> }

fn show_in_force(_: Anyone, request: Request, district: Str) -> InForce {
  now = Clock.now()
  database.read(request, state => {
    forecasts = in_force(state, district, now)
    if forecasts.is_empty() and not is_known(state, district, now) { fail error.not_found() }
    InForce { forecasts }
  })
}

// A district that a new map has dropped is still known while it has text in force.
fn is_known(state: State, district: Str, now: Moment) -> Bool {
  labels(state).any(label => label.id == district)
    or running_at(state, now).any(((id, _)) => state.last_number(id, district) > 0)
}

// Lists the forecasts that haven't ended, with their ids, earliest first.
fn running_at(state: State, now: Moment) -> List<(Text, Forecast)> {
  state.forecasts.all_by(it => it.ends).after(now).to_list()
}

// Lists the district's last bulletin for each period that hasn't ended, earliest first.
fn in_force(state: State, district: Str, now: Moment) -> List<PublicForecast> {
  claim every shown in result {
    any id: Text { shows_last_bulletin(shown, state, id, district, now) }
  }

  // None is held back.
  claim every id: Text {
    if state.forecasts.row(id) is some(forecast)
        and now < forecast.ends()
        and state.last_bulletin(id, district) is not none {
      any shown in result { shows_last_bulletin(shown, state, id, district, now) }
    }
  }

  running = running_at(state, now)
  prove every id: Text {
    if state.forecasts.row(id) is some(forecast) and now < forecast.ends() {
      running.has((id, forecast))
    }
  }

  var found = List<PublicForecast>()
  for done, (id, forecast) in running {
    invariant every shown in found {
      any other: Text { shows_last_bulletin(shown, state, other, district, now) }
    }

    invariant every at in 0..done {
      state.last_bulletin(running[at].0, district) is none or any shown in found {
        shows_last_bulletin(shown, state, running[at].0, district, now)
      }
    }

    (number, bulletin) = state.last_issue(id, district) else continue
    found.push(PublicForecast {
      district_name: bulletin.district_name,
      starts: forecast.starts,
      ends: forecast.ends(),
      number,
      issued_at: bulletin.issued_at,
      text: bulletin.wording.text,
      warnings: views.warnings(bulletin.wording, forecast),
      parts: views.parts(bulletin.wording, forecast),
    })

    prove shows_last_bulletin(found[found.size - 1], state, id, district, now)
  }

  found
}

spec fn shows_last_bulletin(
  shown: PublicForecast,
  state: State,
  id: Str,
  district: Str,
  now: Moment,
) -> Bool {
  state.forecasts.row(id) is some(forecast)
    and state.last_bulletin(id, district) is some(bulletin)
    and (shown.starts, shown.ends) == (forecast.starts, forecast.ends())
    and now < shown.ends
    and shown.number == state.issued_count(id, district)
    and shown.text == bulletin.wording.text
    and views.shows_warnings(shown.warnings, bulletin.wording, forecast)
    and views.shows_parts(shown.parts, bulletin.wording, forecast)
}

// An empty `at` is refused, and isn't taken for the present.
data BriefQuery { at: Moment? }
BriefQuery is http.Query { null_is_none = false }

data Brief is Json {
  district_name: Text,
  number: Int,
  issued_at: Moment,
  from: Moment,
  until: Moment,
  text: Text,
}

fn show_brief(_: Anyone, request: Request, district: Str, asked: BriefQuery) -> Brief {
  now = Clock.now()
  database.read(request, state => {
    brief_for(state, district, asked.at else now, now) else {
      if not is_known(state, district, now) { fail error.not_found() }
      fail error.new(404, "no forecast is in force for that time", "no_forecast")
    }
  })
}

fn brief_for(state: State, district: Str, at: Moment, now: Moment) -> Brief? {
  // Rules 5 and 9 of NOTES.md.
  claim if result is some(brief) { brief.from <= at < brief.until }
  claim if result is some(brief) {
    any id: Text { is_from_last_bulletin(brief, state, id, district, at, now) }
  }

  // None is held back, if no other period overlaps its own.
  claim every id: Text {
    if state.forecasts.row(id) is some(forecast)
        and forecast.starts <= at < forecast.ends()
        and now < forecast.ends()
        and state.last_bulletin(id, district) is not none
        and overlaps_no_other(state, id, forecast) {
      result is not none
    }
  }

  // Periods don't overlap, so only the next one to end can have `at`.
  next = state.forecasts.all_by(it => it.ends).after(at).limit(1).to_list()
  prove every id: Text {
    if state.forecasts.row(id) is some(forecast) and at < forecast.ends() {
      next.size == 1 and at < next[0].1.ends() <= forecast.ends()
    }
  }

  [(id, forecast)] = next else return none
  if at < forecast.starts or forecast.ends() <= now { return none }

  (number, bulletin) = try state.last_issue(id, district)
  (from, until, text) = excerpt_at(at, bulletin.wording, forecast)
  Brief {
    district_name: bulletin.district_name,
    number,
    issued_at: bulletin.issued_at,
    from,
    until,
    text,
  }
}

spec fn overlaps_no_other(state: State, id: Str, forecast: Forecast) -> Bool {
  every other_id: Text {
    if other_id != id and state.forecasts.row(other_id) is some(other) {
      other.ends() <= forecast.starts or forecast.ends() <= other.starts < other.ends()
    }
  }
}

spec fn is_from_last_bulletin(
  brief: Brief,
  state: State,
  id: Str,
  district: Str,
  at: Moment,
  now: Moment,
) -> Bool {
  state.forecasts.row(id) is some(forecast)
    and state.last_bulletin(id, district) is some(bulletin)
    and forecast.starts <= at < forecast.ends()
    and now < forecast.ends()
    and brief.number == state.issued_count(id, district)
    and (brief.district_name, brief.issued_at) == (bulletin.district_name, bulletin.issued_at)
    and is_excerpt(brief.from, brief.until, brief.text, bulletin.wording, forecast)
}

spec fn is_excerpt(
  from: Moment,
  until: Moment,
  text: Str,
  worded: Wording,
  forecast: Forecast,
) -> Bool {
  if forecast.time_zone is none {
    (from, until) == (forecast.starts, forecast.ends()) and text == worded.text
  } else {
    any part in worded.parts {
      from == forecast.starts + 1h * Int(part.hours.first)
        and until == forecast.starts + 1h * (Int(part.hours.last) + 1)
        and worded.has_brief(part, text)
    }
  }
}

// Returns the start, end and text of the part that has `at`, or with no zone, of the whole period.
fn excerpt_at(at: Moment, worded: Wording, forecast: Forecast) -> (Moment, Moment, Text) {
  require forecast.starts <= at < forecast.ends()
  claim result.0 <= at < result.1 and is_excerpt(result.0, result.1, result.2, worded, forecast)

  if forecast.time_zone is none { return (forecast.starts, forecast.ends(), worded.text) }
  for part in worded.parts {
    (from, until) = forecast.times_of(part.hours)
    if from <= at < until { return (from, until, worded.brief_of(part)) }
  }

  panic("with a zone, each hour of a period is in a part")
}

data BulletinView {
  number: Int,
  issued_at: Moment,
  issued_by: Text,
  text: Text,
  reasons: List<Reason>,
  statements: List<StatementView>,
  warnings: List<WarningView>,
  parts: List<PartView>,
}

data History is Json { bulletins: List<BulletinView>, next: Text? }

fn show_history(
  _: Forecaster,
  request: Request,
  id: Str,
  district: Str,
  paging: Paging,
) -> History {
  database.read(request, state => {
    forecast = error.found(state.forecasts.get(id))
    _ = find_district(state, id, district)
    latest_first = state.bulletins.all().under((id, district)).reversed()
    page = latest_first.page(paging.from, paging.limit, ((_, _, number), bulletin) => BulletinView {
      number,
      issued_at: bulletin.issued_at,
      issued_by: bulletin.issued_by,
      text: bulletin.wording.text,
      reasons: bulletin.reasons,
      statements: views.statements(bulletin.wording, forecast),
      warnings: views.warnings(bulletin.wording, forecast),
      parts: views.parts(bulletin.wording, forecast),
    })

    History { bulletins: page.items, next: page.next }
  })
}

// Each hour has its values in the order of `cells`.
data IssuedGrid is Json { cells: List<IssuedCell>, hours: List<IssuedHour> }
data IssuedCell { column: Int, row: Int, quadrant: Quadrant }
data IssuedHour { rain: List<Value>, wind: List<Value>, temperature: List<Value> }

fn show_issued_grid(
  _: Forecaster,
  request: Request,
  id: Str,
  district: Str,
  number: Int,
) -> IssuedGrid {
  database.read(request, state => {
    issued = error.found(state.issued_grids.get((id, district, number)))
    cells = find_district(state, id, district).cells
    IssuedGrid {
      cells: List.filled_by(cells.size, i => {
        IssuedCell {
          column: cells[i].column,
          row: cells[i].row,
          quadrant: issued.hours[0][i].quadrant,
        }
      }),
      hours: issued.hours.map(samples => IssuedHour {
        rain: samples.map(sample => sample.weather.value(:rain)),
        wind: samples.map(sample => sample.weather.value(:wind)),
        temperature: samples.map(sample => sample.weather.value(:temperature)),
      }),
    }
  })
}

fn find_district(state: State, id: Str, district: Str) -> District {
  error.found(issuing.districts_of(state, id).first_where(each => each.id == district))
}
