// What the public reads: the districts, and the text that's in force for each.
import error
import json { Json }
import server/http { Anyone, Request }
import server/verbs { Verbs }
import ../district_map { Label }
import ../state { database, Forecast, State }
import ./views { PartView, WarningView }

pub fn add_routes(edit router: http.Router<Text>) {
  router.read("GET /districts", list_districts)
  router.read("GET /districts/:district", show_in_force)
}

data DistrictList is Json { districts: List<Label> }

fn list_districts(_: Anyone) -> DistrictList {
  DistrictList { districts: labels(database.state()) }
}

fn labels(state: State) -> List<Label> {
  state.maps.read(state.map_version(), map => map.districts) else []
}

data PublicForecast {
  district_name: Text,
  starts: Moment,
  ends: Moment,
  number: Int,
  issued_at: Moment,
  text: Text,
  warnings: List<WarningView>,
  parts: List<PartView>,
}

data InForce is Json { forecasts: List<PublicForecast> }

fn show_in_force(_: Anyone, request: Request, district: Str) -> InForce {
  now = Clock.now()
  database.read(request, state => {
    forecasts = in_force(state, district, now)
    if forecasts.is_empty() and not is_known(state, district, now) { fail error.not_found() }
    InForce { forecasts }
  })
}

// A district that a new map has dropped is still known while it has text in force.
pub fn is_known(state: State, district: Str, now: Moment) -> Bool {
  labels(state).any(label => label.id == district)
    or running_at(state, now).any(((id, _)) => state.last_number(id, district) > 0)
}

// Lists the forecasts that haven't ended, with their ids, earliest first.
fn running_at(state: State, now: Moment) -> List<(Text, Forecast)> {
  state.forecasts.all_by(it => it.ends).after(now).to_list()
}

// Lists the district's last bulletin for each period that hasn't ended, earliest first.
fn in_force(state: State, district: Str, now: Moment) -> List<PublicForecast> {
  claim every shown in result {
    any id: Text { shows_last_bulletin(shown, state, id, district, now) }
  }

  // None is held back.
  claim every id: Text {
    if state.forecasts.row(id) is some(forecast)
        and now < forecast.ends()
        and state.last_bulletin(id, district) is not none {
      any shown in result { shows_last_bulletin(shown, state, id, district, now) }
    }
  }

  running = running_at(state, now)
  prove every id: Text {
    if state.forecasts.row(id) is some(forecast) and now < forecast.ends() {
      running.has((id, forecast))
    }
  }

  var found = List<PublicForecast>()
  for done, (id, forecast) in running {
    invariant every shown in found {
      any other: Text { shows_last_bulletin(shown, state, other, district, now) }
    }

    invariant every at in 0..done {
      state.last_bulletin(running[at].0, district) is none or any shown in found {
        shows_last_bulletin(shown, state, running[at].0, district, now)
      }
    }

    (number, bulletin) = state.last_issue(id, district) else continue
    found.push(PublicForecast {
      district_name: bulletin.district_name,
      starts: forecast.starts,
      ends: forecast.ends(),
      number,
      issued_at: bulletin.issued_at,
      text: bulletin.wording.text,
      warnings: views.warnings(bulletin.wording, forecast),
      parts: views.parts(bulletin.wording, forecast),
    })

    prove shows_last_bulletin(found[found.size - 1], state, id, district, now)
  }

  found
}

spec fn shows_last_bulletin(
  shown: PublicForecast,
  state: State,
  id: Str,
  district: Str,
  now: Moment,
) -> Bool {
  state.forecasts.row(id) is some(forecast)
    and state.last_bulletin(id, district) is some(bulletin)
    and (shown.starts, shown.ends) == (forecast.starts, forecast.ends())
    and now < shown.ends
    and shown.number == state.issued_count(id, district)
    and shown.text == bulletin.wording.text
    and views.shows_warnings(shown.warnings, bulletin.wording, forecast)
    and views.shows_parts(shown.parts, bulletin.wording, forecast)
}
