// These tests break each rule in `State.rules` on purpose. The routes never do, so nothing else
// would notice if a rule were weakened or removed.
import ./district_map { Label }

fn one_cell_map() -> DistrictMap {
  DistrictMap { districts: [Label { id: "coast", name: "The Coast" }], rows: [["coast"]] }
}

// Returns whether the rules let someone in `role` make this edit.
fn is_allowed(role: Role, make_edit: fn(edit State)) -> Bool {
  var before = State {}
  before.maps.insert(1, one_cell_map())
  shape = Shape { width: 1, height: 1, hours: 1 }
  before.forecasts.insert("today", Forecast { starts: Moment.epoch(), shape, map_version: 1 })
  var after = copy before, tx = saved_state.fake_tx("ann", Moment.epoch(), role.rank)
  make_edit(edit after)
  saved_state.run_rules(before, after, edit tx)
  tx.broken_rule is none
}

test "only an admin adds a map, and nobody changes one" {
  expect is_allowed(:admin, state => state.maps.insert(2, one_cell_map()))
  expect not is_allowed(:senior, state => state.maps.insert(2, one_cell_map()))
  expect not is_allowed(:admin, state => state.maps.remove(1))
}

test "a forecast's period and map never change" {
  expect is_allowed(:senior, state => state.forecasts.remove("today"))
  expect not is_allowed(:admin, state => {
    _ = state.forecasts.update("today", forecast => { forecast.map_version = 2 })
  })
}

test "only an admin sets the rulebook" {
  expect is_allowed(:admin, state => state.rulebooks.insert(1, rulebook.standard()))
  expect not is_allowed(:senior, state => state.rulebooks.insert(1, rulebook.standard()))
}
