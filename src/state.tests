// These tests break each rule in `State.rules` on purpose. The routes never do, so nothing else
// would notice if a rule were weakened or removed.
import server/members
import ./district_map { Label }
import ./sketches { sketch, thursday }

fn one_cell_map() -> DistrictMap {
  DistrictMap { districts: [Label { id: "coast", name: "The Coast" }], rows: [["coast"]] }
}

fn bulletin() -> Bulletin {
  worded = wording.describe(sketch(["."]), thursday, rulebook.standard())
  Bulletin {
    district_name: "The Coast",
    issued_at: Moment.epoch(),
    issued_by: "ann",
    wording: worded,
    reasons: [],
  }
}

fn issue(edit state: State, number: Int) {
  state.bulletins.insert(("issued", "coast", number), bulletin())
  state.issued_grids.insert(("issued", "coast", number), sketch(["."]))
}

// A change by someone in `role`, in a bureau whose only other member is in `chiefs_role`.
fn change_by(role: Role, chiefs_role: Role = :admin) -> Tx {
  var tx = saved_state.fake_tx("ann", Moment.epoch(), role.rank)
  chief = members.add_account(edit tx, "chief", members.no_password(), database)
  members.set_role(edit tx, chief.id, chiefs_role.rank, members.allowed_by_app(), database)
  tx
}

// Returns whether the rules let someone in `role` make this edit.
fn is_allowed(role: Role, make_edit: fn(edit State)) -> Bool {
  var before = State {}
  before.maps.insert(1, one_cell_map())
  before.rulebooks.insert(1, rulebook.standard())
  shape = Shape { width: 1, height: 1, hours: 1 }
  before.forecasts.insert("today", Forecast { starts: Moment.epoch(), shape, map_version: 1 })
  before.forecasts.insert("issued", Forecast { starts: Moment.epoch() + 1h, shape, map_version: 1 })
  issue(edit before, 1)
  var after = copy before, tx = change_by(role)
  make_edit(edit after)
  saved_state.run_rules(before, after, edit tx)
  tx.broken_rule is none
}

test "only an admin adds a map, and nobody changes one" {
  expect is_allowed(:admin, state => state.maps.insert(2, one_cell_map()))
  expect not is_allowed(:senior, state => state.maps.insert(2, one_cell_map()))
  expect not is_allowed(:admin, state => state.maps.remove(1))
}

test "a forecast's period, zone and map never change" {
  expect is_allowed(:senior, state => state.forecasts.remove("today"))
  expect not is_allowed(:admin, state => {
    _ = state.forecasts.update("today", forecast => {
      forecast.grid_version = 2
      match each("map", "start", "zone", "shape") {
        "map" => forecast.map_version = 2
        "start" => forecast.starts += 1h
        "zone" => forecast.time_zone = "Europe/London"
        else => forecast.shape.hours = 2
      }
    })
  })
}

test "a grid's version starts at 1, and goes up by one" {
  version = each(0, 1, 2, 3)
  shape = Shape { width: 1, height: 1, hours: 1 }
  new = Forecast { starts: Moment.epoch() + 2h, shape, map_version: 1, grid_version: version }
  expect is_allowed(:forecaster, state => state.forecasts.insert("new", new)) == (version == 1)
  if version == 1 { return }
  expect (version == 2) == is_allowed(:forecaster, state => {
    _ = state.forecasts.update("today", forecast => { forecast.grid_version = version })
  })
}

test "only an admin sets the rulebook" {
  expect is_allowed(:admin, state => state.rulebooks.insert(2, rulebook.standard()))
  expect not is_allowed(:senior, state => state.rulebooks.insert(2, rulebook.standard()))
}

test "a map or a rulebook takes the next version, and is kept" {
  expect not is_allowed(:admin, state => state.maps.insert(3, one_cell_map()))
  expect not is_allowed(:admin, state => state.rulebooks.insert(3, rulebook.standard()))
  expect not is_allowed(:admin, state => state.rulebooks.remove(1))
}

test "a bulletin takes its district's next number" {
  expect not is_allowed(:senior, state => issue(edit state, each(0, 3)))
  expect not is_allowed(:senior, state => for number in [2, 3] { issue(edit state, number) })
}

test "only a senior forecaster issues" {
  expect is_allowed(:senior, state => issue(edit state, 2))
  expect not is_allowed(:forecaster, state => issue(edit state, 2))
}

test "a bulletin is saved with its grid" {
  expect not is_allowed(
    :senior,
    state => state.bulletins.insert(("issued", "coast", 2), bulletin()),
  )
}

test "what has been issued is never changed or removed" {
  key: BulletinKey = ("issued", "coast", 1)
  expect not is_allowed(:admin, state => state.bulletins.remove(key))
  expect not is_allowed(:admin, state => state.issued_grids.put(key, sketch(["r"])))
  expect not is_allowed(:admin, state => state.forecasts.remove("issued"))
}

test "there's always an admin" {
  left = each(Role.all)
  var tx = change_by(:admin, left)
  saved_state.run_rules(State {}, State {}, edit tx)
  expect (tx.broken_rule is none) == (left is :admin)
}
