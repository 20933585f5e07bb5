import ./sketches { calendar_in, scope_of, sketch, thursday }

fn found(hours: [Str], local: Calendar = thursday) -> List<(Text, Scope)> {
  find_all(sketch(hours), rulebook.standard().hazards, local).map(it => (it.hazard.text, it.scope))
}

test "one cell for one hour is warned of, from the hazard's very threshold" {
  calm = "..../..../..../...."
  expect found([calm, "...G/..../..../....", calm]) == [("gales", scope_of(:north_east, 1, 1))]
  expect found(["wcR"]) == []
}

test "a warning spans all of its hazard" {
  expect found(["G./..", "../..", ".G/.."]) == [("gales", scope_of(:north, 0, 2))]
  expect found(["G./.G"]) == [("gales", scope_of(:whole, 0, 0))]
}

test "each hazard has a warning of its own" {
  expect found(["TS/F."]).map(it => it.0)
    == ["torrential rain", "gales", "storm-force winds", "frost"]
}

test "a narrow district's warning names no direction that it lacks" {
  expect found([".G"]) == [("gales", scope_of(:east, 0, 0))]
  expect found(["G"]) == [("gales", scope_of(:whole, 0, 0))]
}

// Four parts from a Thursday's 06:00, which are calm but for these hours.
fn found_in_parts(events: [(Int, Str)]) -> List<(Text, Scope)> {
  var hours = List<Str>.filled(48, "../..")
  for (hour, drawn) in events { hours[hour] = drawn }
  found(hours, calendar_in("Europe/London", "2099-01-01T06:00:00Z", 48))
}

test "a hazard gets one warning for each run of consecutive parts that have it" {
  gale = "G./.."
  expect found_in_parts([(11, gale), (12, gale)]) == [("gales", scope_of(:north_west, 11, 12))]
  expect found_in_parts([(0, gale), (23, gale)]) == [("gales", scope_of(:north_west, 0, 23))]
  expect found_in_parts([(11, gale), (24, gale)])
    == [("gales", scope_of(:north_west, 11, 11)), ("gales", scope_of(:north_west, 24, 24))]
  expect found_in_parts([(11, gale), (18, gale), (24, gale)])
    == [("gales", scope_of(:north_west, 11, 24))]
}

test "each run's warning has its own area" {
  expect found_in_parts([(22, "F./.."), (46, "../FF")])
    == [("frost", scope_of(:north_west, 22, 22)), ("frost", scope_of(:south, 46, 46))]
}

test "with a zone, warnings are ordered by their start, and then as in the rulebook" {
  expect found_in_parts([(1, "F./.."), (30, "FG/T."), (2, "G./..")]).map(it => it.0)
    == ["frost", "gales", "torrential rain", "gales", "frost"]
  expect found(["F", "G"]).map(it => it.0) == ["gales", "frost"]
}
