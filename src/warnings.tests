import ./sketches { scope_of, sketch }

fn found(hours: [Str]) -> List<(Text, Scope)> {
  find_all(sketch(hours), rulebook.standard().hazards).map(it => (it.hazard.text, it.scope))
}

test "one cell for one hour is warned of, from the hazard's very threshold" {
  calm = "..../..../..../...."
  expect found([calm, "...G/..../..../....", calm]) == [("gales", scope_of(:north_east, 1, 1))]
  expect found(["wcR"]) == []
}

test "a warning spans all of its hazard" {
  expect found(["G./..", "../..", ".G/.."]) == [("gales", scope_of(:north, 0, 2))]
  expect found(["G./.G"]) == [("gales", scope_of(:whole, 0, 0))]
}

test "each hazard has a warning of its own" {
  expect found(["TS/F."]).map(it => it.0)
    == ["torrential rain", "gales", "storm-force winds", "frost"]
}

test "a narrow district's warning names no direction that it lacks" {
  expect found([".G"]) == [("gales", scope_of(:east, 0, 0))]
  expect found(["G"]) == [("gales", scope_of(:whole, 0, 0))]
}
