import ./sketches { scope_of, sketch }

fn rain_phrase(hours: [Str], scope: Scope) -> Text? {
  statement_for(sketch(hours), rulebook.standard().phrases, :rain, scope)?.phrase.text
}

test "the first phrase that has its coverage is chosen" {
  all = scope_of(:whole, 0, 0)
  expect rain_phrase(["RRrr"], all) == "heavy rain"
  expect rain_phrase(["Rrr."], all) == "rain"
  expect rain_phrase(["r..."], all) == "showers"
  expect rain_phrase(["r...."], all) == "isolated showers"
  expect rain_phrase(["r...................."], all) == "mainly dry"
  expect rain_phrase(["...."], all) == "dry"
}

test "only the scope's own cells and hours count" {
  hours = ["rr/..", "../.."]
  expect rain_phrase(hours, scope_of(:north, 0, 0)) == "rain"
  expect rain_phrase(hours, scope_of(:north, 0, 1)) == "showers"
  expect rain_phrase(hours, each(scope_of(:north, 1, 1), scope_of(:south, 0, 1))) == "dry"
}

test "nothing is said of an area that has no cells" {
  expect rain_phrase(["rr"], scope_of(:north, 0, 0)) is none
}
