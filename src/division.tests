import ./sketches { Scribble, scope_of, sketch }

fn rain_phrases() -> List<Phrase> {
  rulebook.standard().phrases.filter(phrase => phrase.when.element is :rain)
}

fn scopes(hours: [Str]) -> List<Scope> { best_scopes(sketch(hours), rain_phrases()) }

test "even or evenly scattered weather isn't divided" {
  expect scopes(
    each(["../..", "../.."], ["rr/rr", "rr/rr"], ["r.r./.r.r/r.r./.r.r", ".r.r/r.r./.r.r/r.r."])
  ) == [scope_of(:whole, 0, 1)]
}

test "a district is divided where its weather differs" {
  expect scopes(["rr/.."]) == [scope_of(:north, 0, 0), scope_of(:south, 0, 0)]
  expect scopes(["r."]) == [scope_of(:west, 0, 0), scope_of(:east, 0, 0)]
  expect scopes(["../.r"]) == [scope_of(:south_east, 0, 0), scope_of(:all_but_south_east, 0, 0)]
}

test "each area is divided when its own weather changes" {
  expect scopes([".", "r", "r", "."])
    == [scope_of(:whole, 0, 0), scope_of(:whole, 1, 2), scope_of(:whole, 3, 3)]
  expect scopes(["rr/..", "rr/..", "../.."])
    == [scope_of(:north, 0, 1), scope_of(:north, 2, 2), scope_of(:south, 0, 2)]
}

test "one wet cell-hour among many isn't worth a clause" {
  dry = "......../......../......../........"
  expect scopes([dry, "r......./......../......../........", dry, dry]) == [scope_of(:whole, 0, 3)]
}

test "the scopes cover each cell-hour once" (scribble: Scribble) {
  drawn = scribble.to_grid()
  found = best_scopes(drawn, rain_phrases())
  expect found.size <= 8 and found.all(scope => scope.hours.last < drawn.hours.size)
  for hour, samples in drawn.hours {
    for sample in samples {
      expect found.count(scope => scope.hours.has(hour) and scope.area.has(sample.quadrant)) == 1
    }
  }
}
