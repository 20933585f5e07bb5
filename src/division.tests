import random
import ./phrase_tables { Tweak, tweaked }
import ./rulebook { Rulebook }
import ./sketches {
  Ends, Patch, Scribble, Sky, autumn_weekend, draw_gusts, fine, opening, patched, scope_of, sketch,
  text_of, thursday,
}
import ./statements { Statement, statement_for }
import ./weather { Element, Weather }
import ./wording { describe, summarize }

fn rain_phrases() -> List<Phrase> {
  rulebook.standard().phrases.filter(phrase => phrase.when.element is :rain)
}

fn scopes(hours: [Str]) -> List<Scope> { best_scopes(sketch(hours), rain_phrases()) }

// Every way for one spell of rain to fall in six hours, as a symbol for each hour.
fn spells() -> List<Text> {
  var found = List<Text>()
  for start in 0..6 {
    for end in start + 1..=6 {
      found.push(".".repeat(start) + "r".repeat(end - start) + ".".repeat(6 - end))
    }
  }

  found
}

// Returns an hour of `layout` for each of the spells' symbols, with those in place of 1 and 2.
fn laid_out(layout: Str, one: Str, other: Str) -> List<Text> {
  List.filled_by(
    6,
    hour => layout.replace("1", one[hour..hour + 1]).replace("2", other[hour..hour + 1]),
  )
}

// It's often all of `from..to`.
fn draw_ends(edit rng: random.Rng, from: Int, to: Int) -> Ends {
  if rng.below(3) == 0 { return (u8(from), u8(to - 1)) }
  (u8(from + rng.below(to - from)), u8(from + rng.below(to - from)))
}

// Returns patches of the same weather in opposite halves, in hours that don't overlap.
fn draw_turns(edit rng: random.Rng, side: Int, period: Int) -> List<Patch> {
  sky = [Sky.rain, :heavy_rain, :strong_wind, :heat, :cold][rng.below(5)]
  turn = 1 + rng.below(period - 1)
  var times = [draw_ends(edit rng, 0, turn), draw_ends(edit rng, turn, period)]
  rng.shuffle(edit times)
  halves = [draw_ends(edit rng, 0, side / 2), draw_ends(edit rng, side / 2, side)]
  is_north_and_south = rng.below(2) == 0
  List.filled_by(2, i => {
    along = draw_ends(edit rng, 0, side)
    (rows, columns) = if is_north_and_south { (halves[i], along) } else { (along, halves[i]) }
    Patch { sky, rows, columns, hours: times[i] }
  })
}

// Returns the place in the table of the first condition that's told of, out of those that set this
// weather apart from fine weather. So "showers" tell of rain, but not of heavy rain.
fn best_told(weather: Weather, said: [Statement], book: Rulebook) -> Int? {
  book.phrases.find_where(phrase => {
    phrase.when.holds(weather)
      and not phrase.when.holds(fine)
      and said.any(it => it.phrase.when == phrase.when)
  })
}

// The cheapest division

test "even or evenly scattered weather isn't divided" {
  expect scopes(
    each(["../..", "../.."], ["rr/rr", "rr/rr"], ["r.r./.r.r/r.r./.r.r", ".r.r/r.r./.r.r/r.r."])
  ) == [scope_of(:whole, 0, 1)]
}

test "a district is divided where its weather differs" {
  expect scopes(["rr/.."]) == [scope_of(:north, 0, 0), scope_of(:south, 0, 0)]
  expect scopes(["r."]) == [scope_of(:west, 0, 0), scope_of(:east, 0, 0)]
  expect scopes(["../.r"]) == [scope_of(:south_east, 0, 0), scope_of(:all_but_south_east, 0, 0)]
}

test "each area is divided when its own weather changes" {
  expect scopes([".", "r", "r", "."])
    == [scope_of(:whole, 0, 0), scope_of(:whole, 1, 2), scope_of(:whole, 3, 3)]
  expect scopes(["rr/..", "rr/..", "../.."])
    == [scope_of(:north, 0, 1), scope_of(:north, 2, 2), scope_of(:south, 0, 2)]
}

test "one wet cell-hour among many isn't worth a clause" {
  dry = "......../......../......../........"
  expect scopes([dry, "r......./......../......../........", dry, dry]) == [scope_of(:whole, 0, 3)]
}

test "the scopes cover each cell-hour once" (scribble: Scribble) {
  drawn = scribble.to_grid()
  found = best_scopes(drawn, rain_phrases())
  expect found.size <= 8 and found.all(scope => scope.hours.last < drawn.hours.size)
  for hour, samples in drawn.hours {
    for sample in samples {
      expect found.count(scope => scope.hours.has(hour) and scope.area.has(sample.quadrant)) == 1
    }
  }
}

test "a front that crosses a district is told by its halves" {
  (wet, in_the_east, dry) = ("rr/rr", ".r/.r", "../..")
  expect opening([wet, in_the_east, in_the_east, in_the_east, in_the_east, dry])
    == "Rain in the west at first, then clearing; rain in the east, clearing later."
}

test "halves that would read the same are told as one, and no corner is singled out" {
  (in_the_west, in_the_east, dry) = ("r./r.", ".r/.r", "../..")
  expect opening([dry, in_the_west, in_the_east, dry]) == "Showers for a time, clearing later."
}

// The grids come from a seed, since a scribble seldom has weather that moves.
test "weather that doesn't vary along one axis is never placed along it" (seed: u32) {
  var rng = random.new(seed)
  (across, along, symbols) = (2 + rng.below(3), 2 + rng.below(4), "...rrRGh".char_list())
  stripes = List.filled_by(1 + rng.below(8), _ => {
    List.filled_by(across, _ => "{symbols[rng.below(symbols.size)]}")
  })

  columns = stripes.map(hour => List.filled(along, hour.join("")).join("/"))
  in_columns = text_of(columns)
  expect not in_columns.contains("north") and not in_columns.contains("south")

  rows = stripes.map(hour => hour.map(symbol => symbol.repeat(along)).join("/"))
  in_rows = text_of(rows)
  expect not in_rows.contains("west") and not in_rows.contains("east")
}

test "halves that differ for a third of the period are told apart, unless they'd read the same" {
  (layout, sides) = each(("12/12", [Area.west, Area.east]), ("11/22", [Area.north, Area.south]))
  for one in spells() {
    for other in spells() {
      hours = laid_out(layout, one, other)
      if hours.count(hour => hour.has('r') and hour.has('.')) < 2 { continue }
      is_alike = opening(laid_out("1", one, other)) == opening(laid_out("2", one, other))
      said = describe(sketch(hours), thursday, rulebook.standard()).statements
      var areas = said.filter(it => it.phrase.when.element is :rain).map(it => it.scope.area)
      areas.dedup()
      if is_alike { expect areas == [:whole] } else { expect areas == sides }
    }
  }
}

// Weather that comes to two places in turn

test "halves that would read the same are told apart if their weather would be lost" {
  (north, south, dry) = ("RRRR/RRR./..../....", "..../..../.RRR/RRRR", "..../..../..../....")
  expect opening([dry, north, dry, south, dry])
    == "Heavy rain in the north for a time, clearing later; heavy rain in the south for a time, clearing later."
}

test "slight weather in two places in turn doesn't price itself out of both" {
  dry = "......../......../......../........"
  (north_west, south_east) =
    ("rrr...../......../......../........", "......../......../......../.....rrr")
  expect opening([
    "{dry}/{dry}",
    "{north_west}/{dry}",
    "{dry}/{dry}",
    "{dry}/{south_east}",
    "{dry}/{dry}",
  ])
    == "Isolated showers in the north for a time, clearing later; isolated showers in the south for a time, clearing later."
}

test "a spell that's cut around isn't followed by its own phrase" {
  expect opening(["r.rr/rR.R", "RRR./R.rr", "r..R/RRR."]) == "Rain, heavy rain later."
}

test "cold in two corners in turn is told of, though mild comes before it in the table" {
  drawn = patched(7, 7, 12, [
    Patch { sky: :cold, rows: (0, 2), columns: (0, 3), hours: (1, 2) },
    Patch { sky: :cold, rows: (3, 6), columns: (2, 6), hours: (10, 10) },
  ])
  expect describe(drawn, thursday, tweaked([:cover(99)])).text.contains("cold")
}

test "wind in two corners in turn is told of, though each would get a different phrase" {
  drawn = patched(5, 5, 12, [
    Patch { sky: :strong_wind, rows: (0, 0), columns: (0, 1), hours: (7, 8) },
    Patch { sky: :strong_wind, rows: (2, 2), columns: (0, 2), hours: (4, 6) },
  ])
  var book = phrase_tables.without_some_strong_winds()
  for edit phrase in book.phrases {
    if phrase.text == "moderate winds" { phrase.coverage = 33 }
  }

  expect describe(drawn, thursday, book).text.contains("Strong winds in the north-west")
}

test "cold in one corner isn't given up to tell of mild spells in two others" {
  cool = Weather { ..fine, temperature: 10 }
  drawn = patched(
    10,
    10,
    12,
    [
      Patch { sky: :cold, rows: (0, 4), columns: (5, 9), hours: (0, 11) },
      Patch { sky: :fair, rows: (0, 2), columns: (0, 4), hours: (2, 3) },
      Patch { sky: :fair, rows: (7, 9), columns: (0, 4), hours: (6, 7) },
    ],
    background: cool,
  )
  expect describe(drawn, thursday, rulebook.standard()).text
    == "Dry. Light winds. Cold in the north-east; cool elsewhere."
}

// This asks more of a drawn table than README.md promises. With an odd one, such as where "hot" is
// quiet but "warm" isn't, weather in turn can still go unsaid, as it did in one of about 490,000
// drawn cases. So a long search may fail on that limit. A failure with either of the other two
// tables is a bug.
test "weather that's told of in either half alone is told of when each has it in turn" (
  seed: u32,
  tweaks: List<Tweak>,
) {
  set_time_limit(2m)
  var rng = random.new(seed)
  books = phrase_tables.built_in_admins_and_drawn(tweaks)
  for _ in 0..40 {
    (side, period) = (2 + rng.below(9), 2 + rng.below(if rng.below(8) == 0 { 40 } else { 12 }))
    (both, book) = (draw_turns(edit rng, side, period), books[rng.below(books.size)])
    weather = both[0].sky.weather
    element = Element.all.first_where(it => weather.value(it) != fine.value(it))
      else panic("a patch in turn isn't fine")
    alone = both.filter_map(patch => {
      said = summarize(patched(side, side, period, [patch]), book, element)
      best_told(weather, said.filter(it => not it.phrase.is_quiet), book)
    })

    [one, other] = alone else continue
    together = best_told(weather, summarize(patched(side, side, period, both), book, element), book)
    expect together is some(place) and place <= max(one, other)
  }
}

// Three hours of the strongest weather, which is rule 11 of NOTES.md

test "three hours of strong wind in half of the north aren't lost among scattered gusts" {
  (gusty, windy) = ("........../.w......w./...w..w...", "w.w.w.w.w./.w......../......w...")
  expect text_of(List.filled(4, gusty) + List.filled(3, windy) + List.filled(5, gusty))
    == "Dry. Strong winds in the north for a time, easing later. Mild."
}

test "three hours of strong wind in half of any half never leave a part with just light winds" (
  seed: u32,
) {
  set_time_limit(2m)
  var rng = random.new(seed)
  book = rulebook.standard()
  for _ in 0..20 {
    (percent, period) = (rng.below(50), 3 + rng.below(11))
    var drawn = sketches.whole_map(draw_gusts(edit rng, percent, [25, 25, 60], period))
    (half, start) = ([Area.north, :south, :west, :east][rng.below(4)], rng.below(period - 2))
    var cells = List.filled_by(drawn.hours[0].size, i => i)
    cells.retain(i => half.has(drawn.hours[0][i].quadrant))
    if cells.is_empty() { continue }
    for hour in start..start + 3 {
      rng.shuffle(edit cells)
      for i in cells[..cells.size.ceil_div(2)] { drawn.hours[hour][i].weather.wind = 40 }
    }

    // The night on which the clocks go back has room for 13 hours.
    [night] = describe(drawn, autumn_weekend(17, period), book).parts else panic("it's one night")
    text = night.text.lower_ascii()
    expect text.contains("strong winds") or text.contains("moderate winds")
  }
}

// Weather that's back by the last hour, which is rule 10

test "rain that's back for the last hour of a week isn't said to clear" {
  week = [(".", 49), ("r", 49), (".", 69), ("r", 1)]
  expect opening(week.flat_map(((hour, count)) => List.filled(count, hour)))
    == "Rain for a time, clearing for a time, rain later."
}

test "what's said of an area never ends by quieting, if its last hour isn't quiet" (
  seed: u32,
  tweaks: List<Tweak>,
) {
  set_time_limit(2m)
  var rng = random.new(seed)
  books = phrase_tables.built_in_admins_and_drawn(tweaks)
  kinds: [(Element, [Sky; 2])] = [
    (:rain, [:rain, :heavy_rain]),
    (:wind, [:strong_wind, :gale]),
    (:temperature, [:heat, :cold]),
  ]
  for _ in 0..40 {
    (side, period) = (1 + rng.below(5), 1 + rng.below(if rng.below(8) == 0 { 168 } else { 13 }))
    (element, skies) = kinds[rng.below(kinds.size)]

    // Every other patch is in the last two hours.
    patches = List.filled_by(2 + rng.below(3), i => Patch {
      sky: skies[rng.below(2)],
      rows: draw_ends(edit rng, 0, side),
      columns: draw_ends(edit rng, 0, side),
      hours: if i % 2 == 0 {
        draw_ends(edit rng, rng.below(period.ceil_div(2)), period.ceil_div(2))
      } else {
        draw_ends(edit rng, max(period - 2, 0), period)
      },
    })

    (drawn, book) = (patched(side, side, period, patches), books[rng.below(books.size)])
    for timeline in summarize(drawn, book, element).chunks_by(said => said.scope.area) {
      ending = timeline[timeline.size - 1]
      if not ending.phrase.is_quiet or timeline.all(said => said.phrase.is_quiet) { continue }
      last_hour = sketches.scope_of(ending.scope.area, u16(period - 1), u16(period - 1))
      expect statement_for(drawn, book.phrases, element, last_hour)?.phrase.is_quiet else true
    }
  }
}
