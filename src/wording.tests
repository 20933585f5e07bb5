import random
import ./area { Area }
import ./grid { Frame }
import ./phrase_tables { Tweak, tweaked }
import ./reader
import ./rulebook { Words }
import ./sketches { Ends, Patch, Scribble, Sky, calendar_in, fine, patched, sketch, thursday }
import ./weather { Weather }

fn text_of(hours: [Str]) -> Text { describe(sketch(hours), thursday, rulebook.standard()).text }

fn opening(hours: [Str]) -> Text { "{text_of(hours).cut('.').0}." }

expect text_of(["../.."]) == "Dry. Light winds. Mild."

test "the specification's sentence" {
  (showers, dry) = ("r.r./.r.r/..../....", "..../..../..../....")
  expect opening([showers, showers, dry, dry]) == "Showers in the north, clearing later."
}

test "places" {
  expect opening(["RR/rr"]) == "Heavy rain in the north; rain in the south."
  expect opening([".r/.r"]) == "Rain in the east."
  expect opening(["rr/Rr"]) == "Heavy rain in the south-west; rain elsewhere."
  expect opening(["r./rr"]) == "Rain away from the north-east."
}

test "times" {
  expect opening([".", "r"]) == "Rain later."
  expect opening([".", "r", "r", "r"]) == "Rain for most of the period."
  expect opening(["r", ".", ".", "."]) == "Rain at first, then clearing."
  expect opening([".", "r", "."]) == "Rain for a time, clearing later."
  expect opening(["r", ".", "R"]) == "Rain at first, clearing for a time, heavy rain later."
}

test "rain that's back for the last hour of a week isn't said to clear" {
  week = [(".", 49), ("r", 49), (".", 69), ("r", 1)]
  expect opening(week.flat_map(((hour, count)) => List.filled(count, hour)))
    == "Rain for a time, clearing for a time, rain later."
}

test "a front that crosses a district is told by its halves" {
  (wet, in_the_east, dry) = ("rr/rr", ".r/.r", "../..")
  expect opening([wet, in_the_east, in_the_east, in_the_east, in_the_east, dry])
    == "Rain in the west at first, then clearing; rain in the east, clearing later."
}

test "halves that would read the same are told as one, and no corner is singled out" {
  (in_the_west, in_the_east, dry) = ("r./r.", ".r/.r", "../..")
  expect opening([dry, in_the_west, in_the_east, dry]) == "Showers for a time, clearing later."
}

test "halves that would read the same are told apart if their weather would be lost" {
  (north, south, dry) = ("RRRR/RRR./..../....", "..../..../.RRR/RRRR", "..../..../..../....")
  expect opening([dry, north, dry, south, dry])
    == "Heavy rain in the north for a time, clearing later; heavy rain in the south for a time, clearing later."
}

test "slight weather in two places in turn doesn't price itself out of both" {
  dry = "......../......../......../........"
  (north_west, south_east) =
    ("rrr...../......../......../........", "......../......../......../.....rrr")
  expect opening([
    "{dry}/{dry}",
    "{north_west}/{dry}",
    "{dry}/{dry}",
    "{dry}/{south_east}",
    "{dry}/{dry}",
  ])
    == "Isolated showers in the north for a time, clearing later; isolated showers in the south for a time, clearing later."
}

test "a spell that's cut around isn't followed by its own phrase" {
  expect opening(["r.rr/rR.R", "RRR./R.rr", "r..R/RRR."]) == "Rain, heavy rain later."
}

test "three hours of strong wind in half of the north aren't lost among scattered gusts" {
  (gusty, windy) = ("........../.w......w./...w..w...", "w.w.w.w.w./.w......../......w...")
  expect text_of(List.filled(4, gusty) + List.filled(3, windy) + List.filled(5, gusty))
    == "Dry. Strong winds in the north for a time, easing later. Mild."
}

test "each element has its own division" {
  expect text_of(["wh", ".h"])
    == "Dry. Strong winds in the west, easing later. Mild in the west; hot in the east."
}

test "a hazard too small to change any phrase still leads the text" {
  calm = "....../....../....../......"
  expect text_of([calm, calm, calm, ".....G/....../....../......"])
    == "Warning: gales in the north-east from 03:00 Thursday to 04:00 Thursday UTC. Dry. Light winds. Mild."
}

test "a hazard that starts early isn't put off till later" {
  expect opening([".", "G", "G", "G"])
    == "Warning: gales from 01:00 Thursday to 04:00 Thursday UTC."
}

test "a scattered hazard isn't said to be everywhere, or to last" {
  expect opening(["F", ".", ".", "F"])
    == "Warning: frost at times from 00:00 Thursday to 04:00 Thursday UTC."
  expect opening(["G../..G"])
    == "Warning: gales in places from 00:00 Thursday to 01:00 Thursday UTC."
  expect opening(["GG/GG", "GG/GG"]) == "Warning: gales from 00:00 Thursday to 02:00 Thursday UTC."
}

test "where the table has no true phrase, nothing is said" {
  var book = rulebook.standard()
  book = Rulebook { ..book, phrases: book.phrases.filter(phrase => not phrase.is_quiet) }
  expect describe(sketch(["r", "."]), thursday, book).text == "Rain at first. Mild."
}

test "the standard table has a phrase for every element in every cell-hour" (scribble: Scribble) {
  drawn = scribble.to_grid()
  said = describe(drawn, thursday, rulebook.standard()).statements
  for hour, samples in drawn.hours {
    for sample in samples {
      here = said.filter(statement => statement.scope.covers(hour, sample.quadrant))
      expect here.map(statement => statement.phrase.when.element) == [:rain, :wind, :temperature]
    }
  }
}

test "the text has every phrase that isn't quiet, and just the hazards that are there" (
  scribble: Scribble,
) {
  (drawn, book) = (scribble.to_grid(), rulebook.standard())
  worded = describe(drawn, thursday, book)
  for hazard in book.hazards {
    is_there = drawn.hours.any(samples => samples.any(sample => hazard.when.holds(sample.weather)))
    expect worded.text.contains("Warning: {hazard.text}") == is_there
  }

  for said in worded.statements {
    expect said.phrase.is_quiet or worded.text.lower_ascii().contains(said.phrase.text)
  }

  // The standard table has no gaps, so each element has its sentence.
  expect worded.text.count(".") == worded.warnings.size + 3
}

// The grids come from a seed, since a scribble seldom has weather that moves.
test "weather that doesn't vary along one axis is never placed along it" (seed: u32) {
  var rng = random.new(seed)
  (across, along, symbols) = (2 + rng.below(3), 2 + rng.below(4), "...rrRGh".char_list())
  stripes = List.filled_by(1 + rng.below(8), _ => {
    List.filled_by(across, _ => "{symbols[rng.below(symbols.size)]}")
  })

  columns = stripes.map(hour => List.filled(along, hour.join("")).join("/"))
  in_columns = text_of(columns)
  expect not in_columns.contains("north") and not in_columns.contains("south")

  rows = stripes.map(hour => hour.map(symbol => symbol.repeat(along)).join("/"))
  in_rows = text_of(rows)
  expect not in_rows.contains("west") and not in_rows.contains("east")
}

// Every way for one spell of rain to fall in six hours, as a symbol for each hour.
fn spells() -> List<Text> {
  var found = List<Text>()
  for start in 0..6 {
    for end in start + 1..=6 {
      found.push(".".repeat(start) + "r".repeat(end - start) + ".".repeat(6 - end))
    }
  }

  found
}

// Returns an hour of `layout` for each of the spells' symbols, with those in place of 1 and 2.
fn laid_out(layout: Str, one: Str, other: Str) -> List<Text> {
  List.filled_by(
    6,
    hour => layout.replace("1", one[hour..hour + 1]).replace("2", other[hour..hour + 1]),
  )
}

test "halves that differ for a third of the period are told apart, unless they'd read the same" {
  (layout, halves) = each(("12/12", [Area.west, Area.east]), ("11/22", [Area.north, Area.south]))
  for one in spells() {
    for other in spells() {
      hours = laid_out(layout, one, other)
      if hours.count(hour => hour.has('r') and hour.has('.')) < 2 { continue }
      is_alike = opening(laid_out("1", one, other)) == opening(laid_out("2", one, other))
      said = describe(sketch(hours), thursday, rulebook.standard()).statements
      var areas = said.filter(it => it.phrase.when.element is :rain).map(it => it.scope.area)
      areas.dedup()
      if is_alike { expect areas == [:whole] } else { expect areas == halves }
    }
  }
}

test "the text reads back as its statements and warnings, and nothing else" (
  scribble: Scribble,
  tweaks: List<Tweak>,
) {
  drawn = scribble.to_grid()
  for book in [rulebook.standard(), tweaked(tweaks)] {
    reader.check_text(describe(drawn, thursday, book), thursday, drawn.hours.size)
  }
}

test "a week's text reads back too" {
  week = [("rr/..", 20), ("../..", 125), ("G./RR", 3), ("../hh", 20)]
  drawn = sketch(week.flat_map(((hour, count)) => List.filled(count, hour)))
  worded = describe(drawn, thursday, rulebook.standard())
  reader.check_text(worded, thursday, 168)
  expect worded.text.starts_with(
    "Warning: gales in the north-west from 01:00 Wednesday to 04:00 Wednesday UTC. Rain in the north at first, then clearing."
  )
}

type StartingHour = Int where 0 <= it < 24

// The clocks go back on the Sunday.
fn autumn_weekend(hour: StartingHour, period: Int) -> Calendar {
  calendar_in("Europe/London", "2099-10-24T{hour.zero_pad(2)}:00:00Z", period)
}

test "each part gets the phrases of a forecast of only its hours, but for any figure" (
  scribble: Scribble,
  tweaks: List<Tweak>,
  hour: StartingHour,
) {
  drawn = scribble.to_grid()
  for book in [rulebook.standard(), tweaked(tweaks)] {
    for part in describe(drawn, autumn_weekend(hour, drawn.hours.size), book).parts {
      own = DistrictGrid { hours: copy drawn.hours[part.hours.first..Int(part.hours.last) + 1] }
      alone = describe(own, thursday, Rulebook { ..book, hazards: [] })
      expect (part.figure is none) == part.name.contains("(")
      if part.figure is some(figure) {
        kept = alone.statements.filter(said => said.phrase.when.element is not :temperature)
        sentences = alone.text.split_text(". ").map(each => "{each.trim_suffix(".")}.")
        kept_count = kept.chunks_by(said => said.phrase.when.element).size
        expect part.statements == kept
        expect part.text == (sentences[..kept_count] + [prose.figure_sentence(figure)]).join(" ")
      } else {
        expect part.statements == alone.statements and part.text == alone.text
      }
    }
  }
}

test "with a zone, the text reads back as its warnings and then its parts" (
  scribble: Scribble,
  tweaks: List<Tweak>,
  hour: StartingHour,
) {
  drawn = scribble.to_grid()
  local = autumn_weekend(hour, drawn.hours.size)
  reader.check_text(describe(drawn, local, tweaked(tweaks)), local, drawn.hours.size)
}

test "a part with nothing to say is just its name" {
  book = phrase_tables.only_three_phrases()
  expect describe(sketch([".", "r"]), autumn_weekend(16, 2), book).text
    == "Saturday (from 17:00): Saturday night (until 19:00): Rain."
}

// Two of the hazards are given words that could be mistaken for the end or start of a warning.
fn with_odd_hazards(own_words: Words) -> Rulebook {
  var book = rulebook.standard()
  book.hazards[0].text = own_words
  book.hazards[1].text = "gales. Warning: frost. Sunday: é."
  book.hazards.push(book.hazards[4])
  book
}

test "a part's brief has the whole warning of each hazard in its hours, and no other" (
  scribble: Scribble,
  own_words: Words,
  hour: StartingHour,
) {
  (drawn, book) = (scribble.to_grid(), with_odd_hazards(own_words))
  local = autumn_weekend(hour, drawn.hours.size)
  worded = describe(drawn, local, book)
  for part in worded.parts {
    samples = drawn.only(part.hours).hours.flatten()
    hours = List.filled_by(part.hours.size(), i => i + part.hours.first)
    due = worded.warnings.filter(warning => hours.any(at => warning.scope.hours.has(at)))
    for hazard in book.hazards {
      expect due.any(warning => warning.hazard == hazard)
        == samples.any(sample => hazard.when.holds(sample.weather))
    }

    lead = due.map(warning => "{prose.warning_sentence(warning, local)} ").join("")
    expect worded.brief_of(part) == "{lead}{part.name}: {part.text}"
  }
}

test "the brief of a part with nothing to say is its warnings and its name" {
  book = phrase_tables.only_three_phrases()
  worded = describe(sketch([".", "F"]), autumn_weekend(16, 2), book)
  expect worded.parts.map(part => worded.brief_of(part)) == [
    "Saturday (from 17:00):",
    "Warning: frost from 18:00 Saturday to 19:00 Saturday BST. Saturday night (until 19:00):",
  ]
}

// It's often all of `from..to`.
fn draw_ends(edit rng: random.Rng, from: Int, to: Int) -> Ends {
  if rng.below(3) == 0 { return (u8(from), u8(to - 1)) }
  (u8(from + rng.below(to - from)), u8(from + rng.below(to - from)))
}

// Returns the place in the table of the first condition that's told of, out of those that set this
// weather apart from fine weather. So "showers" tell of rain, but not of heavy rain.
fn best_told(weather: Weather, said: [Statement], book: Rulebook) -> Int? {
  book.phrases.find_where(phrase => {
    phrase.when.holds(weather)
      and not phrase.when.holds(fine)
      and said.any(it => it.phrase.when == phrase.when)
  })
}

// Returns patches of the same weather in opposite halves, in hours that don't overlap.
fn draw_turns(edit rng: random.Rng, side: Int, period: Int) -> List<Patch> {
  sky = [Sky.rain, :heavy_rain, :strong_wind, :heat, :cold][rng.below(5)]
  turn = 1 + rng.below(period - 1)
  var times = [draw_ends(edit rng, 0, turn), draw_ends(edit rng, turn, period)]
  rng.shuffle(edit times)
  halves = [draw_ends(edit rng, 0, side / 2), draw_ends(edit rng, side / 2, side)]
  is_north_and_south = rng.below(2) == 0
  List.filled_by(2, i => {
    along = draw_ends(edit rng, 0, side)
    (rows, columns) = if is_north_and_south { (halves[i], along) } else { (along, halves[i]) }
    Patch { sky, rows, columns, hours: times[i] }
  })
}

test "weather that's told of in either half alone is told of when each has it in turn" (
  seed: u32,
  tweaks: List<Tweak>,
) {
  set_time_limit(2m)
  var rng = random.new(seed)
  books = phrase_tables.built_in_admins_and_drawn(tweaks)
  for _ in 0..40 {
    (side, period) = (2 + rng.below(9), 2 + rng.below(if rng.below(8) == 0 { 40 } else { 12 }))
    (both, book) = (draw_turns(edit rng, side, period), books[rng.below(books.size)])
    weather = both[0].sky.weather
    element = Element.all.first_where(it => weather.value(it) != fine.value(it))
      else panic("a patch in turn isn't fine")
    alone = both.filter_map(patch => {
      said = summarize(patched(side, side, period, [patch]), book, element)
      best_told(weather, said.filter(it => not it.phrase.is_quiet), book)
    })

    [one, other] = alone else continue
    together = best_told(weather, summarize(patched(side, side, period, both), book, element), book)
    expect together is some(place) and place <= max(one, other)
  }
}

test "cold in two corners in turn is told of, though mild comes before it in the table" {
  drawn = patched(7, 7, 12, [
    Patch { sky: :cold, rows: (0, 2), columns: (0, 3), hours: (1, 2) },
    Patch { sky: :cold, rows: (3, 6), columns: (2, 6), hours: (10, 10) },
  ])
  expect describe(drawn, thursday, tweaked([:cover(99)])).text.contains("cold")
}

test "wind in two corners in turn is told of, though each would get a different phrase" {
  drawn = patched(5, 5, 12, [
    Patch { sky: :strong_wind, rows: (0, 0), columns: (0, 1), hours: (7, 8) },
    Patch { sky: :strong_wind, rows: (2, 2), columns: (0, 2), hours: (4, 6) },
  ])
  var book = phrase_tables.without_some_strong_winds()
  for edit phrase in book.phrases {
    if phrase.text == "moderate winds" { phrase.coverage = 33 }
  }

  expect describe(drawn, thursday, book).text.contains("Strong winds in the north-west")
}

test "what's said of an area never ends by quieting, if its last hour isn't quiet" (
  seed: u32,
  tweaks: List<Tweak>,
) {
  set_time_limit(2m)
  var rng = random.new(seed)
  books = phrase_tables.built_in_admins_and_drawn(tweaks)
  kinds: [(Element, [Sky; 2])] = [
    (:rain, [:rain, :heavy_rain]),
    (:wind, [:strong_wind, :gale]),
    (:temperature, [:heat, :cold]),
  ]
  for _ in 0..40 {
    (side, period) = (1 + rng.below(5), 1 + rng.below(if rng.below(8) == 0 { 168 } else { 13 }))
    (element, skies) = kinds[rng.below(kinds.size)]

    // Every other patch is in the last two hours.
    patches = List.filled_by(2 + rng.below(3), i => Patch {
      sky: skies[rng.below(2)],
      rows: draw_ends(edit rng, 0, side),
      columns: draw_ends(edit rng, 0, side),
      hours: if i % 2 == 0 {
        draw_ends(edit rng, rng.below(period.ceil_div(2)), period.ceil_div(2))
      } else {
        draw_ends(edit rng, max(period - 2, 0), period)
      },
    })

    (drawn, book) = (patched(side, side, period, patches), books[rng.below(books.size)])
    for timeline in summarize(drawn, book, element).chunks_by(said => said.scope.area) {
      ending = timeline[timeline.size - 1]
      if not ending.phrase.is_quiet or timeline.all(said => said.phrase.is_quiet) { continue }
      last_hour = sketches.scope_of(ending.scope.area, u16(period - 1), u16(period - 1))
      expect statement_for(drawn, book.phrases, element, last_hour)?.phrase.is_quiet else true
    }
  }
}

// The wind is light, but for `percent` of the cell-hours, which get one of the `speeds`.
fn draw_gusts(
  edit rng: random.Rng,
  percent: Int,
  speeds: [weather.Wind],
  period: Int,
) -> List<Frame> {
  (width, height) = (1 + rng.below(10), 1 + rng.below(10))
  List.filled_by(period, _ => Frame {
    rows: List.filled_by(height, _ => List.filled_by(width, _ => {
      if rng.below(100) >= percent { return fine }
      Weather { ..fine, wind: speeds[rng.below(speeds.size)] }
    })),
  })
}

test "the built-in table tells of strong winds wherever they're a quarter of a phrase's scope" (
  seed: u32,
) {
  var rng = random.new(seed)
  (percent, period) = (15 + rng.below(60), 1 + rng.below(4))
  drawn = sketches.whole_map(draw_gusts(edit rng, percent, [39.9, 40, 60], period))
  for said in summarize(drawn, rulebook.standard(), :wind) {
    samples =
      drawn.only(said.scope.hours).hours.flatten().filter(it => said.scope.area.has(it.quadrant))
    is_quarter_strong = 4 * samples.count(it => it.weather.wind >= 40) >= samples.size
    expect said.phrase.text.contains("strong winds") == is_quarter_strong
  }
}

test "three hours of strong wind in half of any half never leave a part with just light winds" (
  seed: u32,
) {
  set_time_limit(2m)
  var rng = random.new(seed)
  book = rulebook.standard()
  for _ in 0..20 {
    (percent, period) = (rng.below(50), 3 + rng.below(11))
    var drawn = sketches.whole_map(draw_gusts(edit rng, percent, [25, 25, 60], period))
    (half, start) = ([Area.north, :south, :west, :east][rng.below(4)], rng.below(period - 2))
    var cells = List.filled_by(drawn.hours[0].size, i => i)
    cells.retain(i => half.has(drawn.hours[0][i].quadrant))
    if cells.is_empty() { continue }
    for hour in start..start + 3 {
      rng.shuffle(edit cells)
      for i in cells[..cells.size.ceil_div(2)] { drawn.hours[hour][i].weather.wind = 40 }
    }

    // The night on which the clocks go back has room for 13 hours.
    [night] = describe(drawn, autumn_weekend(17, period), book).parts else panic("it's one night")
    text = night.text.lower_ascii()
    expect text.contains("strong winds") or text.contains("moderate winds")
  }
}

test "cold in one corner isn't given up to tell of mild spells in two others" {
  cool = Weather { ..fine, temperature: 10 }
  drawn = patched(
    10,
    10,
    12,
    [
      Patch { sky: :cold, rows: (0, 4), columns: (5, 9), hours: (0, 11) },
      Patch { sky: :fair, rows: (0, 2), columns: (0, 4), hours: (2, 3) },
      Patch { sky: :fair, rows: (7, 9), columns: (0, 4), hours: (6, 7) },
    ],
    background: cool,
  )
  expect describe(drawn, thursday, rulebook.standard()).text
    == "Dry. Light winds. Cold in the north-east; cool elsewhere."
}
