import random
import ./phrase_tables { Tweak, tweaked }
import ./reader
import ./sketches {
  Scribble, StartingHour, autumn_weekend, draw_gusts, opening, sketch, text_of, thursday,
}

expect text_of(["../.."]) == "Dry. Light winds. Mild."

test "the specification's sentence" {
  (showers, dry) = ("r.r./.r.r/..../....", "..../..../..../....")
  expect opening([showers, showers, dry, dry]) == "Showers in the north, clearing later."
}

test "places" {
  expect opening(["RR/rr"]) == "Heavy rain in the north; rain in the south."
  expect opening([".r/.r"]) == "Rain in the east."
  expect opening(["rr/Rr"]) == "Heavy rain in the south-west; rain elsewhere."
  expect opening(["r./rr"]) == "Rain away from the north-east."
}

test "times" {
  expect opening([".", "r"]) == "Rain later."
  expect opening([".", "r", "r", "r"]) == "Rain for most of the period."
  expect opening(["r", ".", ".", "."]) == "Rain at first, then clearing."
  expect opening([".", "r", "."]) == "Rain for a time, clearing later."
  expect opening(["r", ".", "R"]) == "Rain at first, clearing for a time, heavy rain later."
}

test "each element has its own division" {
  expect text_of(["wh", ".h"])
    == "Dry. Strong winds in the west, easing later. Mild in the west; hot in the east."
}

test "a hazard too small to change any phrase still leads the text" {
  calm = "....../....../....../......"
  expect text_of([calm, calm, calm, ".....G/....../....../......"])
    == "Warning: gales in the north-east from 03:00 Thursday to 04:00 Thursday UTC. Dry. Light winds. Mild."
}

test "a hazard that starts early isn't put off till later" {
  expect opening([".", "G", "G", "G"])
    == "Warning: gales from 01:00 Thursday to 04:00 Thursday UTC."
}

test "a scattered hazard isn't said to be everywhere, or to last" {
  expect opening(["F", ".", ".", "F"])
    == "Warning: frost at times from 00:00 Thursday to 04:00 Thursday UTC."
  expect opening(["G../..G"])
    == "Warning: gales in places from 00:00 Thursday to 01:00 Thursday UTC."
  expect opening(["GG/GG", "GG/GG"]) == "Warning: gales from 00:00 Thursday to 02:00 Thursday UTC."
}

test "where the table has no true phrase, nothing is said" {
  var book = rulebook.standard()
  book = Rulebook { ..book, phrases: book.phrases.filter(phrase => not phrase.is_quiet) }
  expect describe(sketch(["r", "."]), thursday, book).text == "Rain at first. Mild."
}

test "the standard table has a phrase for every element in every cell-hour" (scribble: Scribble) {
  drawn = scribble.to_grid()
  said = describe(drawn, thursday, rulebook.standard()).statements
  for hour, samples in drawn.hours {
    for sample in samples {
      here = said.filter(statement => statement.scope.covers(hour, sample.quadrant))
      expect here.map(statement => statement.phrase.when.element) == [:rain, :wind, :temperature]
    }
  }
}

test "the text has every phrase that isn't quiet, and just the hazards that are there" (
  scribble: Scribble,
) {
  (drawn, book) = (scribble.to_grid(), rulebook.standard())
  worded = describe(drawn, thursday, book)
  for hazard in book.hazards {
    is_there = drawn.hours.any(samples => samples.any(sample => hazard.when.holds(sample.weather)))
    expect worded.text.contains("Warning: {hazard.text}") == is_there
  }

  for said in worded.statements {
    expect said.phrase.is_quiet or worded.text.lower_ascii().contains(said.phrase.text)
  }

  // The standard table has no gaps, so each element has its sentence.
  expect worded.text.count(".") == worded.warnings.size + 3
}

test "the text reads back as its statements and warnings, and nothing else" (
  scribble: Scribble,
  tweaks: List<Tweak>,
) {
  drawn = scribble.to_grid()
  for book in [rulebook.standard(), tweaked(tweaks)] {
    reader.check_text(describe(drawn, thursday, book), thursday, drawn.hours.size)
  }
}

test "a week's text reads back too" {
  week = [("rr/..", 20), ("../..", 125), ("G./RR", 3), ("../hh", 20)]
  drawn = sketch(week.flat_map(((hour, count)) => List.filled(count, hour)))
  worded = describe(drawn, thursday, rulebook.standard())
  reader.check_text(worded, thursday, 168)
  expect worded.text.starts_with(
    "Warning: gales in the north-west from 01:00 Wednesday to 04:00 Wednesday UTC. Rain in the north at first, then clearing."
  )
}

test "each part gets the phrases of a forecast of only its hours, but for any figure" (
  scribble: Scribble,
  tweaks: List<Tweak>,
  hour: StartingHour,
) {
  drawn = scribble.to_grid()
  for book in [rulebook.standard(), tweaked(tweaks)] {
    for part in describe(drawn, autumn_weekend(hour, drawn.hours.size), book).parts {
      own = DistrictGrid { hours: copy drawn.hours[part.hours.first..Int(part.hours.last) + 1] }
      alone = describe(own, thursday, Rulebook { ..book, hazards: [] })
      expect (part.figure is none) == part.name.contains("(")
      if part.figure is some(figure) {
        kept = alone.statements.filter(said => said.phrase.when.element is not :temperature)
        sentences = alone.text.split_text(". ").map(each => "{each.trim_suffix(".")}.")
        kept_count = kept.chunks_by(said => said.phrase.when.element).size
        expect part.statements == kept
        expect part.text == (sentences[..kept_count] + [prose.figure_sentence(figure)]).join(" ")
      } else {
        expect part.statements == alone.statements and part.text == alone.text
      }
    }
  }
}

test "with a zone, the text reads back as its warnings and then its parts" (
  scribble: Scribble,
  tweaks: List<Tweak>,
  hour: StartingHour,
) {
  drawn = scribble.to_grid()
  local = autumn_weekend(hour, drawn.hours.size)
  reader.check_text(describe(drawn, local, tweaked(tweaks)), local, drawn.hours.size)
}

test "a part with nothing to say is just its name" {
  book = phrase_tables.only_three_phrases()
  expect describe(sketch([".", "r"]), autumn_weekend(16, 2), book).text
    == "Saturday (from 17:00): Saturday night (until 19:00): Rain."
}

test "the built-in table tells of strong winds wherever they're a quarter of a phrase's scope" (
  seed: u32,
) {
  var rng = random.new(seed)
  (percent, period) = (15 + rng.below(60), 1 + rng.below(4))
  drawn = sketches.whole_map(draw_gusts(edit rng, percent, [39.9, 40, 60], period))
  for said in summarize(drawn, rulebook.standard(), :wind) {
    samples =
      drawn.only(said.scope.hours).hours.flatten().filter(it => said.scope.area.has(it.quadrant))
    is_quarter_strong = 4 * samples.count(it => it.weather.wind >= 40) >= samples.size
    expect said.phrase.text.contains("strong winds") == is_quarter_strong
  }
}
