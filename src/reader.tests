// Reads a forecast's English back as the public would, and checks it against the statements and
// warnings that it stands for. It's written from README.md and NOTES.md, and has to stay apart from
// prose.stet and from the words in area.stet.
import time as dates
import ./area { Area, Quadrant }
import ./calendar { Calendar }
import ./grid { Span }
import ./statements { Statement }
import ./warnings { Warning }
import ./weather { Element }
import ./wording { Wording }

const directions: List<Text> = [
  "north", "south", "west", "east", "north-west", "north-east", "south-west", "south-east",
]

const times: List<Text> = ["for most of the period", "at first", "for a time", "later", "at times"]

// A place or a time that isn't given is empty.
data Clause { words: Text, place: Text, time: Text }

fn read_clause(text: Str) -> Clause {
  // "Then" is how "for most of the period" is put after another clause.
  if text.strip_prefix("then ") is some(words) {
    return Clause { words, place: "", time: "for most of the period" }
  }

  places = directions.flat_map(way => ["in the {way}", "away from the {way}"])
  (rest, time) = cut_ending(text, times)
  (words, place) = cut_ending(rest, places + ["elsewhere", "in places"])
  Clause { words, place, time }
}

fn cut_ending(text: Str, endings: [Text]) -> (Text, Text) {
  for ending in endings {
    if text.strip_suffix(" {ending}") is some(rest) { return (rest, ending) }
  }

  (text, "")
}

// `earlier` is where the sentence has spoken of so far.
fn quadrants_named(place: Str, earlier: [Quadrant]) -> List<Quadrant> {
  if place is "" | "in places" { return copy Quadrant.all[..] }
  if place == "elsewhere" {
    expect not earlier.is_empty()
    return Quadrant.all.filter(quadrant => not earlier.has(quadrant))
  }

  way = place.cut_last(' ').1 else panic("a place ends with its direction")
  Quadrant.all.filter(quadrant => {
    way.split('-').all(word => quadrant.name.contains(word)) != place.starts_with("away")
  })
}

fn quadrants_in(area: Area) -> List<Quadrant> { Quadrant.all.filter(each => area.has(each)) }

fn is_time_of(time: Str, span: Span, period: Int) -> Bool {
  (starts, ends) = (span.first == 0, span.last == period - 1)
  is_long = F64(span.last - span.first + 1) / F64(period) > 2.0 / 3.0
  match time {
    "" => starts and ends
    "for most of the period" => is_long and not (starts and ends)
    "at first" => not is_long and starts
    "later" => not is_long and ends
    "for a time" => not (is_long or starts or ends)
    else => false
  }
}

// The text has a sentence for each warning, then one for each element that has statements, then
// each part under its name, and no more. The rulebook's words mustn't have punctuation or capitals.
pub fn check_text(worded: Wording, local: Calendar, period: Int) {
  of_parts = worded.parts.map(part => "{"{part.name}: {part.text}".trim_end()}").join(" ")
  opening = worded.text.trim_suffix(of_parts).trim_end()
  expect worded.text == "{opening} {of_parts}".trim()

  var sentences = opening.split_text(". ")
    .filter(each => not each.is_empty())
    .map(each => "{each.trim_suffix(".")}")
  expect opening == sentences.map(each => "{each}.").join(" ")
  by_element = Element.all
    .map(element => worded.statements.filter(said => said.phrase.when.element == element))
    .filter(said => not said.is_empty())
  expect sentences.size == worded.warnings.size + by_element.size

  for warning in worded.warnings { check_warning(sentences.remove(0), warning, local) }
  for said in by_element { check_sentence("{sentences.remove(0)}.", said, period) }
}

fn check_warning(sentence: Str, warning: Warning, local: Calendar) {
  (area, hours) = (warning.scope.area, warning.scope.hours)
  (from, until) = (local.starts + 1h * Int(hours.first), local.starts + 1h * Int(hours.last) + 1h)
  ending = if local.zone is some(place) {
    is_dated = dates.days_between(place.to_local(from).date, place.to_local(until).date) >= 7
    day = if is_dated { "%A %-d %B" } else { "%A" }
    own_zone = if place.format("%Z", from) == place.format("%Z", until) { "" } else { " %Z" }
    place.format(" from %H:%M {day}{own_zone}", from) + place.format(" to %H:%M {day} %Z", until)
  } else {
    is_dated = dates.days_between(dates.date(from), dates.date(until)) >= 7
    " from {on_the_clock(from, is_dated)} to {on_the_clock(until, is_dated)} UTC"
  }

  expect sentence.starts_with("Warning: ") and sentence.ends_with(ending)

  clause = read_clause(sentence.trim_prefix("Warning: ").trim_suffix(ending))
  expect clause.words == warning.hazard.text
  expect quadrants_named(clause.place, []) == quadrants_in(area)
  expect (clause.place == "in places") == (warning.is_patchy and area is :whole)
  expect clause.time == if warning.is_intermittent { "at times" } else { "" }
}

// This goes by std's weekdays and times of day, which prose.stet doesn't use.
fn on_the_clock(at: Moment, is_dated: Bool) -> Text {
  days = ["Monday", "Tuesday", "Wednesday", "Thursday", "Friday", "Saturday", "Sunday"]
  date = dates.date(at)
  month = if is_dated { " {date.day} {dates.month_names[date.month - 1]}" } else { "" }
  "{dates.format(at)[11..16]} {days[date.weekday() - 1]}{month}"
}

// Each clause stands for a statement of its own, in that statement's place and time, and each
// statement that's worth saying has a clause.
pub fn check_sentence(sentence: Str, said: [Statement], period: Int) {
  expect sentence[0] is 'A'..='Z' and sentence.ends_with(".")
  var earlier = List<Quadrant>(), heard = 0
  for of_area in sentence.lower_ascii().trim_suffix(".").split_text("; ") {
    clauses = of_area.split_text(", ").map(text => read_clause(text))
    here = quadrants_named(clauses[0].place, earlier)
    expect not here.any(quadrant => earlier.has(quadrant))
    expect clauses[1..].all(clause => clause.place.is_empty())

    timeline = said.filter(each => quadrants_in(each.scope.area) == here and is_due(each, said))
    check_timeline(clauses, timeline.sorted_by(each => each.scope.hours.first), period)
    earlier.extend(here)
    heard += clauses.size
  }

  expect heard == said.count(each => is_due(each, said))
}

// A quiet phrase goes unsaid beside other weather, unless it comes after that in its own area.
fn is_due(statement: Statement, said: [Statement]) -> Bool {
  loud = said.filter(each => not each.phrase.is_quiet)
  loud.is_empty() or loud.any(each => {
    each.scope.area == statement.scope.area
      and each.scope.hours.first <= statement.scope.hours.first
  })
}

fn check_timeline(clauses: [Clause], timeline: [Statement], period: Int) {
  expect clauses.size == timeline.size
  for i, clause in clauses {
    (phrase, hours) = (timeline[i].phrase, timeline[i].scope.hours)
    is_change = i > 0 and not timeline[i - 1].phrase.is_quiet
    expect clause.words == if is_change { phrase.change_text else phrase.text } else { phrase.text }

    // In "Rain, clearing later", the rain lasts from the start until it clears.
    if i == 0 and clause.time.is_empty() and clauses.size > 1 {
      expect clauses.size == 2 and clauses[1].time == "later"
      expect hours.first == 0 and hours.last + 1 == timeline[1].scope.hours.first
    } else {
      expect is_time_of(clause.time, hours, period)
    }
  }
}
