// Putting statements and warnings into English. `period` is how many hours are being described,
// which is the whole forecast or one of its parts. prose_spec.stet has what the claims here
// promise, and calendar.stet has the clock.
import time
import unicode
import ./area { Scope }
import ./calendar { Calendar, Part, day_and_month, days_between, days_since_monday, time_of_day }
import ./figures { Figure }
import ./grid { Span }
import ./prose_spec {
  date_in_words, figure_in_words, part_in_words, time_in_words, warning_in_words,
}
import ./statements { Statement }
import ./warnings { Warning }

const weekday_names: [Str; 7] = [
  "Monday", "Tuesday", "Wednesday", "Thursday", "Friday", "Saturday", "Sunday",
]

table Timing | words: Str {
  throughout | ""
  mostly     | "for most of the period"
  at_first   | "at first"
  for_a_time | "for a time"
  later      | "later"
}

fn Timing.of(span: Span, period: Int) -> Timing {
  if span.size() == period { return :throughout }
  if span.size() * 3 > period * 2 { return :mostly }
  if span.first == 0 { return :at_first }
  if span.last == period - 1 { :later } else { :for_a_time }
}

pub fn warning_sentence(warning: Warning, calendar: Calendar) -> Text {
  claim result.contains(warning.hazard.text)
  claim result.bytes == warning_in_words(warning, calendar)

  "{warning_opening(warning)}{place_and_hours(warning, calendar)}."
}

// A brief finds a warning in an issued text by these words, so saved texts rely on them.
pub fn warning_opening(warning: Warning) -> Text { "Warning: {warning.hazard.text}" }

fn place_and_hours(warning: Warning, calendar: Calendar) -> Text {
  Scope { area, hours } = warning.scope
  place = if warning.is_in_places() { "in places" } else { area.words }
  gaps = if warning.is_intermittent { " at times" } else { "" }
  (starts, ends) = calendar.clocks_of(hours)
  var from = clock_time(starts), until = clock_time(ends)

  // After a week, a weekday no longer says which day is meant.
  if days_between(starts, ends) >= 7 {
    from.add(spaced_date(starts))
    until.add(spaced_date(ends))
  }

  (from_zone, until_zone) = calendar.abbreviations_of(hours)
  own_zone = if from_zone == until_zone { "" } else { " {from_zone}" }
  "{spaced(place)}{gaps} from {from}{own_zone} to {until} {until_zone}"
}

fn clock_time(at: Moment) -> Text {
  claim result.bytes == time_in_words(at)

  "{hour_and_minute(at)} {weekday_name(at)}"
}

fn spaced_date(at: Moment) -> Text {
  claim result.bytes == date_in_words(at)

  (day, month) = day_and_month(at)
  " {day} {time.month_names[month - 1]}"
}

fn hour_and_minute(at: Moment) -> Text {
  (hour, minute) = time_of_day(at)
  "{hour.zero_pad(2)}:{minute.zero_pad(2)}"
}

fn weekday_name(at: Moment) -> Str { weekday_names[days_since_monday(at)] }

pub fn part_name(part: Part, calendar: Calendar) -> Text {
  day = weekday_name(calendar.day_of(part))
  (starts, ends) = calendar.clocks_of(part.hours)
  (from, until) = (hour_and_minute(starts), hour_and_minute(ends))
  cuts = match (part.is_cut_at_start, part.is_cut_at_end) {
    (true, true) => " ({from} to {until})"
    (true, false) => " (from {from})"
    (false, true) => " (until {until})"
    (false, false) => ""
  }

  if part.is_day { "{day}{cuts}" } else { "{day} night{cuts}" }
}

pub fn figure_sentence(figure: Figure) -> Text {
  claim result.bytes == figure_in_words(figure)

  Figure { extreme, least, greatest } = figure
  if least == greatest {
    "{extreme.word} {least}."
  } else {
    "{extreme.word} {least} to {greatest}."
  }
}

pub fn under_heading(name: Str, text: Str) -> Text {
  claim result.contains(text)
  claim result.bytes == part_in_words(name, text)

  "{name}:{spaced(text)}"
}

// The statements are one element's, by area and then by time.
pub fn sentence(said: [Statement], period: Int) -> Text {
  require not said.is_empty()

  is_all_quiet = said.all(statement => statement.phrase.is_quiet)
  var by_area = List<Text>()
  for timeline in said.chunks_by(statement => statement.scope.area) {
    start = if is_all_quiet { 0 } else { first_worth_saying(timeline) else continue }
    area = timeline[0].scope.area
    place = if area.is_remainder and not by_area.is_empty() { "elsewhere" } else { area.words }
    by_area.push(timeline_text(timeline[start..], place, period))
  }

  capitalized("{by_area.join("; ")}.")
}

// Beside other weather, quiet weather is only worth saying as the end of it.
fn first_worth_saying(timeline: [Statement]) -> Int? {
  timeline.find_where(statement => not statement.phrase.is_quiet)
}

// What a sentence about two areas would say of this one, but for its place.
pub fn words_for_area(timeline: [Statement], period: Int) -> Text {
  start = first_worth_saying(timeline) else return ""
  timeline_text(timeline[start..], "", period)
}

fn timeline_text(timeline: [Statement], place: Str, period: Int) -> Text {
  var text = "{timeline[0].phrase.text}{spaced(place)}"
  if not is_one_change_later(timeline, period) {
    text.add(spaced(Timing.of(timeline[0].scope.hours, period).words))
  }

  for i in 1..timeline.size {
    phrase = timeline[i].phrase
    words = if timeline[i - 1].phrase.is_quiet {
      phrase.text
    } else {
      phrase.change_text else phrase.text
    }

    timing = Timing.of(timeline[i].scope.hours, period)
    text.add(if timing is :mostly { ", then {words}" } else { ", {words} {timing.words}" })
  }

  text
}

// "Showers, clearing later" needs no word for when the showers are.
fn is_one_change_later(timeline: [Statement], period: Int) -> Bool {
  [first, second] = timeline else return false
  first.scope.hours.size() + second.scope.hours.size() == period
    and Timing.of(second.scope.hours, period) is :later
}

fn spaced(words: Str) -> Text {
  if words.is_empty() { "" } else { " {words}" }
}

fn capitalized(text: Str) -> Text {
  var output = ""
  for c in text.chars {
    output.push_char(if output.is_empty() { unicode.title_char(c) } else { c })
  }

  output
}
