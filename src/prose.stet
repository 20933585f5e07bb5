// Putting statements and warnings into English. `period` is how many hours are being described,
// which is the whole forecast or one of its parts.
import time
import unicode
import ./area { Scope }
import ./calendar { Calendar, Part }
import ./figures { Figure }
import ./grid { Span }
import ./statements { Statement }
import ./warnings { Warning }

table Timing | words: Str {
  throughout | ""
  mostly     | "for most of the period"
  at_first   | "at first"
  for_a_time | "for a time"
  later      | "later"
}

fn Timing.of(span: Span, period: Int) -> Timing {
  if span.size() == period { return :throughout }
  if span.size() * 3 > period * 2 { return :mostly }
  if span.first == 0 { return :at_first }
  if span.last == period - 1 { :later } else { :for_a_time }
}

// A warning names its hazard, its place and its hours, as README.md and NOTES.md put them.
pub spec fn warning_in_words(warning: Warning, calendar: Calendar) -> [u8] {
  Scope { area, hours } = warning.scope
  place = if area is not :whole {
    " ".bytes + area.words.bytes
  } else if warning.is_patchy {
    " in places".bytes
  } else {
    "".bytes
  }

  gaps = if warning.is_intermittent { " at times" } else { "" }
  (first, end) = (Int(hours.first), Int(hours.last) + 1)
  is_one_zone = calendar.abbreviation_at(first) == calendar.abbreviation_at(end)
  is_dated = calendar.clock_at(end).seconds().floor_div(86_400)
    >= calendar.clock_at(first).seconds().floor_div(86_400) + 7
  "Warning: ".bytes
    + warning.hazard.text.bytes
    + place
    + gaps.bytes
    + " from ".bytes
    + time_in_words(calendar.clock_at(first))
    + (if is_dated { date_in_words(calendar.clock_at(first)) } else { "".bytes })
    + (if is_one_zone { "".bytes } else { " ".bytes + calendar.abbreviation_at(first).bytes })
    + " to ".bytes
    + time_in_words(calendar.clock_at(end))
    + (if is_dated { date_in_words(calendar.clock_at(end)) } else { "".bytes })
    + " ".bytes
    + calendar.abbreviation_at(end).bytes
    + ".".bytes
}

// 1970 began on a Thursday.
const weekdays: [Str; 7] = [
  "Thursday", "Friday", "Saturday", "Sunday", "Monday", "Tuesday", "Wednesday",
]

spec fn time_in_words(at: Moment) -> [u8] {
  minute = at.seconds().floor_div(60).floor_mod(7 * 24 * 60)
  two_digits(minute / 60 % 24)
    + ":".bytes
    + two_digits(minute % 60)
    + " ".bytes
    + weekdays[minute / (24 * 60)].bytes
}

// The calendar repeats every 400 years, which keeps any day within the range of std's dates.
const days_in_400_years = 146_097

spec fn date_in_words(at: Moment) -> [u8] {
  date = time.Date.from_day_number(at.seconds().floor_div(86_400).floor_mod(days_in_400_years))
  " ".bytes + signed_decimal(date.day) + " ".bytes + time.month_names[date.month - 1].bytes
}

spec fn two_digits(n: Int) -> [u8] { [u8(48 + (n / 10).floor_mod(10)), u8(48 + n.floor_mod(10))] }

// Rule 5 of NOTES.md rests on this: a time with no date still picks out one hour of a forecast.
// Where the clocks change, the zone's abbreviation tells the hours apart.
pub proof fn hours_of_a_week_read_differently(one: Moment, other: Moment) {
  require 1h <= other - one <= 1h * (grid.max_hours - 1)
  claim time_in_words(one) != time_in_words(other)
}

pub fn warning_sentence(warning: Warning, calendar: Calendar) -> Text {
  claim result.contains(warning.hazard.text)
  claim result.bytes == warning_in_words(warning, calendar)

  "{warning_opening(warning)}{place_and_hours(warning, calendar)}."
}

// A brief finds a warning in an issued text by these words, so saved texts rely on them.
pub fn warning_opening(warning: Warning) -> Text { "Warning: {warning.hazard.text}" }

fn place_and_hours(warning: Warning, calendar: Calendar) -> Text {
  Scope { area, hours } = warning.scope
  place = if warning.is_in_places() { "in places" } else { area.words }
  gaps = if warning.is_intermittent { " at times" } else { "" }
  (first, end) = (Int(hours.first), Int(hours.last) + 1)
  (starts, ends) = (calendar.clock_at(first), calendar.clock_at(end))
  var from = clock_time(starts), until = clock_time(ends)

  // After a week, a weekday no longer says which day is meant.
  if day_number(ends) - day_number(starts) >= 7 {
    from.add(spaced_date(starts))
    until.add(spaced_date(ends))
  }

  (from_zone, until_zone) = (calendar.abbreviation_at(first), calendar.abbreviation_at(end))
  own_zone = if from_zone == until_zone { "" } else { " {from_zone}" }
  "{spaced(place)}{gaps} from {from}{own_zone} to {until} {until_zone}"
}

// std's dates stop at the end of the year 9999, and would give the same time for every later hour.
fn clock_time(at: Moment) -> Text {
  claim result.bytes == time_in_words(at)

  "{time_of_day(at)} {weekday(at)}"
}

fn spaced_date(at: Moment) -> Text {
  claim result.bytes == date_in_words(at)

  date = time.Date.from_day_number(day_number(at).floor_mod(days_in_400_years))
  " {date.day} {time.month_names[date.month - 1]}"
}

fn time_of_day(at: Moment) -> Text {
  second = at.seconds().floor_mod(86_400)
  "{(second / 3_600).zero_pad(2)}:{(second / 60 % 60).zero_pad(2)}"
}

fn day_number(at: Moment) -> Int { at.seconds().floor_div(86_400) }

fn weekday(at: Moment) -> Str { weekdays[day_number(at).floor_mod(7)] }

pub fn part_name(part: Part, calendar: Calendar) -> Text {
  first = Int(part.hours.first)

  // In the small hours, a night is named for the day that it was 12 hours before.
  day = weekday(calendar.clock_at(if calendar.hour_of_day(first) < 6 { first - 12 } else { first }))
  from = time_of_day(calendar.clock_at(first))
  until = time_of_day(calendar.clock_at(Int(part.hours.last) + 1))
  cuts = match (part.is_cut_at_start, part.is_cut_at_end) {
    (true, true) => " ({from} to {until})"
    (true, false) => " (from {from})"
    (false, true) => " (until {until})"
    (false, false) => ""
  }

  if part.is_day { "{day}{cuts}" } else { "{day} night{cuts}" }
}

pub spec fn figure_in_words(figure: Figure) -> [u8] {
  word = if figure.extreme is :high { "High " } else { "Low " }
  upper = if figure.least == figure.greatest {
    "".bytes
  } else {
    " to ".bytes + signed_decimal(figure.greatest)
  }

  word.bytes + signed_decimal(figure.least) + upper + ".".bytes
}

pub fn figure_sentence(figure: Figure) -> Text {
  claim result.bytes == figure_in_words(figure)

  Figure { extreme, least, greatest } = figure
  if least == greatest {
    "{extreme.word} {least}."
  } else {
    "{extreme.word} {least} to {greatest}."
  }
}

pub spec fn part_in_words(name: Str, text: Str) -> [u8] {
  name.bytes + if text.is_empty() { ":".bytes } else { ": ".bytes + text.bytes }
}

pub fn under_heading(name: Str, text: Str) -> Text {
  claim result.contains(text)
  claim result.bytes == part_in_words(name, text)

  "{name}:{spaced(text)}"
}

// The statements are one element's, by area and then by time.
pub fn sentence(said: [Statement], period: Int) -> Text {
  require not said.is_empty()

  is_all_quiet = said.all(statement => statement.phrase.is_quiet)
  var parts = List<Text>()
  for timeline in said.chunks_by(statement => statement.scope.area) {
    start = if is_all_quiet { 0 } else { first_worth_saying(timeline) else continue }
    area = timeline[0].scope.area
    place = if area.is_remainder and not parts.is_empty() { "elsewhere" } else { area.words }
    parts.push(timeline_text(timeline[start..], place, period))
  }

  capitalized("{parts.join("; ")}.")
}

// Beside other weather, quiet weather is only worth saying as the end of it.
fn first_worth_saying(timeline: [Statement]) -> Int? {
  timeline.find_where(statement => not statement.phrase.is_quiet)
}

// What a sentence about two areas would say of this one, but for its place.
pub fn words_for_area(timeline: [Statement], period: Int) -> Text {
  start = first_worth_saying(timeline) else return ""
  timeline_text(timeline[start..], "", period)
}

fn timeline_text(timeline: [Statement], place: Str, period: Int) -> Text {
  var text = "{timeline[0].phrase.text}{spaced(place)}"
  if not is_one_change_later(timeline, period) {
    text.add(spaced(Timing.of(timeline[0].scope.hours, period).words))
  }

  for i in 1..timeline.size {
    phrase = timeline[i].phrase
    words = if timeline[i - 1].phrase.is_quiet {
      phrase.text
    } else {
      phrase.change_text else phrase.text
    }

    timing = Timing.of(timeline[i].scope.hours, period)
    text.add(if timing is :mostly { ", then {words}" } else { ", {words} {timing.words}" })
  }

  text
}

// "Showers, clearing later" needs no word for when the showers are.
fn is_one_change_later(timeline: [Statement], period: Int) -> Bool {
  [first, second] = timeline else return false
  first.scope.hours.size() + second.scope.hours.size() == period
    and Timing.of(second.scope.hours, period) is :later
}

fn spaced(words: Str) -> Text {
  if words.is_empty() { "" } else { " {words}" }
}

fn capitalized(text: Str) -> Text {
  var output = ""
  for c in text.chars {
    output.push_char(if output.is_empty() { unicode.title_char(c) } else { c })
  }

  output
}
