// What prose.stet promises to write, byte for byte. Its claims are proved against these functions,
// so they have to stay apart from it. They ask calendar.stet what the clock shows, but work out the
// hour, the weekday and the date for themselves.
import time
import ./area { Scope }
import ./calendar { Calendar }
import ./figures { Figure }
import ./grid
import ./warnings { Warning }

// A warning names its hazard, its place and its hours, as README.md and NOTES.md put them.
pub spec fn warning_in_words(warning: Warning, calendar: Calendar) -> [u8] {
  Scope { area, hours } = warning.scope
  place = if area is not :whole {
    " ".bytes + area.words.bytes
  } else if warning.is_patchy {
    " in places".bytes
  } else {
    "".bytes
  }

  gaps = if warning.is_intermittent { " at times" } else { "" }
  (first, end) = (Int(hours.first), Int(hours.last) + 1)
  is_one_zone = calendar.abbreviation_at(first) == calendar.abbreviation_at(end)
  is_dated = calendar.clock_at(end).seconds().floor_div(86_400)
    >= calendar.clock_at(first).seconds().floor_div(86_400) + 7
  "Warning: ".bytes
    + warning.hazard.text.bytes
    + place
    + gaps.bytes
    + " from ".bytes
    + time_in_words(calendar.clock_at(first))
    + (if is_dated { date_in_words(calendar.clock_at(first)) } else { "".bytes })
    + (if is_one_zone { "".bytes } else { " ".bytes + calendar.abbreviation_at(first).bytes })
    + " to ".bytes
    + time_in_words(calendar.clock_at(end))
    + (if is_dated { date_in_words(calendar.clock_at(end)) } else { "".bytes })
    + " ".bytes
    + calendar.abbreviation_at(end).bytes
    + ".".bytes
}

pub spec fn figure_in_words(figure: Figure) -> [u8] {
  word = if figure.extreme is :high { "High " } else { "Low " }
  upper = if figure.least == figure.greatest {
    "".bytes
  } else {
    " to ".bytes + signed_decimal(figure.greatest)
  }

  word.bytes + signed_decimal(figure.least) + upper + ".".bytes
}

pub spec fn part_in_words(name: Str, text: Str) -> [u8] {
  name.bytes + if text.is_empty() { ":".bytes } else { ": ".bytes + text.bytes }
}

// 1970 began on a Thursday.
const weekdays: [Str; 7] = [
  "Thursday", "Friday", "Saturday", "Sunday", "Monday", "Tuesday", "Wednesday",
]

pub spec fn time_in_words(at: Moment) -> [u8] {
  minute = at.seconds().floor_div(60).floor_mod(7 * 24 * 60)
  two_digits(minute / 60 % 24)
    + ":".bytes
    + two_digits(minute % 60)
    + " ".bytes
    + weekdays[minute / (24 * 60)].bytes
}

// The calendar repeats every 400 years, which keeps any day within the range of std's dates.
const days_in_400_years = 146_097

pub spec fn date_in_words(at: Moment) -> [u8] {
  date = time.Date.from_day_number(at.seconds().floor_div(86_400).floor_mod(days_in_400_years))
  " ".bytes + signed_decimal(date.day) + " ".bytes + time.month_names[date.month - 1].bytes
}

spec fn two_digits(n: Int) -> [u8] { [u8(48 + (n / 10).floor_mod(10)), u8(48 + n.floor_mod(10))] }

// Rule 5 of NOTES.md rests on this: a time with no date still picks out one hour of a forecast.
// Where the clocks change, the zone's abbreviation tells the hours apart.
pub proof fn hours_of_a_week_read_differently(one: Moment, other: Moment) {
  require 1h <= other - one <= 1h * (grid.max_hours - 1)
  claim time_in_words(one) != time_in_words(other)
}
