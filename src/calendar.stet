// A forecast's hours on the local clock, and the days and nights that they fall into. Hours are
// counted from the forecast's first, which is 0.
import time
import zone { Offset, Zone }
import ./grid { Span }

// These are hours on the local clock.
const day_starts = 6
const night_starts = 18

const seconds_in_day = 86_400

// The calendar repeats every 400 years, which keeps any day within the range of std's dates.
const days_in_400_years = 146_097

// A day or a night. It's cut at an end where the forecast's next hour that way would belong to it.
pub data Part { hours: Span, is_day: Bool, is_cut_at_start: Bool, is_cut_at_end: Bool }

pub fn Part.is_cut_short(self) -> Bool { @is_cut_at_start or @is_cut_at_end }

// With no zone, the clock is UTC, and there are no parts.
pub data Calendar { starts: Moment, zone: Zone? = none, parts: List<Part> = [] }

pub fn Calendar.in_zone(take zone: Zone, starts: Moment, period: Int) -> Calendar {
  require 1 <= period <= grid.max_hours
  claim result.starts == starts and result.zone is not none and result.divides(period)

  var calendar = Calendar { starts, zone }
  calendar.parts = calendar.find_parts(period)
  calendar
}

fn Calendar.offset_at(self, hour: Int) -> Offset {
  @zone?.offset_at(@starts + 1h * hour) else Offset { seconds: 0, name: "UTC" }
}

// Returns what the local clock shows as the hour starts, as the moment when UTC shows the same.
pub fn Calendar.clock_at(self, hour: Int) -> Moment {
  claim if @zone is none { result == @starts + 1h * hour }

  @starts + 1h * hour + 1s * @offset_at(hour).seconds
}

pub fn Calendar.abbreviation_at(self, hour: Int) -> Text {
  claim if @zone is none { result == "UTC" }

  @offset_at(hour).name
}

// Returns what the clock shows as the span's first hour starts, and as its last ends.
pub fn Calendar.clocks_of(self, hours: Span) -> (Moment, Moment) {
  (@clock_at(hours.first), @clock_at(Int(hours.last) + 1))
}

pub fn Calendar.abbreviations_of(self, hours: Span) -> (Text, Text) {
  (@abbreviation_at(hours.first), @abbreviation_at(Int(hours.last) + 1))
}

fn Calendar.hour_of_day(self, hour: Int) -> Int { time_of_day(@clock_at(hour)).0 }

fn Calendar.is_day(self, hour: Int) -> Bool { day_starts <= @hour_of_day(hour) < night_starts }

// Returns what the clock shows at some time on the day that the part is named for. In the small
// hours, that's the day that it was 12 hours before.
pub fn Calendar.day_of(self, part: Part) -> Moment {
  first = Int(part.hours.first)
  @clock_at(if @hour_of_day(first) < day_starts { first - 12 } else { first })
}

// Returns the position of the hour's part. With no zone, that's 0 for every hour.
pub fn Calendar.part_at(self, hour: Int) -> Int { @parts.count(part => part.hours.last < hour) }

pub proof fn parts_are_in_order(calendar: Calendar) {
  claim every early: Int {
    every late: Int {
      if early <= late { calendar.part_at(early) <= calendar.part_at(late) }
    }
  }
}

// Rule 8 of NOTES.md.
pub spec fn Calendar.divides(self, period: Int) -> Bool {
  (every part in @parts { @is_day_or_night(part, period) }) and every hour in 0..period {
    @parts.count(part => part.hours.has(hour)) == Int(@zone is not none)
  }
}

// The part has all that the period has of one day, or of one night.
spec fn Calendar.is_day_or_night(self, part: Part, period: Int) -> Bool {
  (first, last) = (Int(part.hours.first), Int(part.hours.last))
  last < period
    and (every hour in first..=last { part.is_day == (6 <= @hour_of_day(hour) < 18) })
    and part.is_cut_at_start == (@is_day(first - 1) == part.is_day)
    and part.is_cut_at_end == (@is_day(last + 1) == part.is_day)
    and (first == 0 or not part.is_cut_at_start)
    and (last == period - 1 or not part.is_cut_at_end)
}

fn Calendar.find_parts(self, period: Int) -> List<Part> {
  require 1 <= period <= grid.max_hours
  claim every part in result { @is_day_or_night(part, period) }
  claim every hour in 0..period { result.count(part => part.hours.has(hour)) == 1 }

  var parts = List<Part>(), first = 0
  for hour in 0..period {
    invariant 0 <= first <= hour and (hour < period or first == period)
    invariant every at in 0..period { parts.count(part => part.hours.has(at)) == Int(at < first) }
    invariant every at in first..hour { @is_day(at) == @is_day(hour) }
    invariant first == 0 or first == period or @is_day(first - 1) != @is_day(first)

    is_day = @is_day(hour)
    goes_on = @is_day(hour + 1) == is_day
    if goes_on and hour + 1 < period { continue }
    parts.push(Part {
      hours: Span { first: u16(first), last: u16(hour) },
      is_day,
      is_cut_at_start: @is_day(first - 1) == is_day,
      is_cut_at_end: goes_on,
    })

    first = hour + 1
  }

  parts
}

// Reading a clock
//
// These take what `clock_at` returns. They do their own arithmetic, since std's dates stop at the
// end of the year 9999, and would give the same time for every later hour.

// Returns the hour and the minute.
pub fn time_of_day(at: Moment) -> (Int, Int) {
  second = at.seconds().floor_mod(seconds_in_day)
  (second / 3_600, second / 60 % 60)
}

// Day 0 is Thursday 1 January 1970.
fn day_number(at: Moment) -> Int { at.seconds().floor_div(seconds_in_day) }

pub fn days_since_monday(at: Moment) -> Int { (day_number(at) + 3).floor_mod(7) }

// This counts midnights, so from 23:00 to 01:00 is one day.
pub fn days_between(from: Moment, until: Moment) -> Int { day_number(until) - day_number(from) }

// Both count from 1.
pub fn day_and_month(at: Moment) -> (Int, Int) {
  date = time.Date.from_day_number(day_number(at).floor_mod(days_in_400_years))
  (date.day, date.month)
}
