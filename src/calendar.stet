// A forecast's hours on the local clock, and the days and nights that they fall into. Hours are
// counted from the forecast's first, which is 0.
import zone { Offset, Zone }
import ./grid { Span }

// A day or a night. It's cut at an end where the forecast's next hour that way would belong to it.
pub data Part { hours: Span, is_day: Bool, is_cut_at_start: Bool, is_cut_at_end: Bool }

pub fn Part.is_cut_short(self) -> Bool { @is_cut_at_start or @is_cut_at_end }

// With no zone, the clock is UTC, and there are no parts.
pub data Calendar { starts: Moment, zone: Zone? = none, parts: List<Part> = [] }

pub fn Calendar.in_zone(take zone: Zone, starts: Moment, period: Int) -> Calendar {
  require 1 <= period <= grid.max_hours
  claim result.starts == starts and result.zone is not none and result.divides(period)

  var calendar = Calendar { starts, zone }
  calendar.parts = calendar.find_parts(period)
  calendar
}

fn Calendar.offset_at(self, hour: Int) -> Offset {
  @zone?.offset_at(@starts + 1h * hour) else Offset { seconds: 0, name: "UTC" }
}

// Returns what the local clock shows as the hour starts, as the moment when UTC shows the same.
pub fn Calendar.clock_at(self, hour: Int) -> Moment {
  claim if @zone is none { result == @starts + 1h * hour }

  @starts + 1h * hour + 1s * @offset_at(hour).seconds
}

pub fn Calendar.abbreviation_at(self, hour: Int) -> Text {
  claim if @zone is none { result == "UTC" }

  @offset_at(hour).name
}

pub fn Calendar.hour_of_day(self, hour: Int) -> Int {
  @clock_at(hour).seconds().floor_mod(86_400) / 3_600
}

fn Calendar.is_day(self, hour: Int) -> Bool { 6 <= @hour_of_day(hour) < 18 }

// Returns the position of the hour's part. With no zone, that's 0 for every hour.
pub fn Calendar.part_at(self, hour: Int) -> Int { @parts.count(part => part.hours.last < hour) }

pub proof fn parts_are_in_order(calendar: Calendar) {
  claim every early: Int {
    every late: Int {
      if early <= late { calendar.part_at(early) <= calendar.part_at(late) }
    }
  }
}

// Rule 8 of NOTES.md.
pub spec fn Calendar.divides(self, period: Int) -> Bool {
  (every part in @parts { @is_day_or_night(part, period) }) and every hour in 0..period {
    @parts.count(part => part.hours.has(hour)) == Int(@zone is not none)
  }
}

// The part has all that the period has of one day, or of one night.
spec fn Calendar.is_day_or_night(self, part: Part, period: Int) -> Bool {
  (first, last) = (Int(part.hours.first), Int(part.hours.last))
  last < period
    and (every hour in first..=last { part.is_day == (6 <= @hour_of_day(hour) < 18) })
    and part.is_cut_at_start == (@is_day(first - 1) == part.is_day)
    and part.is_cut_at_end == (@is_day(last + 1) == part.is_day)
    and (first == 0 or not part.is_cut_at_start)
    and (last == period - 1 or not part.is_cut_at_end)
}

fn Calendar.find_parts(self, period: Int) -> List<Part> {
  require 1 <= period <= grid.max_hours
  claim every part in result { @is_day_or_night(part, period) }
  claim every hour in 0..period { result.count(part => part.hours.has(hour)) == 1 }

  var parts = List<Part>(), first = 0
  for hour in 0..period {
    invariant 0 <= first <= hour and (hour < period or first == period)
    invariant every at in 0..period { parts.count(part => part.hours.has(at)) == Int(at < first) }
    invariant every at in first..hour { @is_day(at) == @is_day(hour) }
    invariant first == 0 or first == period or @is_day(first - 1) != @is_day(first)

    is_day = @is_day(hour)
    goes_on = @is_day(hour + 1) == is_day
    if goes_on and hour + 1 < period { continue }
    parts.push(Part {
      hours: Span { first: u16(first), last: u16(hour) },
      is_day,
      is_cut_at_start: @is_day(first - 1) == is_day,
      is_cut_at_end: goes_on,
    })

    first = hour + 1
  }

  parts
}
