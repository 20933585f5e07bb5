import time
import tzdata
import ./area { Area }
import ./reader
import ./rulebook { Condition, Hazard, Phrase }
import ./sketches { calendar_in, scope_of, thursday }
import ./wording { Wording }

const wet = Condition { element: :rain, at_least: 0.2 }

// What the table has for one span. Each span gets words of its own, so a mix-up shows.
type Kind = loud | quiet | gap

// `edges` has the hour at which each span begins, and then the end of the period.
fn timeline(area: Area, edges: [Int], kinds: [Kind]) -> List<Statement> {
  var said = List<Statement>()
  for i in 1..edges.size {
    if kinds[i - 1] is :gap { continue }
    said.push(Statement {
      scope: scope_of(area, u16(edges[i - 1]), u16(edges[i] - 1)),
      phrase: Phrase {
        text: "{area.name}_{i}",
        change_text: "to_{area.name}_{i}",
        when: wet,
        coverage: 50,
        is_quiet: kinds[i - 1] is :quiet,
      },
    })
  }

  said
}

fn check(said: [Statement], period: Int) {
  if not said.is_empty() { reader.check_sentence(sentence(said, period), said, period) }
}

fn floods(
  first: u16,
  last: u16,
  area: Area = :whole,
  is_patchy: Bool = false,
  is_intermittent: Bool = false,
) -> Warning {
  hazard = Hazard { text: "floods", when: wet }
  Warning { scope: scope_of(area, first, last), hazard, is_patchy, is_intermittent }
}

fn check_warning(warning: Warning, local: Calendar, period: Int) {
  text = warning_sentence(warning, local)
  reader.check_text(Wording { text, statements: [], warnings: [warning] }, local, period)
}

test "every way to cut a period is read back with its own times" {
  kinds = [each(Kind.all), each(Kind.all), each(Kind.all)]
  for period in [1, 2, 3, 4, 5, 6, 7, 12, 24] {
    check(timeline(:whole, [0, period], kinds), period)
    for first in 1..period {
      check(timeline(:whole, [0, first, period], kinds), period)
      for second in first + 1..period {
        check(timeline(:whole, [0, first, second, period], kinds), period)
      }
    }
  }
}

test "a fourth span is read back with its own time" {
  kinds = [each(Kind.all), each(Kind.all), each(Kind.all), Kind.loud]
  for edges in [[0, 1, 2, 3, 4], [0, 3, 7, 10, 12], [0, 1, 2, 11, 12], [0, 1, 2, 3, 12]] {
    check(timeline(:whole, edges, kinds), edges[4])
  }
}

test "every way to cut a district is read back with its own places" {
  (one, other) = each(
    (Area.north, Area.south),
    (Area.west, Area.east),
    (Area.north_west, Area.all_but_north_west),
    (Area.north_east, Area.all_but_north_east),
    (Area.south_west, Area.all_but_south_west),
    (Area.south_east, Area.all_but_south_east),
  )
  pairs = Kind.all.flat_map(first => Kind.all.map(second => [first, second]))
  for kinds in pairs {
    for other_kinds in pairs {
      check(timeline(one, [0, 30, 168], kinds) + timeline(other, [0, 100, 168], other_kinds), 168)
    }
  }
}

test "every warning is read back with its own place and time" {
  area = each(Area.all)
  (is_patchy, is_intermittent) = (each(false, true), each(false, true))
  for first in 0..6 {
    for last in first..6 {
      check_warning(floods(u16(first), u16(last), area, is_patchy, is_intermittent), thursday, 6)
    }
  }
}

// These are the years 1 to 9998.
type Second = Int where -62_135_596_800 <= it < 253_370_764_800
type Hour = u16 where it < 168

test "a warning's hours are read back whenever its forecast starts" (
  second: Second,
  a: Hour,
  b: Hour,
) {
  check_warning(floods(min(a, b), max(a, b)), Calendar { starts: Moment.from_seconds(second) }, 168)
}

test "a long warning is read back on the local clock, with dates or without" (hour: Hour) {
  first = each(0, 20)
  starts = time.format(Moment.from_seconds(4_077_907_200) + 1h * Int(hour))  // from 23 March 2099
  check_warning(floods(u16(first), 167), calendar_in("Europe/London", starts, 168), 168)
}

test "a warning's times are in UTC, to the minute, on any date" {
  (starts, last, hours) = each(
    ("2099-01-01T00:00:00Z", 167, "00:00 Thursday 1 January to 00:00 Thursday 8 January"),
    ("2099-01-01T00:00:00Z", 166, "00:00 Thursday to 23:00 Wednesday"),
    ("2096-02-22T23:00:00Z", 144, "23:00 Wednesday 22 February to 00:00 Wednesday 29 February"),
    ("2100-02-22T00:00:00Z", 167, "00:00 Monday 22 February to 00:00 Monday 1 March"),
    ("1969-12-25T12:00:00Z", 167, "12:00 Thursday 25 December to 12:00 Thursday 1 January"),
    ("9999-12-31T23:00:00Z", 167, "23:00 Friday 31 December to 23:00 Friday 7 January"),
    ("2099-01-01T01:00:00+05:30", 4, "19:30 Wednesday to 00:30 Thursday"),
    ("1969-12-31T23:59:59.9Z", 0, "23:59 Wednesday to 00:59 Thursday"),
    ("9999-12-31T23:00:00Z", 2, "23:00 Friday to 02:00 Saturday"),
  )
  utc = Calendar { starts: time.parse(starts) else panic("that isn't a time") }
  expect warning_sentence(floods(0, u16(last)), utc) == "Warning: floods from {hours} UTC."
}

test "with a zone, a warning's times are local, and each has its abbreviation if they differ" {
  (zone_name, starts, hours) = each(
    ("Europe/London", "2099-07-02T22:00:00Z", "23:00 Thursday to 00:00 Friday BST"),
    ("Europe/London", "2099-03-29T00:00:00Z", "00:00 Sunday GMT to 02:00 Sunday BST"),
    ("Europe/London", "2099-10-25T00:00:00Z", "01:00 Sunday BST to 01:00 Sunday GMT"),
    ("America/St_Johns", "2099-01-01T00:00:00Z", "20:30 Wednesday to 21:30 Wednesday NST"),
    ("Asia/Dubai", "2099-01-01T00:00:00Z", "04:00 Thursday to 05:00 Thursday +04"),
  )
  expect warning_sentence(floods(0, 0), calendar_in(zone_name, starts, 1))
    == "Warning: floods from {hours}."
}

// If this fails with a newer tz database, a repeated hour could read the same as the one before it.
// Every zone's rules just repeat after 2100.
test "from 2027 on, each of a zone's abbreviations stands for one offset" {
  end = time.parse("2110-01-01T00:00:00Z") else panic("that's a time")
  for name in tzdata.names() {
    local = tzdata.load(name) else panic("every listed zone loads")
    var at = time.parse("2027-01-01T00:00:00Z") else panic("that's a time")
    var meanings = Map<Text, Int>()
    while at < end {
      offset = local.offset_at(at)
      expect meanings.get_or_insert(offset.name, offset.seconds) == offset.seconds
      at = local.next_change(at) else break
    }
  }
}

// A senior approves words, so the words have to settle all that the public is then told.
test "no two warnings of a forecast read the same, if they differ in place, hours or gaps" {
  (period, local) = each(
    (24, thursday),
    (168, thursday),
    (168, calendar_in("Europe/London", "2099-03-26T06:00:00Z", 168)),
    (168, calendar_in("Europe/London", "2099-10-22T06:00:00Z", 168)),
  )
  areas = if period == 24 { copy Area.all[..] } else { [Area.whole] }
  var meanings = Map<Text, Warning>()
  for area in areas {
    for first in 0..period {
      for last in first..period {
        for is_intermittent in [false, true] {
          warning = floods(u16(first), u16(last), area, is_intermittent: is_intermittent)
          expect meanings.get_or_insert(warning_sentence(warning, local), warning) == warning
        }
      }
    }
  }
}

// Returns the first day, from `day` on, that words such as "06:00 Sunday 1 March GMT" could mean.
fn day_meant(words: Str, day: time.Date) -> time.Date {
  said = words.trim_suffix(".").split(' ').list()
  days = ["Monday", "Tuesday", "Wednesday", "Thursday", "Friday", "Saturday", "Sunday"]
  is_meant = days[day.weekday() - 1] == said[1]
    and (said.size < 4 or said[2..4].join(" ") == "{day.day} {time.month_names[day.month - 1]}")
  if is_meant {
    day
  } else {
    day_meant(words, day.plus_days(1) else panic("no day is meant"))
  }
}

// These are the years 2027 to 2999.
type FutureSecond = Int where 1_798_761_600 <= it < 32_503_680_000

test "someone who knows the day that a warning starts can tell the day that it ends" (
  which: u16,
  second: FutureSecond,
  lead: Hour,
) {
  names = tzdata.names()
  place = tzdata.load(names[which % names.size]) else panic("every listed zone loads")
  at = Moment.from_seconds(second)
  starts = each(at, (place.next_change(at) else at) - 1h * Int(lead))
  local = Calendar.in_zone(place, starts, 168)
  for last in [Int(lead), 142, 143, 144, 155, 166, 167] {
    (from, until) = warning_sentence(floods(0, u16(last)), local).cut_text(" to ")
    (first_day, last_day) =
      (place.to_local(starts).date, place.to_local(starts + 1h * (last + 1)).date)
    expect day_meant(from.trim_prefix("Warning: floods from "), first_day) == first_day
    expect day_meant(until else "", first_day) == last_day
  }
}
