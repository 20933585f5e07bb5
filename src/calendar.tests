import tzdata
import ./prose
import ./sketches { calendar_in }

// Returns each part's name, and how many hours it has.
fn parts_of(zone_name: Str, starts: Str, period: Int) -> List<(Text, Int)> {
  local = calendar_in(zone_name, starts, period)
  local.parts.map(part => (prose.part_name(part, local), part.hours.size()))
}

test "a day has the hours that start from 06:00 until 18:00, and a night is named for its evening" {
  expect parts_of("Europe/London", "2099-01-01T06:00:00Z", 36)
    == [("Thursday", 12), ("Thursday night", 12), ("Friday", 12)]
  expect parts_of("Pacific/Honolulu", "2099-01-01T04:00:00Z", 12) == [("Wednesday night", 12)]
  expect parts_of("Europe/London", "2099-01-01T05:59:59.9Z", 13)
    == [("Wednesday night (from 05:59)", 1), ("Thursday", 12)]
}

test "a part that's cut short gives the local time of each cut" {
  expect parts_of("Europe/London", "2099-01-01T00:00:00Z", 24)
    == [("Wednesday night (from 00:00)", 6), ("Thursday", 12), ("Thursday night (until 00:00)", 6)]
  expect parts_of("Australia/Adelaide", "2099-01-01T00:00:00Z", 24)
    == [("Thursday (from 10:30)", 8), ("Thursday night", 12), ("Friday (until 10:30)", 4)]
  expect parts_of("Europe/London", "2099-01-01T09:00:00Z", 6) == [("Thursday (09:00 to 15:00)", 6)]
  expect parts_of("Europe/London", "2099-01-01T06:00:00Z", 1) == [("Thursday (until 07:00)", 1)]
}

test "a part that starts at half past isn't cut short, since no other hour would belong to it" {
  expect parts_of("Asia/Kolkata", "2099-01-01T01:00:00Z", 12) == [("Thursday", 12)]
}

test "a clock change makes a night longer or shorter" {
  expect parts_of("Europe/London", "2099-10-24T17:00:00Z", 13) == [("Saturday night", 13)]
  expect parts_of("Europe/London", "2099-10-24T17:00:00Z", 12)
    == [("Saturday night (until 05:00)", 12)]
  expect parts_of("Europe/London", "2099-03-28T18:00:00Z", 12)
    == [("Saturday night", 11), ("Sunday (until 07:00)", 1)]
}

test "the night across Samoa's missing Friday is one part, named for its evening" {
  expect parts_of("Pacific/Apia", "2011-12-30T04:00:00Z", 24)
    == [("Thursday night", 12), ("Saturday", 12)]
  expect parts_of("Pacific/Apia", "2011-12-30T12:00:00Z", 4) == [("Thursday night (from 02:00)", 4)]
}

// These are the years 2000 to 2999.
type Second = Int where 946_684_800 <= it < 32_503_680_000
type Period = Int where 1 <= it <= 168

// This goes by the library's own local times, which calendar.stet and prose.stet don't use.
test "in any zone, each hour is in the part that its clock says, even as the clocks change" (
  which: u16,
  second: Second,
  lead: Period,
  period: Period,
) {
  names = tzdata.names()
  local = tzdata.load(names[which % names.size]) else panic("every listed zone loads")
  at = Moment.from_seconds(second)
  starts = each(at, (local.next_change(at) else at) - 1h * lead)
  made = Calendar.in_zone(local, starts, period)
  by_hour = List.filled_by(period, hour => name_at(local, starts + 1h * hour))
  ends = starts + 1h * period
  (from, until) = (local.format("%H:%M", starts), local.format("%H:%M", ends))

  var first = 0
  for i, hours in by_hour.chunks_by(name => name) {
    (part, name) = (made.parts[i], hours[0])
    expect part.hours.first == first and part.hours.size() == hours.size
    first += hours.size

    is_cut_before = i == 0 and name_at(local, starts - 1h) == name
    is_cut_after = first == period and name_at(local, ends) == name
    expect prose.part_name(part, made)
      == if is_cut_before and is_cut_after {
        "{name} ({from} to {until})"
      } else if is_cut_before {
        "{name} (from {from})"
      } else if is_cut_after {
        "{name} (until {until})"
      } else {
        name
      }
  }

  expect made.parts.sum(part => part.hours.size()) == period
}

fn name_at(local: Zone, at: Moment) -> Text {
  if 6 <= local.to_local(at).time.hour < 18 {
    local.format("%A", at)
  } else {
    local.format("%A night", at - 9h)
  }
}
