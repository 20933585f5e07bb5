// Helpers for tests that draw a district's weather.
import time
import tzdata
import ./area { Area, Scope }
import ./calendar { Calendar }
import ./district_grid { DistrictGrid }
import ./district_map { Cell }
import ./grid { Frame, Span }
import ./weather { Weather }

pub const fine = Weather { rain: 0, wind: 10, temperature: 20 }

// A forecast with no zone, which starts at midnight on a Thursday.
pub const thursday = Calendar { starts: Moment.epoch() }

pub fn calendar_in(zone_name: Str, starts: Str, period: Int) -> Calendar {
  local = tzdata.load(zone_name) else panic("that isn't a zone")
  Calendar.in_zone(local, time.parse(starts) else panic("that isn't a time"), period)
}

pub fn weather_of(symbol: u8) -> Weather {
  match symbol {
    '.' => fine
    'r' => Weather { ..fine, rain: 1 }
    'R' => Weather { ..fine, rain: 5 }
    'T' => Weather { ..fine, rain: 20 }
    'w' => Weather { ..fine, wind: 61.9 }
    'G' => Weather { ..fine, wind: 62 }
    'S' => Weather { ..fine, wind: 89 }
    'h' => Weather { ..fine, temperature: 30 }
    'c' => Weather { ..fine, temperature: 0 }
    'F' => Weather { ..fine, temperature: -0.1 }
    else => panic("that isn't one of a sketch's symbols")
  }
}

// Each text is one hour, with a slash between its rows. So "rr/.." is rain in the north.
pub fn sketch(hours: [Str]) -> DistrictGrid {
  whole_map(hours.map(hour => {
    Frame { rows: hour.split('/').map(row => row.bytes.map(symbol => weather_of(symbol))) }
  }))
}

// Returns the grid of a district that fills these frames.
pub fn whole_map(frames: [Frame]) -> DistrictGrid {
  var cells = List<Cell>()
  for y, row in frames[0].rows {
    for x in 0..row.size { cells.push(Cell { column: u16(x), row: u16(y) }) }
  }

  DistrictGrid.cut_from(frames, cells)
}

pub fn span(first: u16, last: u16) -> Span { Span { first, last } }

pub fn only(index: u16) -> Span { span(index, index) }

pub fn scope_of(area: Area, first: u16, last: u16) -> Scope {
  Scope { area, hours: span(first, last) }
}

type Side = Int where 1 <= it <= 5
type Length = Int where 1 <= it <= 30

// A box of one kind of weather. Its numbers wrap around the grid, so that every one lands on it.
pub data Patch { symbol: u8, corner: (u8, u8, u8), opposite: (u8, u8, u8) }

// A grid for a test to generate, made of boxes so that it has edges to find.
pub data Scribble { width: Side, height: Side, hours: Length, patches: List<Patch> }

pub fn Scribble.to_grid(self) -> DistrictGrid {
  symbols = ".rRTwGShcF"
  var frames = List.filled(@hours, Frame { rows: List.filled(@height, List.filled(@width, fine)) })
  for Patch { symbol, corner, opposite } in @patches {
    for hour in between(corner.0, opposite.0, @hours) {
      for y in between(corner.1, opposite.1, @height) {
        for x in between(corner.2, opposite.2, @width) {
          frames[hour].rows[y][x] = weather_of(symbols[symbol % symbols.size])
        }
      }
    }
  }

  whole_map(frames)
}

fn between(a: Int, b: Int, size: Int) -> List<Int> {
  (low, high) = (min(a % size, b % size), max(a % size, b % size))
  List.filled_by(high - low + 1, i => low + i)
}
