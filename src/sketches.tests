// Helpers for tests that draw a district's weather.
import random
import time
import tzdata
import ./area { Area, Scope }
import ./calendar { Calendar }
import ./district_grid { DistrictGrid }
import ./district_map { Cell }
import ./grid { Frame, Span }
import ./rulebook
import ./weather { Weather, Wind }
import ./wording

pub const fine = Weather { rain: 0, wind: 10, temperature: 20 }

// A forecast with no zone, which starts at midnight on a Thursday.
pub const thursday = Calendar { starts: Moment.epoch() }

pub fn calendar_in(zone_name: Str, starts: Str, period: Int) -> Calendar {
  local = tzdata.load(zone_name) else panic("that isn't a zone")
  Calendar.in_zone(local, time.parse(starts) else panic("that isn't a time"), period)
}

pub type StartingHour = Int where 0 <= it < 24

// The clocks go back on the Sunday.
pub fn autumn_weekend(hour: StartingHour, period: Int) -> Calendar {
  calendar_in("Europe/London", "2099-10-24T{hour.zero_pad(2)}:00:00Z", period)
}

// The kinds of weather that can be drawn.
pub table Sky | symbol: u8 | weather: Weather {
  fair        | '.'        | fine
  rain        | 'r'        | Weather { ..fine, rain: 1 }
  heavy_rain  | 'R'        | Weather { ..fine, rain: 5 }
  torrent     | 'T'        | Weather { ..fine, rain: 20 }
  strong_wind | 'w'        | Weather { ..fine, wind: 61.9 }
  gale        | 'G'        | Weather { ..fine, wind: 62 }
  storm       | 'S'        | Weather { ..fine, wind: 89 }
  heat        | 'h'        | Weather { ..fine, temperature: 30 }
  cold        | 'c'        | Weather { ..fine, temperature: 0 }
  frost       | 'F'        | Weather { ..fine, temperature: -0.1 }
}

fn weather_of(symbol: u8) -> Weather {
  Sky.all.first_where(sky => sky.symbol == symbol)?.weather
    else panic("that isn't one of a sketch's symbols")
}

// Each text is one hour, with a slash between its rows. So "rr/.." is rain in the north.
pub fn sketch(hours: [Str]) -> DistrictGrid {
  whole_map(hours.map(hour => {
    Frame { rows: hour.split('/').map(row => row.bytes.map(symbol => weather_of(symbol))) }
  }))
}

// Returns a sketch's text, with the built-in rulebook and no zone.
pub fn text_of(hours: [Str]) -> Text {
  wording.describe(sketch(hours), thursday, rulebook.standard()).text
}

// Returns the first sentence of that.
pub fn opening(hours: [Str]) -> Text { "{text_of(hours).cut('.').0}." }

// Returns the grid of a district that fills these frames.
pub fn whole_map(frames: [Frame]) -> DistrictGrid {
  var cells = List<Cell>()
  for y, row in frames[0].rows {
    for x in 0..row.size { cells.push(Cell { column: u16(x), row: u16(y) }) }
  }

  DistrictGrid.cut_from(frames, cells)
}

pub fn span(first: u16, last: u16) -> Span { Span { first, last } }

pub fn only(index: u16) -> Span { span(index, index) }

pub fn scope_of(area: Area, first: u16, last: u16) -> Scope {
  Scope { area, hours: span(first, last) }
}

// Both ends of some rows, columns or hours. They can be in either order, and wrap around the grid,
// so that any that a test generates land on it.
pub type Ends = (u8, u8)

// A box of one kind of weather.
pub data Patch { sky: Sky, rows: Ends, columns: Ends, hours: Ends }

// Where patches overlap, the last is on top.
pub fn patched(
  width: Int,
  height: Int,
  period: Int,
  patches: [Patch],
  background: Weather = fine,
) -> DistrictGrid {
  var frames =
    List.filled(period, Frame { rows: List.filled(height, List.filled(width, background)) })
  for Patch { sky, rows, columns, hours } in patches {
    for hour in between(hours, period) {
      for y in between(rows, height) {
        for x in between(columns, width) { frames[hour].rows[y][x] = sky.weather }
      }
    }
  }

  whole_map(frames)
}

fn between(ends: Ends, size: Int) -> List<Int> {
  (a, b) = (Int(ends.0) % size, Int(ends.1) % size)
  List.filled_by((a - b).abs() + 1, i => min(a, b) + i)
}

type Side = Int where 1 <= it <= 5
type Length = Int where 1 <= it <= 30

// A grid for a test to generate, made of boxes so that it has edges to find.
pub data Scribble { width: Side, height: Side, hours: Length, patches: List<Patch> }

pub fn Scribble.to_grid(self) -> DistrictGrid { patched(@width, @height, @hours, @patches) }

// The wind is light, but for `percent` of the cell-hours, which get one of the `speeds`.
pub fn draw_gusts(edit rng: random.Rng, percent: Int, speeds: [Wind], period: Int) -> List<Frame> {
  (width, height) = (1 + rng.below(10), 1 + rng.below(10))
  List.filled_by(period, _ => Frame {
    rows: List.filled_by(height, _ => List.filled_by(width, _ => {
      if rng.below(100) >= percent { return fine }
      Weather { ..fine, wind: speeds[rng.below(speeds.size)] }
    })),
  })
}
