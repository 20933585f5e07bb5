// Helpers for tests that draw a district's weather.
import ./area { Area, Scope }
import ./district_grid { DistrictGrid }
import ./district_map { Cell }
import ./grid { Frame, Span }
import ./weather { Weather }

pub const fine = Weather { rain: 0, wind: 10, temperature: 20 }

pub fn weather_of(symbol: u8) -> Weather {
  match symbol {
    '.' => fine
    'r' => Weather { ..fine, rain: 1 }
    'R' => Weather { ..fine, rain: 5 }
    'T' => Weather { ..fine, rain: 20 }
    'w' => Weather { ..fine, wind: 61.9 }
    'G' => Weather { ..fine, wind: 62 }
    'S' => Weather { ..fine, wind: 89 }
    'h' => Weather { ..fine, temperature: 30 }
    'c' => Weather { ..fine, temperature: 0 }
    'F' => Weather { ..fine, temperature: -0.1 }
    else => panic("that isn't one of a sketch's symbols")
  }
}

// Each text is one hour, with a slash between its rows. So "rr/.." is rain in the north.
pub fn sketch(hours: [Str]) -> DistrictGrid {
  whole_map(hours.map(hour => {
    Frame { rows: hour.split('/').map(row => row.bytes.map(symbol => weather_of(symbol))) }
  }))
}

// Returns the grid of a district that fills these frames.
pub fn whole_map(frames: [Frame]) -> DistrictGrid {
  var cells = List<Cell>()
  for y, row in frames[0].rows {
    for x in 0..row.size { cells.push(Cell { column: u16(x), row: u16(y) }) }
  }

  DistrictGrid.cut_from(frames, cells)
}

pub fn scope_of(area: Area, first: u16, last: u16) -> Scope {
  Scope { area, hours: Span { first, last } }
}
