// A forecast's hourly grids, and the edits that forecasters make to them.
import json { Json }
import ./weather { Element, Rain, Temperature, Value, Weather, Wind }

pub const max_hours = 168
pub const max_cell_hours = 1_000_000

// Some consecutive columns, rows or hours, counted from 0. It includes both ends.
pub data Span { first: u16, last: u16 } where first <= last, "first can't be after last"

pub fn Span.whole(size: Int) -> Span { Span { first: 0, last: u16(size - 1) } }

pub fn Span.size(self) -> Int { Int(@last) - @first + 1 }

pub fn Span.has(self, index: Int) -> Bool { @first <= index <= @last }

pub data Shape { width: u16, height: u16, hours: u16 }

// One hour of the whole map, by row and then by column.
pub data Frame { rows: List<List<Weather>> }

// A frame as it's sent and received, with a grid for each element.
pub data Layers {
  rain: List<List<Rain>>,
  wind: List<List<Wind>>,
  temperature: List<List<Temperature>>,
}

pub Layers is Json

pub type GridError = wrong_shape | outside_grid | out_of_range

pub fn Layers.to_frame(self, shape: Shape) -> Frame {
  if not (shape.fits(@rain) and shape.fits(@wind) and shape.fits(@temperature)) {
    fail GridError.wrong_shape
  }

  Frame {
    rows: List.filled_by(shape.height, y => List.filled_by(shape.width, x => {
      Weather { rain: @rain[y][x], wind: @wind[y][x], temperature: @temperature[y][x] }
    })),
  }
}

fn Shape.fits<T>(self, rows: [List<T>]) -> Bool {
  rows.size == @height and rows.all(row => row.size == @width)
}

pub fn Frame.to_layers(self) -> Layers {
  Layers {
    rain: @rows.map(row => row.map(cell => cell.rain)),
    wind: @rows.map(row => row.map(cell => cell.wind)),
    temperature: @rows.map(row => row.map(cell => cell.temperature)),
  }
}

pub type Change = set(Value) | add(Value)

// Changes one element in a box of cells and hours. A span that's left out stands for all of them.
pub data Edit {
  element: Element,
  change: Change,
  columns: Span? = none,
  rows: Span? = none,
  hours: Span? = none,
}

pub Edit is Json

pub fn Edit.check_inside(self, shape: Shape) {
  for (span, size) in [(@columns, shape.width), (@rows, shape.height), (@hours, shape.hours)] {
    if span is some(given) and given.last >= size { fail GridError.outside_grid }
  }
}

pub fn Edit.touches(self, hour: Int) -> Bool { @hours?.has(hour) else true }

// The edit has to be inside the frame. If this fails, it may have changed some of the cells.
pub fn Frame.apply(edit self, wanted: Edit) {
  rows = wanted.rows else Span.whole(@rows.size)
  for y in rows.first..=rows.last {
    edit row = @rows[y]
    columns = wanted.columns else Span.whole(row.size)
    for x in columns.first..=columns.last {
      row[x] = changed(row[x], wanted.element, wanted.change) else fail GridError.out_of_range
    }
  }
}

fn changed(cell: Weather, element: Element, change: Change) -> Weather? {
  match change {
    :set(value) => cell.with_value(element, value)
    :add(amount) => cell.with_value(element, try cell.value(element).checked_add(amount))
  }
}
