// A forecast's hourly grids, and the edits that forecasters make to them.
import json { Json }
import ./district_map
import ./weather { Element, Rain, Temperature, Value, Weather, Wind }

pub const max_hours = 168
pub const max_cell_hours = 1_000_000

// Some consecutive columns, rows or hours, counted from 0. It includes both ends.
pub data Span { first: u16, last: u16 } where first <= last, "first can't be after last"

pub fn Span.whole(size: Int) -> Span { Span { first: 0, last: u16(size - 1) } }

pub fn Span.single(index: Int) -> Span { Span { first: u16(index), last: u16(index) } }

pub fn Span.size(self) -> Int { Int(@last) - @first + 1 }

pub fn Span.has(self, index: Int) -> Bool { @first <= index <= @last }

// Returns the indexes before `at`, and the rest.
pub fn Span.split_at(self, at: Int) -> (Span, Span) {
  require @first < at <= @last

  (Span { first: @first, last: u16(at - 1) }, Span { first: u16(at), last: @last })
}

// This is for claims, and has to stay apart from `intersects`, which the code calls.
pub spec fn Span.overlaps(self, other: Span) -> Bool {
  @first <= other.last and other.first <= @last
}

pub fn Span.intersects(self, other: Span) -> Bool {
  claim result == @overlaps(other)

  max(@first, other.first) <= min(@last, other.last)
}

pub data Shape { width: u16, height: u16, hours: u16 }

// One hour of the whole map, by row and then by column.
pub data Frame { rows: List<List<Weather>> }

// A layer's rows, or a row's values. Reading stops at one that's too long for any map, before it
// can use up a request's memory.
pub type Side<T> = List<T> where it.size <= district_map.max_side, "must have at most 256 items"

// A frame as it's sent and received, with a grid for each element.
pub data Layers {
  rain: Side<Side<Rain>>,
  wind: Side<Side<Wind>>,
  temperature: Side<Side<Temperature>>,
}

pub Layers is Json

pub type GridError = wrong_shape | outside_grid | out_of_range

// The frame has the layers' values, each in its own cell.
pub spec fn Frame.matches(self, layers: Layers) -> Bool {
  @rows.size == layers.rain.size == layers.wind.size == layers.temperature.size
    and every y, row in @rows {
      row.size == layers.rain[y].size == layers.wind[y].size == layers.temperature[y].size
        and every x, cell in row {
          (cell.rain, cell.wind, cell.temperature)
            == (layers.rain[y][x], layers.wind[y][x], layers.temperature[y][x])
        }
    }
}

pub fn Layers.to_frame(self, shape: Shape) -> Frame {
  claim if succeeds { result.matches(self) }

  if not (shape.fits(@rain) and shape.fits(@wind) and shape.fits(@temperature)) {
    fail GridError.wrong_shape
  }

  Frame {
    rows: List.filled_by(shape.height, y => List.filled_by(shape.width, x => {
      Weather { rain: @rain[y][x], wind: @wind[y][x], temperature: @temperature[y][x] }
    })),
  }
}

fn Shape.fits<T>(self, rows: [List<T>]) -> Bool {
  rows.size == @height and rows.all(row => row.size == @width)
}

pub fn Frame.to_layers(self) -> Layers {
  claim @matches(result)

  Layers {
    rain: @rows.map(row => row.map(cell => cell.rain)),
    wind: @rows.map(row => row.map(cell => cell.wind)),
    temperature: @rows.map(row => row.map(cell => cell.temperature)),
  }
}

pub type Change = set(Value) | add(Value)

// Changes one element in a box of cells and hours. A span that's left out stands for all of them.
pub data Edit {
  element: Element,
  change: Change,
  columns: Span? = none,
  rows: Span? = none,
  hours: Span? = none,
}

pub Edit is Json

pub fn Edit.check_inside(self, shape: Shape) {
  for (span, size) in [(@columns, shape.width), (@rows, shape.height), (@hours, shape.hours)] {
    if span is some(given) and given.last >= size { fail GridError.outside_grid }
  }
}

pub fn Edit.touches(self, hour: Int) -> Bool { @hours?.has(hour) else true }

spec fn is_in(span: Span?, index: Int) -> Bool {
  if span is some(given) { given.first <= index <= given.last } else { true }
}

// What the edit makes of one value at row `y` and column `x`, in an hour that it touches.
spec fn Edit.outcome(self, value: Value, element: Element, y: Int, x: Int) -> Value {
  if not (element == @element and is_in(@rows, y) and is_in(@columns, x)) { return value }
  match @change {
    :set(given) => given
    :add(amount) => value + amount
  }
}

// What the edits make of one value, if they're made in order.
spec fn outcome_of(
  edits: [Edit],
  value: Value,
  element: Element,
  hour: Int,
  y: Int,
  x: Int,
) -> Value {
  claim if every wanted in edits { not is_in(wanted.hours, hour) } { result == value }

  last = edits.last() else return value
  earlier = outcome_of(edits[..edits.size - 1], value, element, hour, y, x)
  if is_in(last.hours, hour) { last.outcome(earlier, element, y, x) } else { earlier }
}

// This is `before` with the edits made, each to just its own element, box and hours.
pub spec fn Frame.is_edit_of(self, before: Frame, edits: [Edit], hour: Int) -> Bool {
  @has_shape_of(before) and every y, row in before.rows {
    every x, cell in row {
      every element: Element {
        @rows[y][x].value(element) == outcome_of(edits, cell.value(element), element, hour, y, x)
      }
    }
  }
}

spec fn Frame.has_shape_of(self, other: Frame) -> Bool {
  @rows.size == other.rows.size and every y, row in @rows { row.size == other.rows[y].size }
}

// The edits have to be inside the frame. If this fails, it may have changed some of the cells.
pub fn Frame.apply_all(edit self, edits: [Edit], hour: Int) {
  claim if succeeds { @is_edit_of(old self, edits, hour) }

  for wanted in edits {
    if wanted.touches(hour) { @apply(wanted) }
  }
}

fn Frame.apply(edit self, wanted: Edit) {
  claim @has_shape_of(old self)
  claim if succeeds {
    every y, row in old @rows { is_row_edited(@rows[y], row, wanted, y) }
  }

  rows = wanted.rows else Span.whole(@rows.size)
  for y in Int(rows.first)..Int(rows.last) + 1 { apply_to_row(edit @rows[y], wanted, y) }
}

spec fn is_row_edited(row: [Weather], before: [Weather], wanted: Edit, y: Int) -> Bool {
  row.size == before.size and every x, cell in before {
    every element: Element {
      row[x].value(element) == wanted.outcome(cell.value(element), element, y, x)
    }
  }
}

fn apply_to_row(edit row: List<Weather>, wanted: Edit, y: Int) {
  proved require is_in(wanted.rows, y)
  claim row.size == old row.size
  claim if succeeds { is_row_edited(row, old row, wanted, y) }

  columns = wanted.columns else Span.whole(row.size)
  for x in Int(columns.first)..Int(columns.last) + 1 {
    row[x] = changed(row[x], wanted.element, wanted.change) else fail GridError.out_of_range
  }
}

fn changed(cell: Weather, element: Element, change: Change) -> Weather? {
  match change {
    :set(value) => cell.with_value(element, value)
    :add(amount) => cell.with_value(element, try cell.value(element).checked_add(amount))
  }
}
