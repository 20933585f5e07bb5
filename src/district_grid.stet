// One district's share of a forecast's grid. It's all that wording and amendment look at.
import ./area { Area, Quadrant }
import ./district_map { Cell }
import ./grid { Frame, Span }
import ./weather { Weather }

// One cell in one hour.
pub data Sample { quadrant: Quadrant, weather: Weather }

// Each hour has a sample for each of the district's cells, in their order.
pub data DistrictGrid { hours: List<List<Sample>> } where 1 <= hours.size <= grid.max_hours

// One hour's samples leave out no cell, and each has the forecaster's own values.
pub spec fn is_cut_from(samples: [Sample], frame: Frame, cells: [Cell]) -> Bool {
  samples.size == cells.size and every i, cell in cells {
    frame.rows.get(cell.row) is some(row)
      and row.get(cell.column) == some(samples[i].weather)
      and is_placed_in(samples[i].quadrant, cell, cells)
  }
}

pub fn DistrictGrid.cut_from(frames: [Frame], cells: [Cell]) -> DistrictGrid {
  claim result.hours.size == frames.size
  claim every hour, samples in result.hours { is_cut_from(samples, frames[hour], cells) }

  quadrants = quadrants_of(cells)
  DistrictGrid {
    hours: frames.map(frame => List.filled_by(cells.size, i => {
      Sample { quadrant: quadrants[i], weather: frame.rows[cells[i].row][cells[i].column] }
    })),
  }
}

pub fn DistrictGrid.during(self, span: Span) -> [List<Sample>] {
  @hours[span.first..Int(span.last) + 1]
}

// Returns the grid of a forecast of only these hours.
pub fn DistrictGrid.only(self, span: Span) -> DistrictGrid {
  DistrictGrid { hours: copy @during(span) }
}

pub fn DistrictGrid.has_shape_of(self, other: DistrictGrid) -> Bool {
  @hours.size == other.hours.size
    and every hour, samples in @hours { samples.size == other.hours[hour].size }
}

// A district is divided at the mean position of its cells. A cell on a dividing line is in the
// south or the east.
spec fn is_placed_in(quadrant: Quadrant, cell: Cell, cells: [Cell]) -> Bool {
  Area.north.has(quadrant) == (cell.row * cells.size < cells.sum(each => Int(each.row)))
    and Area.west.has(quadrant) == (cell.column * cells.size < cells.sum(each => Int(each.column)))
}

fn quadrants_of(cells: [Cell]) -> List<Quadrant> {
  claim result.size == cells.size
  claim every i, cell in cells { is_placed_in(result[i], cell, cells) }

  row_total = cells.sum(cell => Int(cell.row))
  column_total = cells.sum(cell => Int(cell.column))
  cells.map(cell => {
    quadrant(Int(cell.row) * cells.size < row_total, Int(cell.column) * cells.size < column_total)
  })
}

table quadrant(is_north: Bool, is_west: Bool) -> Quadrant {
  true  | true  => :north_west
  true  | false => :north_east
  false | true  => :south_west
  false | false => :south_east
}
