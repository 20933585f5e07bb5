// A day's high and a night's low, as the range over a district's cells.
import ./district_grid { DistrictGrid, Sample }
import ./grid { Span }
import ./weather { Temperature }

pub table Extreme | word: Str {
  high            | "High"
  low             | "Low"
}

pub type WholeDegrees = Int where -100 <= it <= 100

pub data Figure { extreme: Extreme, least: WholeDegrees, greatest: WholeDegrees }

// This is by whichever end is further out.
pub fn Figure.distance_from(self, other: Figure) -> Int {
  max((@least - other.least).abs(), (@greatest - other.greatest).abs())
}

// Each cell's extreme in those hours is within the figure, and some cell is at each end of it.
pub spec fn Figure.is_true_of(self, grid: DistrictGrid, span: Span) -> Bool {
  if span.last >= grid.hours.size { return false }
  hours = grid.hours[span.first..span.last + 1]
  (every cell in 0..hours[0].size {
    any degrees in @least..=@greatest { is_extreme(degrees, @extreme, hours, cell) }
  })
    and (any cell in 0..hours[0].size { is_extreme(@least, @extreme, hours, cell) })
    and any cell in 0..hours[0].size { is_extreme(@greatest, @extreme, hours, cell) }
}

// The cell is at those degrees in some hour, and never beyond them.
spec fn is_extreme(degrees: Int, extreme: Extreme, hours: [List<Sample>], cell: Int) -> Bool {
  (any samples in hours { degrees_at(samples, cell) == some(degrees) }) and every samples in hours {
    degrees_at(samples, cell) is some(other)
      and if extreme is :high { other <= degrees } else { other >= degrees }
  }
}

spec fn degrees_at(samples: [Sample], cell: Int) -> Int? {
  whole_degrees((try samples.get(cell)).weather.temperature)
}

pub fn find(grid: DistrictGrid, span: Span, extreme: Extreme) -> Figure {
  claim result.extreme == extreme and result.is_true_of(grid, span)

  hours = grid.during(span)
  by_cell = List.filled_by(hours[0].size, cell => extreme_of(extreme, hours, cell))
  Figure {
    extreme,
    least: by_cell.min() else panic("a district has a cell"),
    greatest: by_cell.max() else panic("a district has a cell"),
  }
}

fn extreme_of(extreme: Extreme, hours: [List<Sample>], cell: Int) -> Int {
  claim is_extreme(result, extreme, hours, cell)

  by_hour = hours.map(samples => whole_degrees(samples[cell].weather.temperature))
  (if extreme is :high { by_hour.max() } else { by_hour.min() }) else panic("a span has an hour")
}

fn whole_degrees(temperature: Temperature) -> Int {
  // It's the nearest, and a half goes away from zero.
  claim (temperature.units - 10 * result).abs() < 5
    or 10 * result == temperature.units + 5 * temperature.units.sign()

  temperature.to_int(:half_up)
}
