// Finding hazards. They have no coverage to meet, so one cell for one hour is enough.
import ./area { Area, Quadrant, Scope }
import ./district_grid { DistrictGrid, Sample }
import ./grid { Span }
import ./rulebook { Hazard }

pub data Warning {
  scope: Scope,
  hazard: Hazard,
  is_patchy: Bool,        // It's never in as many as half of the district's cells at once.
  is_intermittent: Bool,  // Some of the scope's hours are free of it.
}

pub fn Warning.covers(self, hour: Int, quadrant: Quadrant) -> Bool { @scope.covers(hour, quadrant) }

// A warning for part of a district names that part instead, however little of it the hazard fills.
pub fn Warning.is_in_places(self) -> Bool { @is_patchy and @scope.area is :whole }

// The two are of the same entry in the rulebook, and tell the public the same.
pub fn Warning.is_same_as(self, other: Warning) -> Bool {
  @hazard == other.hazard
    and @scope == other.scope
    and @is_in_places() == other.is_in_places()
    and @is_intermittent == other.is_intermittent
}

// Wherever and whenever the grid has this hazard, a warning of it covers that place and hour.
pub spec fn warns_of(warnings: [Warning], grid: DistrictGrid, hazard: Hazard) -> Bool {
  every hour, samples in grid.hours {
    every sample in samples {
      if hazard.when.holds(sample.weather) {
        any warning in warnings {
          warning.hazard == hazard and warning.covers(hour, sample.quadrant)
        }
      }
    }
  }
}

// The grid has the warning's hazard at some place and hour that the warning covers.
pub spec fn is_warranted(warning: Warning, grid: DistrictGrid) -> Bool {
  any hour, samples in grid.hours {
    any sample in samples {
      warning.hazard.when.holds(sample.weather) and warning.covers(hour, sample.quadrant)
    }
  }
}

// The warning is no wider than its hazard, which is there in its first hour and its last, and
// doesn't fit in a half or a quarter with fewer cells. A wider one would hold back the amendment
// that's due when the hazard spreads.
pub spec fn is_tight(warning: Warning, grid: DistrictGrid) -> Bool {
  Scope { area, hours } = warning.scope
  hours.last < grid.hours.size
    and cells_with(warning.hazard, grid.hours[hours.first]) > 0
    and cells_with(warning.hazard, grid.hours[hours.last]) > 0
    and is_smallest(area, grid, warning.hazard)
}

// Of areas with as few cells, it's the first in their table.
spec fn is_smallest(area: Area, grid: DistrictGrid, hazard: Hazard) -> Bool {
  not area.is_remainder and every other: Area {
    if not other.is_remainder and is_within(other, grid, hazard) {
      cells_in(area, grid) < cells_in(other, grid)
        or (cells_in(area, grid) == cells_in(other, grid) and Int(area) <= Int(other))
    }
  }
}

spec fn is_within(area: Area, grid: DistrictGrid, hazard: Hazard) -> Bool {
  every samples in grid.hours {
    every sample in samples {
      if hazard.when.holds(sample.weather) { area.has(sample.quadrant) }
    }
  }
}

spec fn cells_in(area: Area, grid: DistrictGrid) -> Int {
  grid.hours[0].count(sample => area.has(sample.quadrant))
}

spec fn cells_with(hazard: Hazard, samples: [Sample]) -> Int {
  samples.count(sample => hazard.when.holds(sample.weather))
}

// These two decide whether it's said to be "in places" and "at times".
pub spec fn is_qualified_rightly(warning: Warning, grid: DistrictGrid) -> Bool {
  warning.is_patchy
      == (every samples in grid.hours { 2 * cells_with(warning.hazard, samples) < samples.size })
    and warning.is_intermittent == (any hour, samples in grid.hours {
      warning.scope.hours.has(hour) and cells_with(warning.hazard, samples) == 0
    })
}

// This is the warning that the grid calls for, of this hazard.
pub spec fn is_called_for(warning: Warning, grid: DistrictGrid) -> Bool {
  warns_of([warning], grid, warning.hazard)
    and is_warranted(warning, grid)
    and is_tight(warning, grid)
    and is_qualified_rightly(warning, grid)
}

// A grid calls for just one warning of a hazard.
pub proof fn only_one_is_called_for(warning: Warning, grid: DistrictGrid) {
  require is_called_for(warning, grid)
  claim every other: Warning {
    if other.hazard == warning.hazard and is_called_for(other, grid) { other == warning }
  }
}

pub fn find_all(grid: DistrictGrid, hazards: [Hazard]) -> List<Warning> {
  claim every hazard in hazards { warns_of(result, grid, hazard) }
  claim every warning in result { hazards.has(warning.hazard) and is_called_for(warning, grid) }

  // No hazard is warned of twice, unless the rulebook lists it twice.
  claim every hazard in hazards {
    result.count(warning => warning.hazard == hazard) <= hazards.count_of(hazard)
  }

  var found = List<Warning>()
  for done, hazard in hazards {
    invariant every other in hazards {
      found.count(warning => warning.hazard == other) <= hazards[..done].count_of(other)
    }

    if find(grid, hazard) is some(warning) { found.push(warning) }
  }

  found
}

pub fn find(grid: DistrictGrid, hazard: Hazard) -> Warning? {
  claim if result is some(warning) { warning.hazard == hazard and is_called_for(warning, grid) }
  claim every hour, samples in grid.hours {
    every sample in samples {
      if hazard.when.holds(sample.weather) {
        result is some(warning) and warning.covers(hour, sample.quadrant)
      }
    }
  }

  first = try grid.hours.find_where(samples => has_hazard(samples, hazard))
  last = try grid.hours.find_last_where(samples => has_hazard(samples, hazard))
  hours = Span { first: u16(first), last: u16(last) }
  Warning {
    scope: Scope { area: smallest_area(grid, hazard), hours },
    hazard,
    is_patchy: grid.hours.all(
      samples => 2 * samples.count(sample => hazard.when.holds(sample.weather)) < samples.size
    ),
    is_intermittent: grid.during(hours).any(samples => not has_hazard(samples, hazard)),
  }
}

fn has_hazard(samples: [Sample], hazard: Hazard) -> Bool {
  claim result == (cells_with(hazard, samples) > 0)

  samples.any(sample => hazard.when.holds(sample.weather))
}

// Of two areas with the same cells, the plainer name wins, so a district of one row has an "east"
// and no "south-east".
fn smallest_area(grid: DistrictGrid, hazard: Hazard) -> Area {
  claim is_within(result, grid, hazard) and is_smallest(result, grid, hazard)

  candidates = Area.all.filter(area => not area.is_remainder and has_all_of(area, grid, hazard))
  candidates.min_by(area => grid.hours[0].count(sample => area.has(sample.quadrant)))
    else panic("the whole district has all of any hazard")
}

fn has_all_of(area: Area, grid: DistrictGrid, hazard: Hazard) -> Bool {
  claim result == is_within(area, grid, hazard)

  grid.hours.all(samples => {
    samples.all(sample => area.has(sample.quadrant) or not hazard.when.holds(sample.weather))
  })
}
