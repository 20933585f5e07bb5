// Finding hazards. They have no coverage to meet, so one cell for one hour is enough.
import ./area { Area, Quadrant, Scope }
import ./calendar { Calendar, parts_are_in_order }
import ./district_grid { DistrictGrid, Sample }
import ./grid { Span }
import ./rulebook { Hazard }

pub data Warning {
  scope: Scope,
  hazard: Hazard,
  is_patchy: Bool,        // It's never in as many as half of the district's cells at once.
  is_intermittent: Bool,  // Some of the scope's hours are free of it.
}

pub fn Warning.covers(self, hour: Int, quadrant: Quadrant) -> Bool { @scope.covers(hour, quadrant) }

// A warning for a half or a quarter names that area instead, however little of it the hazard fills.
pub fn Warning.is_in_places(self) -> Bool { @is_patchy and @scope.area is :whole }

// The two are of the same entry in the rulebook, and tell the public the same.
pub fn Warning.is_same_as(self, other: Warning) -> Bool {
  @hazard == other.hazard
    and @scope == other.scope
    and @is_in_places() == other.is_in_places()
    and @is_intermittent == other.is_intermittent
}

// Wherever and whenever the grid has this hazard, a warning of it covers that place and hour.
pub spec fn warns_of(warnings: [Warning], grid: DistrictGrid, hazard: Hazard) -> Bool {
  every hour, samples in grid.hours {
    every sample in samples {
      if hazard.when.holds(sample.weather) {
        any warning in warnings {
          warning.hazard == hazard and warning.covers(hour, sample.quadrant)
        }
      }
    }
  }
}

// The grid has the warning's hazard at some place and hour that the warning covers.
pub spec fn is_warranted(warning: Warning, grid: DistrictGrid) -> Bool {
  any hour, samples in grid.hours {
    any sample in samples {
      warning.hazard.when.holds(sample.weather) and warning.covers(hour, sample.quadrant)
    }
  }
}

// An episode is from a hazard's first hour to its last, in a run of consecutive parts that have it.
// With no zone, that's its first hour and its last in the whole forecast.
spec fn is_episode(span: Span, grid: DistrictGrid, hazard: Hazard, calendar: Calendar) -> Bool {
  (first_part, last_part) = (calendar.part_at(span.first), calendar.part_at(span.last))
  is_unbroken(span, grid, hazard, calendar) and every hour in 0..grid.hours.size {
    if is_in_hour(hazard, grid, hour)
        and first_part - 1 <= calendar.part_at(hour) <= last_part + 1 {
      span.has(hour)
    }
  }
}

// The hazard is in the span's first hour and its last, and in every part between them.
spec fn is_unbroken(span: Span, grid: DistrictGrid, hazard: Hazard, calendar: Calendar) -> Bool {
  is_in_hour(hazard, grid, span.first)
    and is_in_hour(hazard, grid, span.last)
    and every part in calendar.part_at(span.first)..=calendar.part_at(span.last) {
      is_in_part(hazard, grid, part, calendar)
    }
}

spec fn is_in_part(hazard: Hazard, grid: DistrictGrid, part: Int, calendar: Calendar) -> Bool {
  any hour in 0..grid.hours.size {
    calendar.part_at(hour) == part and is_in_hour(hazard, grid, hour)
  }
}

spec fn is_in_hour(hazard: Hazard, grid: DistrictGrid, hour: Int) -> Bool {
  0 <= hour < grid.hours.size and cells_with(hazard, grid.hours[hour]) > 0
}

// The area has all of the hazard in those hours, and no half or quarter with fewer cells does. Of
// areas with as few cells, it's the first in their table. A wider one would hold back the amendment
// that's due when the hazard spreads.
spec fn is_smallest(area: Area, hours: [List<Sample>], hazard: Hazard) -> Bool {
  not hours.is_empty()
    and not area.is_remainder
    and is_within(area, hours, hazard)
    and every other: Area {
      if not other.is_remainder and is_within(other, hours, hazard) {
        cells_in(area, hours[0]) < cells_in(other, hours[0])
          or (cells_in(area, hours[0]) == cells_in(other, hours[0]) and Int(area) <= Int(other))
      }
    }
}

spec fn is_within(area: Area, hours: [List<Sample>], hazard: Hazard) -> Bool {
  every samples in hours {
    every sample in samples {
      if hazard.when.holds(sample.weather) { area.has(sample.quadrant) }
    }
  }
}

spec fn cells_in(area: Area, samples: [Sample]) -> Int {
  samples.count(sample => area.has(sample.quadrant))
}

spec fn cells_with(hazard: Hazard, samples: [Sample]) -> Int {
  samples.count(sample => hazard.when.holds(sample.weather))
}

// The warning's own hours decide its area, and whether it's said to be "in places" and "at times".
spec fn fits_its_hours(warning: Warning, grid: DistrictGrid) -> Bool {
  Scope { area, hours: span } = warning.scope
  if span.last >= grid.hours.size { return false }
  hours = grid.hours[span.first..span.last + 1]
  is_smallest(area, hours, warning.hazard)
    and warning.is_patchy
      == (every samples in hours { 2 * cells_with(warning.hazard, samples) < samples.size })
    and warning.is_intermittent
      == (any samples in hours { cells_with(warning.hazard, samples) == 0 })
}

// This is the warning that the grid calls for, of one episode of this hazard.
pub spec fn is_called_for(warning: Warning, grid: DistrictGrid, calendar: Calendar) -> Bool {
  is_episode(warning.scope.hours, grid, warning.hazard, calendar)
    and is_warranted(warning, grid)
    and fits_its_hours(warning, grid)
}

// A grid calls for just one warning of a hazard in any hour, and with no zone, for just one in all.
pub proof fn only_one_is_called_for(warning: Warning, grid: DistrictGrid, calendar: Calendar) {
  require is_called_for(warning, grid, calendar)
  claim every other: Warning {
    if other.hazard == warning.hazard
        and is_called_for(other, grid, calendar)
        and (calendar.parts.is_empty() or other.scope.hours.overlaps(warning.scope.hours)) {
      other == warning
    }
  }

  prove every other: Warning {
    if other.hazard == warning.hazard
        and is_called_for(other, grid, calendar)
        and (calendar.parts.is_empty() or other.scope.hours.overlaps(warning.scope.hours)) {
      other.scope.hours == warning.scope.hours
    }
  } by {
    episode_is_inside(other.scope.hours, warning.scope.hours, grid, warning.hazard, calendar)
    episode_is_inside(warning.scope.hours, other.scope.hours, grid, warning.hazard, calendar)
  }
}

// Warnings that are called for, and that cover all of a hazard, leave out none that's called for.
pub proof fn is_among(given: [Warning], warning: Warning, grid: DistrictGrid, calendar: Calendar) {
  require is_called_for(warning, grid, calendar) and warns_of(given, grid, warning.hazard)
  require every each in given { is_called_for(each, grid, calendar) }
  claim given.has(warning)

  // One of them covers this warning's first hour, and so has to be it.
  prove any each in given {
    each.hazard == warning.hazard and each.scope.hours.overlaps(warning.scope.hours)
  }

  only_one_is_called_for(warning, grid, calendar)
}

// Just outside an episode is a part without the hazard, which another episode can't reach across.
proof fn episode_is_inside(
  inner: Span,
  outer: Span,
  grid: DistrictGrid,
  hazard: Hazard,
  calendar: Calendar,
) {
  require is_episode(inner, grid, hazard, calendar) and is_episode(outer, grid, hazard, calendar)
  require calendar.parts.is_empty() or inner.overlaps(outer)
  claim outer.first <= inner.first and inner.last <= outer.last

  (before, after) = (calendar.part_at(outer.first) - 1, calendar.part_at(outer.last) + 1)
  prove not is_in_part(hazard, grid, before, calendar)
    and not is_in_part(hazard, grid, after, calendar)
}

// The warnings are in the order of `hazards`. With a zone, they're first in order of their starts.
pub fn find_all(grid: DistrictGrid, hazards: [Hazard], calendar: Calendar) -> List<Warning> {
  claim every hazard in hazards { warns_of(result, grid, hazard) }
  claim every warning in result {
    hazards.has(warning.hazard) and is_called_for(warning, grid, calendar)
  }

  // No warning is given twice, unless the rulebook lists its hazard twice.
  claim every warning in result { result.count_of(warning) <= hazards.count_of(warning.hazard) }

  var found = List<Warning>()
  for done, hazard in hazards {
    invariant every warning: Warning {
      found.count_of(warning) <= hazards[..done].count_of(warning.hazard)
    }

    found.append(find(grid, hazard, calendar))
  }

  if calendar.zone is not none { found.sort_by(warning => warning.scope.hours.first) }
  found
}

pub fn find(grid: DistrictGrid, hazard: Hazard, calendar: Calendar) -> List<Warning> {
  claim warns_of(result, grid, hazard)
  claim every warning in result {
    warning.hazard == hazard and is_called_for(warning, grid, calendar)
  }

  claim every warning: Warning { result.count_of(warning) <= Int(warning.hazard == hazard) }

  episodes(grid, hazard, calendar).map(episode => warning_for(grid, hazard, episode))
}

fn episodes(grid: DistrictGrid, hazard: Hazard, calendar: Calendar) -> List<Span> {
  claim every episode in result { is_episode(episode, grid, hazard, calendar) }
  claim every hour in 0..grid.hours.size {
    if is_in_hour(hazard, grid, hour) {
      any episode in result { episode.has(hour) }
    }
  }

  claim every j in 0..result.size {
    every i in 0..j { result[i].last < result[j].first }
  }

  proof parts_are_in_order(calendar)
  var found = List<Span>()
  for hour, samples in grid.hours {
    invariant every episode in found {
      episode.last < hour and is_unbroken(episode, grid, hazard, calendar)
    }

    invariant every at in 0..hour {
      if is_in_hour(hazard, grid, at) {
        any episode in found { episode.has(at) }
      }
    }

    invariant every j in 0..found.size {
      every i in 0..j {
        calendar.part_at(found[i].last) + 1 < calendar.part_at(found[j].first)
      }
    }

    if not has_hazard(samples, hazard) { continue }
    if edit found.last() is some(episode)
        and calendar.part_at(hour) <= calendar.part_at(episode.last) + 1 {
      episode = Span { first: episode.first, last: u16(hour) }
    } else {
      found.push(Span { first: u16(hour), last: u16(hour) })
    }
  }

  found
}

fn warning_for(grid: DistrictGrid, hazard: Hazard, episode: Span) -> Warning {
  claim result.hazard == hazard and result.scope.hours == episode and fits_its_hours(result, grid)

  hours = grid.during(episode)
  Warning {
    scope: Scope { area: smallest_area(hours, hazard), hours: episode },
    hazard,
    is_patchy: hours.all(
      samples => 2 * samples.count(sample => hazard.when.holds(sample.weather)) < samples.size
    ),
    is_intermittent: hours.any(samples => not has_hazard(samples, hazard)),
  }
}

fn has_hazard(samples: [Sample], hazard: Hazard) -> Bool {
  claim result == (cells_with(hazard, samples) > 0)

  samples.any(sample => hazard.when.holds(sample.weather))
}

// Of two areas with the same cells, the plainer name wins, so a district of one row has an "east"
// and no "south-east".
fn smallest_area(hours: [List<Sample>], hazard: Hazard) -> Area {
  claim is_smallest(result, hours, hazard)

  candidates = Area.all.filter(area => not area.is_remainder and has_all_of(area, hours, hazard))
  candidates.min_by(area => hours[0].count(sample => area.has(sample.quadrant)))
    else panic("the whole district has all of any hazard")
}

fn has_all_of(area: Area, hours: [List<Sample>], hazard: Hazard) -> Bool {
  claim result == is_within(area, hours, hazard)

  hours.all(samples => {
    samples.all(sample => area.has(sample.quadrant) or not hazard.when.holds(sample.weather))
  })
}
