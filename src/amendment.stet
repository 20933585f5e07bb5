// Deciding whether a district's issued forecast needs amending. That depends on the issued grid and
// the present one alone, so it can't matter how many edits led from one to the other.
import json { Json }
import ./calendar { Calendar }
import ./district_grid { DistrictGrid, Sample }
import ./figures { Figure }
import ./prose_spec
import ./rulebook { Hazard, Rulebook, Threshold, reaches }
import ./warnings { Warning, is_called_for, is_warranted, warns_of }
import ./weather { Weather }
import ./wording { WordedPart, Wording }

pub type Reason =
  | threshold_crossed(Threshold)
  | hazard_not_warned(Hazard)
  | hazard_gone(Hazard)
  | warning_changed(Hazard)
  | figure_changed(NamedPart)

pub data NamedPart { part: Text }

pub Reason is Json { tag = :member("kind") }

// Rules 3 and 4 of NOTES.md. `in_force` is what was issued on the grid `issued`.
pub spec fn is_due(
  issued: DistrictGrid,
  in_force: Wording,
  now: DistrictGrid,
  calendar: Calendar,
  book: Rulebook,
) -> Bool {
  (any threshold in book.thresholds { is_crossed(threshold, issued, now) })
    or (any hazard in book.hazards { not warns_of(in_force.warnings, now, hazard) })
    or (any warning in in_force.warnings { not still_stands(warning, now, calendar, book) })
    or (any part in in_force.parts { is_figure_out(part, now, book) })
}

spec fn is_figure_out(part: WordedPart, now: DistrictGrid, book: Rulebook) -> Bool {
  part.figure is some(issued) and any fresh: Figure {
    fresh.extreme == issued.extreme
      and fresh.is_true_of(now, part.hours)
      and fresh.distance_from(issued) >= book.figure_moves_by
  }
}

// The district would be given this warning again.
spec fn still_stands(
  warning: Warning,
  now: DistrictGrid,
  calendar: Calendar,
  book: Rulebook,
) -> Bool {
  book.hazards.has(warning.hazard) and any fresh: Warning {
    is_called_for(fresh, now, calendar) and fresh.is_same_as(warning)
  }
}

spec fn is_crossed(threshold: Threshold, issued: DistrictGrid, now: DistrictGrid) -> Bool {
  any hour, samples in now.hours {
    changed_cells(threshold, issued.hours[hour], samples) >= 1
      and 100 * changed_cells(threshold, issued.hours[hour], samples)
        >= threshold.coverage * samples.size
  }
}

spec fn changed_cells(threshold: Threshold, issued: [Sample], now: [Sample]) -> Int {
  range_list(0, now.size).count(i => has_changed(threshold, issued[i].weather, now[i].weather))
}

// Issuing a draft always settles it, so a district is never amended again without an edit.
pub proof fn fresh_wording_is_not_due(
  worded: Wording,
  grid: DistrictGrid,
  calendar: Calendar,
  book: Rulebook,
) {
  require worded.is_true_of(grid, calendar, book)
  claim not is_due(grid, worded, grid, calendar, book)
}

// Rule 4 of NOTES.md, for warnings. `worded` is what the district would be given now.
pub proof fn warnings_in_force_are_fresh(
  issued: DistrictGrid,
  in_force: Wording,
  worded: Wording,
  now: DistrictGrid,
  calendar: Calendar,
  book: Rulebook,
) {
  require issued.has_shape_of(now) and not is_due(issued, in_force, now, calendar, book)
  require worded.is_true_of(now, calendar, book)
  claim every warning in in_force.warnings {
    any fresh in worded.warnings { tell_the_same(fresh, warning, calendar) }
  }

  claim every fresh in worded.warnings {
    any warning in in_force.warnings { tell_the_same(fresh, warning, calendar) }
  }

  prove every warning in in_force.warnings {
    any fresh in worded.warnings { fresh.is_same_as(warning) }
  } by {
    prove every fresh: Warning {
      if is_called_for(fresh, now, calendar) and fresh.is_same_as(warning) {
        worded.warnings.has(fresh)
      }
    } by {
      warnings.is_among(worded.warnings, fresh, now, calendar)
    }
  }

  prove every fresh in worded.warnings {
    any warning in in_force.warnings { fresh.is_same_as(warning) }
  } by {
    prove is_warranted(fresh, now) and warns_of(in_force.warnings, now, fresh.hazard)
    warnings.only_one_is_called_for(fresh, now, calendar)
  }
}

// This goes by the words, so that it doesn't share a slip with `Warning.is_same_as`.
spec fn tell_the_same(one: Warning, other: Warning, calendar: Calendar) -> Bool {
  one.hazard == other.hazard
    and one.scope == other.scope
    and prose_spec.warning_in_words(one, calendar) == prose_spec.warning_in_words(other, calendar)
}

// Rule 4 of NOTES.md, for figures. Part by part, those in force are close to those that would be
// given now.
pub proof fn figures_in_force_are_close(
  issued: DistrictGrid,
  in_force: Wording,
  issued_book: Rulebook,
  worded: Wording,
  now: DistrictGrid,
  calendar: Calendar,
  book: Rulebook,
) {
  require issued.has_shape_of(now) and not is_due(issued, in_force, now, calendar, book)
  require in_force.is_true_of(issued, calendar, issued_book)
    and worded.is_true_of(now, calendar, book)
  claim every i, part in worded.parts {
    if part.figure is some(fresh) {
      in_force.parts[i].figure is some(shown)
        and -book.figure_moves_by < fresh.least - shown.least < book.figure_moves_by
        and -book.figure_moves_by < fresh.greatest - shown.greatest < book.figure_moves_by
    }
  }
}

pub fn reasons(
  issued: DistrictGrid,
  in_force: Wording,
  now: DistrictGrid,
  calendar: Calendar,
  book: Rulebook,
) -> List<Reason> {
  require issued.has_shape_of(now)
  claim result.is_empty() == not is_due(issued, in_force, now, calendar, book)

  // However lax the thresholds are, a hazard is never left with neither a warning nor a draft.
  claim every hazard in book.hazards {
    warns_of(in_force.warnings, now, hazard) or not result.is_empty()
  }

  warned = in_force.warnings
  unwarned = book.hazards.filter(hazard => not is_covered(hazard, warned, now))
  gone = warned.filter(warning => not is_still_needed(warning, now))
  changed = warned.filter(warning => {
    not unwarned.has(warning.hazard)
      and not gone.any(other => other.hazard == warning.hazard)
      and not would_be_given(warning, now, calendar, book)
  })

  crossed = book.thresholds.filter(threshold => has_crossed(threshold, issued, now))
  moved = in_force.parts.filter(part => has_figure_moved(part, now, book))
  unwarned.map(hazard => Reason.hazard_not_warned(hazard))
    + gone.map(warning => Reason.hazard_gone(warning.hazard))
    + changed.map(warning => Reason.warning_changed(warning.hazard))
    + crossed.map(threshold => Reason.threshold_crossed(threshold))
    + moved.map(part => Reason.figure_changed(NamedPart { part: part.name }))
}

fn has_figure_moved(part: WordedPart, now: DistrictGrid, book: Rulebook) -> Bool {
  claim result == is_figure_out(part, now, book)

  issued = part.figure else return false
  figures.find(now, part.hours, issued.extreme).distance_from(issued) >= book.figure_moves_by
}

fn has_crossed(threshold: Threshold, issued: DistrictGrid, now: DistrictGrid) -> Bool {
  require issued.has_shape_of(now)
  claim result == is_crossed(threshold, issued, now)

  for hour, samples in now.hours {
    count = count_changed(threshold, issued.hours[hour], samples)
    if reaches(count, samples.size, threshold.coverage) { return true }
  }

  false
}

fn count_changed(threshold: Threshold, issued: [Sample], now: [Sample]) -> Size {
  claim result == changed_cells(threshold, issued, now)

  var count = 0
  for i, sample in now {
    if has_changed(threshold, issued[i].weather, sample.weather) { count += 1 }
  }

  count
}

fn has_changed(threshold: Threshold, issued: Weather, now: Weather) -> Bool {
  spec low = min(issued.value(threshold.element), now.value(threshold.element))
  spec high = max(issued.value(threshold.element), now.value(threshold.element))
  claim result
    == (high - low >= threshold.moves_by or any level in threshold.crosses { low < level <= high })

  (from, to) = (issued.value(threshold.element), now.value(threshold.element))
  (to - from).abs() >= threshold.moves_by
    or threshold.crosses.any(level => (from >= level) != (to >= level))
}

fn is_covered(hazard: Hazard, warned: [Warning], now: DistrictGrid) -> Bool {
  claim result == warns_of(warned, now, hazard)

  of_hazard = warned.filter(warning => warning.hazard == hazard)
  for hour, samples in now.hours {
    for sample in samples {
      if hazard.when.holds(sample.weather)
          and not of_hazard.any(warning => warning.covers(hour, sample.quadrant)) {
        return false
      }
    }
  }

  true
}

fn is_still_needed(warning: Warning, now: DistrictGrid) -> Bool {
  claim result == is_warranted(warning, now)

  for hour, samples in now.hours {
    for sample in samples {
      if warning.covers(hour, sample.quadrant) and warning.hazard.when.holds(sample.weather) {
        return true
      }
    }
  }

  false
}

fn would_be_given(warning: Warning, now: DistrictGrid, calendar: Calendar, book: Rulebook) -> Bool {
  claim result == still_stands(warning, now, calendar, book)

  if not book.hazards.has(warning.hazard) { return false }
  given = warnings.find(now, warning.hazard, calendar)
  prove every fresh: Warning {
    if is_called_for(fresh, now, calendar) and fresh.hazard == warning.hazard { given.has(fresh) }
  } by {
    warnings.is_among(given, fresh, now, calendar)
  }

  given.any(fresh => fresh.is_same_as(warning))
}
