// Choosing the phrase for one area and span of hours.
import ./area { Scope }
import ./district_grid { DistrictGrid }
import ./rulebook { Condition, Phrase, reaches }
import ./weather { Element }

pub data Statement { scope: Scope, phrase: Phrase }

spec fn cell_hours(grid: DistrictGrid, scope: Scope) -> Int {
  grid.hours[scope.hours.first..scope.hours.last + 1].sum(
    samples => samples.count(sample => scope.area.has(sample.quadrant))
  )
}

spec fn cell_hours_with(grid: DistrictGrid, scope: Scope, condition: Condition) -> Int {
  grid.hours[scope.hours.first..scope.hours.last + 1].sum(samples => {
    samples.count(sample => scope.area.has(sample.quadrant) and condition.holds(sample.weather))
  })
}

// The phrase's condition holds somewhere in the scope, and in as much of it as the phrase asks for.
pub spec fn meets_thresholds(grid: DistrictGrid, scope: Scope, phrase: Phrase) -> Bool {
  scope.hours.last < grid.hours.size
    and cell_hours_with(grid, scope, phrase.when) >= 1
    and 100 * cell_hours_with(grid, scope, phrase.when) >= phrase.coverage * cell_hours(grid, scope)
}

// The phrase meets its thresholds, and no earlier one in the table for its element does.
pub spec fn is_first_true(said: Statement, grid: DistrictGrid, phrases: [Phrase]) -> Bool {
  meets_thresholds(grid, said.scope, said.phrase) and any at, phrase in phrases {
    phrase == said.phrase and is_gap(grid, said.scope, phrases[..at], phrase.when.element)
  }
}

// None of the element's phrases is true of the scope.
pub spec fn is_gap(grid: DistrictGrid, scope: Scope, phrases: [Phrase], element: Element) -> Bool {
  every phrase in phrases {
    if phrase.when.element == element { not meets_thresholds(grid, scope, phrase) }
  }
}

// Returns the element's first phrase that's true of the scope, or none if the table has a gap
// there.
pub fn statement_for(
  grid: DistrictGrid,
  phrases: [Phrase],
  element: Element,
  scope: Scope,
) -> Statement? {
  require scope.hours.last < grid.hours.size
  claim match result {
    some(said) => said.scope == scope
      and said.phrase.when.element == element
      and is_first_true(said, grid, phrases)
    none => is_gap(grid, scope, phrases, element)
  }

  total = count_all(grid, scope)
  phrase = try phrases.first_where(phrase => {
    phrase.when.element == element
      and reaches(count_matches(grid, scope, phrase.when), total, phrase.coverage)
  })

  Statement { scope, phrase }
}

fn count_all(grid: DistrictGrid, scope: Scope) -> Size {
  claim result == cell_hours(grid, scope)

  grid.during(scope.hours).sum(samples => samples.count(sample => scope.area.has(sample.quadrant)))
}

fn count_matches(grid: DistrictGrid, scope: Scope, condition: Condition) -> Size {
  claim result == cell_hours_with(grid, scope, condition)

  grid.during(scope.hours).sum(samples => {
    samples.count(sample => scope.area.has(sample.quadrant) and condition.holds(sample.weather))
  })
}
