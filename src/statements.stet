// Choosing the phrase for one area and span of hours.
import ./area { Scope }
import ./district_grid { DistrictGrid }
import ./rulebook { Condition, Phrase, reaches }

pub data Statement { scope: Scope, phrase: Phrase }

spec fn cell_hours(grid: DistrictGrid, scope: Scope) -> Int {
  grid.hours[scope.hours.first..scope.hours.last + 1].sum(
    samples => samples.count(sample => scope.area.has(sample.quadrant))
  )
}

spec fn cell_hours_with(grid: DistrictGrid, scope: Scope, condition: Condition) -> Int {
  grid.hours[scope.hours.first..scope.hours.last + 1].sum(samples => {
    samples.count(sample => scope.area.has(sample.quadrant) and condition.holds(sample.weather))
  })
}

// The phrase's condition holds somewhere in the scope, and in as much of it as the phrase asks for.
pub spec fn meets_thresholds(grid: DistrictGrid, scope: Scope, phrase: Phrase) -> Bool {
  scope.hours.last < grid.hours.size
    and cell_hours_with(grid, scope, phrase.when) >= 1
    and 100 * cell_hours_with(grid, scope, phrase.when) >= phrase.coverage * cell_hours(grid, scope)
}

// Returns the first phrase that's true of the scope, or none if the table has a gap there.
pub fn statement_for(grid: DistrictGrid, phrases: [Phrase], scope: Scope) -> Statement? {
  require scope.hours.last < grid.hours.size
  claim match result {
    some(said) => said.scope == scope
      and phrases.has(said.phrase)
      and meets_thresholds(grid, scope, said.phrase)
    none => every phrase in phrases { not meets_thresholds(grid, scope, phrase) }
  }

  total = count_all(grid, scope)
  phrase = try phrases.first_where(phrase => {
    reaches(count_matches(grid, scope, phrase.when), total, phrase.coverage)
  })

  Statement { scope, phrase }
}

fn count_all(grid: DistrictGrid, scope: Scope) -> Size {
  claim result == cell_hours(grid, scope)

  grid.during(scope.hours).sum(samples => samples.count(sample => scope.area.has(sample.quadrant)))
}

fn count_matches(grid: DistrictGrid, scope: Scope, condition: Condition) -> Size {
  claim result == cell_hours_with(grid, scope, condition)

  grid.during(scope.hours).sum(samples => {
    samples.count(sample => scope.area.has(sample.quadrant) and condition.holds(sample.weather))
  })
}
