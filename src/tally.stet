// Counting how much of each area meets each of one element's phrases, in any span of hours.
// cheapest.stet and division.stet look at the grid only through these counts.
import ./area { Area, Quadrant, Scope, divides }
import ./district_grid { DistrictGrid }
import ./grid { Span }
import ./rulebook { Condition, Phrase, reaches }

// Weather that isn't quiet. `phrase` is the position of its phrase, and `when` is that one's
// condition, which "rain" and "showers" share.
pub data Spell { scope: Scope, phrase: Int, when: Condition }

// Each area has a tally, and they're all of the same period.
pub type Tallies { by_area: List<Tally>, pub readonly period: Int }
  claim @by_area.size == Area.all.size
  claim every i, tally in @by_area { Int(tally.area) == i and tally.period() == @period }

pub fn Tallies.new(grid: DistrictGrid, phrases: [Phrase]) -> Tallies {
  from phrases
  claim result.period == grid.hours.size

  counts = count_by_quadrant(grid, phrases)
  Tallies { by_area: Area.all.map(area => Tally(area, counts, phrases)), period: counts.size }
}

pub fn Tallies.of(self, area: Area) -> read Tally {
  claim result.area == area and result.period() == @period

  @by_area[Int(area)]
}

pub fn Tallies.spells_in(self, scopes: [Scope]) -> List<Spell> {
  scopes.filter_map(scope => @of(scope.area).spell_in(scope.hours))
}

// A number of cell-hours, and how many of them meet each phrase's condition.
data Counts { total: Size, matches: List<Size> }

fn Counts.zero(phrases: [Phrase]) -> Counts {
  Counts { total: 0, matches: List.filled(phrases.size, 0) }
}

// The result is indexed by hour and then by quadrant.
fn count_by_quadrant(grid: DistrictGrid, phrases: [Phrase]) -> List<List<Counts>> {
  grid.hours.map(samples => {
    var quadrants = List.filled(Quadrant.all.size, Counts.zero(phrases))
    for sample in samples {
      edit counts = quadrants[Int(sample.quadrant)]
      counts.total += 1
      for i, phrase in phrases { counts.matches[i] += Int(phrase.when.holds(sample.weather)) }
    }

    quadrants
  })
}

// One area's running counts: `before[hour]` covers the hours before that one.
pub type Tally { pub readonly area: Area, pub readonly phrases: [Phrase], before: List<Counts> }

fn Tally.new(area: Area, counts: [List<Counts>], phrases: [Phrase]) -> Tally {
  from phrases
  claim result.area == area and result.period() == counts.size

  var running = Counts.zero(phrases)
  var before: List<Counts> = [running]
  for quadrants in counts {
    for i, quadrant in Quadrant.all {
      if not area.has(quadrant) { continue }
      running.total += quadrants[i].total
      for phrase, count in quadrants[i].matches { running.matches[phrase] += count }
    }

    before.push(running)
  }

  Tally { area, phrases, before }
}

pub fn Tally.period(self) -> Int { @before.size - 1 }

pub fn Tally.all_hours(self) -> Span { Span.whole(@period()) }

pub fn Tally.is_empty(self) -> Bool { @total(@all_hours()) == 0 }

pub fn Tally.total(self, hours: Span) -> Size {
  @before[Int(hours.last) + 1].total - @before[hours.first].total
}

pub fn Tally.matches(self, phrase: Int, hours: Span) -> Size {
  @before[Int(hours.last) + 1].matches[phrase] - @before[hours.first].matches[phrase]
}

// The variance is of whether each phrase's condition holds, and not of the raw values, so one
// extreme cell or a difference that the table has no words for doesn't decide a division. It's
// summed over the cell-hours, so that a division's scopes can be added up.
pub fn Tally.variance(self, hours: Span) -> F64 {
  total = @total(hours)
  var pairs_that_differ = 0
  for phrase in 0..@phrases.size {
    count = @matches(phrase, hours)
    pairs_that_differ += count * (total - count)
  }

  F64(pairs_that_differ) / F64(total)
}

// Returns the position of the first phrase that's true of this area in those hours.
pub fn Tally.find_phrase(self, hours: Span) -> Int? {
  for i, phrase in @phrases {
    if reaches(@matches(i, hours), @total(hours), phrase.coverage) { return i }
  }

  none
}

pub fn Tally.spell_in(self, hours: Span) -> Spell? {
  phrase = try @find_phrase(hours)
  if @phrases[phrase].is_quiet { return none }
  Spell { scope: Scope { area: @area, hours }, phrase, when: @phrases[phrase].when }
}

pub fn Tally.scopes_of(self, spans: [Span]) -> List<Scope> {
  proved require fills(spans, @period())
  claim divides(result, @area, @period())

  spans.map(hours => Scope { area: @area, hours })
}

// The spans have each hour of the period once, and no other.
spec fn fills(spans: [Span], period: Int) -> Bool {
  (every span in spans { span.last < period })
    and every hour in 0..period { spans.count(span => span.has(hour)) == 1 }
}
