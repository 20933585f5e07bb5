// Finding the division of a district, in space and time, that's most worth describing.
//
// A district is left whole or cut in two, and each area's hours are cut into at most three spans.
// A division costs the variance that's left within its scopes, plus a price for each scope, and the
// cheapest wins. The variance is of whether each phrase's condition holds, and not of the raw
// values, so one extreme cell or a difference that the table has no words for doesn't decide it.
//
// This only proposes scopes. Their phrases are chosen in statements.stet, from the grid itself, so
// a mistake here could make wording dull but not false.
import ./area { Area, Quadrant, Scope }
import ./district_grid { DistrictGrid }
import ./grid { Span }
import ./prose
import ./rulebook { Phrase, reaches }
import ./statements { Statement }

// Each extra clause has to explain this share of the whole district's variance.
const clause_price = 0.05

// A period with more hours than this is only cut at every second or third hour, and so on.
const max_steps = 24

// An earlier pair wins a tie.
const area_pairs: List<(Area, Area)> = [
  (:north, :south),
  (:west, :east),
  (:north_west, :all_but_north_west),
  (:north_east, :all_but_north_east),
  (:south_west, :all_but_south_west),
  (:south_east, :all_but_south_east),
]

fn neighbors_of(corner: Area) -> List<Area> {
  match corner {
    :north_west | :south_east => [:north_east, :south_west]
    :north_east | :south_west => [:north_west, :south_east]
    else => []
  }
}

// The scopes cover each of the area's quadrants once in each hour of the period, and nothing else.
pub spec fn divides(scopes: [Scope], area: Area, period: Int) -> Bool {
  (every scope in scopes { scope.hours.last < period }) and every hour in 0..period {
    every quadrant: Quadrant {
      scopes.count(scope => scope.covers(hour, quadrant)) == Int(area.has(quadrant))
    }
  }
}

// The scopes are in order by area and then by time.
pub fn best_scopes(grid: DistrictGrid, phrases: [Phrase]) -> List<Scope> {
  claim divides(result, :whole, grid.hours.size)

  counts = count_by_quadrant(grid, phrases)
  whole = Tally.of(:whole, counts, phrases)
  price = clause_price * whole.variance(0, whole.hours())

  var best = whole.best_timeline(price)
  for (one, other) in area_pairs {
    tallies = [Tally.of(one, counts, phrases), Tally.of(other, counts, phrases)]
    if tallies.any(tally => tally.is_empty()) { continue }
    (first, second) = (tallies[0].best_timeline(price), tallies[1].best_timeline(price))
    cost = first.cost + second.cost
    if cost >= best.cost { continue }

    // A cut is only useful if its two sides would read differently.
    if tallies[0].words_for(first.scopes) == tallies[1].words_for(second.scopes) { continue }

    // A corner that's like its neighbor is just part of a half. To name it would tell the public
    // that the neighbor is different.
    is_part_of_half = neighbors_of(one).any(neighbor => {
      Tally.of(neighbor, counts, phrases).gists_of(first.scopes)
        == tallies[0].gists_of(first.scopes)
    })

    if is_part_of_half { continue }

    best = Division { scopes: first.scopes + second.scopes, cost }
  }

  best.scopes
}

data Division { scopes: List<Scope>, cost: F64 }

// What a span of hours would tell a reader. A cut in time is only useful if that changes there.
type Gist = nothing_much | phrase(Int)

// A number of cell-hours, and how many of them meet each phrase's condition.
data Counts { total: Size, matches: List<Size> }

fn Counts.zero(phrases: [Phrase]) -> Counts {
  Counts { total: 0, matches: List.filled(phrases.size, 0) }
}

// The result is indexed by hour and then by quadrant.
fn count_by_quadrant(grid: DistrictGrid, phrases: [Phrase]) -> List<List<Counts>> {
  grid.hours.map(samples => {
    var quadrants = List.filled(Quadrant.all.size, Counts.zero(phrases))
    for sample in samples {
      edit counts = quadrants[Int(sample.quadrant)]
      counts.total += 1
      for i, phrase in phrases { counts.matches[i] += Int(phrase.when.holds(sample.weather)) }
    }

    quadrants
  })
}

// One area's running counts: `before[hour]` covers the hours before that one. A method with
// `from` and `to` takes the hours `from..to`.
type Tally { area: Area, phrases: [Phrase], before: List<Counts> }

fn Tally.of(area: Area, counts: [List<Counts>], phrases: [Phrase]) -> Tally {
  claim result.area == area and result.hours() == counts.size

  var running = Counts.zero(phrases)
  var before: List<Counts> = [running]
  for quadrants in counts {
    for i, quadrant in Quadrant.all {
      if not area.has(quadrant) { continue }
      running.total += quadrants[i].total
      for phrase, count in quadrants[i].matches { running.matches[phrase] += count }
    }

    before.push(running)
  }

  Tally { area, phrases, before }
}

fn Tally.hours(self) -> Int { @before.size - 1 }

fn Tally.is_empty(self) -> Bool { @total(0, @hours()) == 0 }

fn Tally.total(self, from: Int, to: Int) -> Size { @before[to].total - @before[from].total }

fn Tally.matches(self, phrase: Int, from: Int, to: Int) -> Size {
  @before[to].matches[phrase] - @before[from].matches[phrase]
}

// This is summed over the cell-hours, so that the parts of a division can be added up.
fn Tally.variance(self, from: Int, to: Int) -> F64 {
  total = @total(from, to)
  var pairs_that_differ = 0
  for phrase in 0..@phrases.size {
    count = @matches(phrase, from, to)
    pairs_that_differ += count * (total - count)
  }

  F64(pairs_that_differ) / F64(total)
}

// Returns the position of the first phrase that's true of this area in those hours.
fn Tally.find_phrase(self, hours: Span) -> Int? {
  (from, to) = (Int(hours.first), Int(hours.last) + 1)
  for i, phrase in @phrases {
    if reaches(@matches(i, from, to), @total(from, to), phrase.coverage) { return i }
  }

  none
}

// Only the scopes' hours count, so they may be another area's.
fn Tally.gists_of(self, scopes: [Scope]) -> List<Gist> {
  scopes.map(scope => match @find_phrase(scope.hours) {
    some(i) if not @phrases[i].is_quiet => Gist.phrase(i)
    else => Gist.nothing_much
  })
}

fn Tally.words_for(self, scopes: [Scope]) -> Text {
  said =
    scopes.filter_map(scope => Statement { scope, phrase: @phrases[try @find_phrase(scope.hours)] })
  prose.words_for_area(said, @hours())
}

fn Tally.best_timeline(self, price: F64) -> Division {
  claim divides(result.scopes, @area, @hours())

  end = @hours()
  step = end.ceil_div(max_steps)
  var best = @cut_at([0, end], @variance(0, end) + price)
  for first in step..end by step {
    @consider([0, first, end], price, edit best)
    for second in first + step..end by step { @consider([0, first, second, end], price, edit best) }
  }

  best
}

// `edges` has the hour at which each span begins, and then the end of the period.
fn Tally.consider(self, edges: [Int], price: F64, edit best: Division) {
  proved require edges.size >= 2 and edges[0] == 0 and edges[edges.size - 1] == @hours()
  claim if divides(old best.scopes, @area, @hours()) { divides(best.scopes, @area, @hours()) }

  var cost = 0.0
  for i in 1..edges.size { cost += @variance(edges[i - 1], edges[i]) + price }
  if cost >= best.cost { return }

  candidate = @cut_at(edges, cost)
  gists = @gists_of(candidate.scopes)
  for i in 1..gists.size {
    if gists[i - 1] == gists[i] { return }
  }

  best = candidate
}

fn Tally.cut_at(self, edges: [Int], cost: F64) -> Division {
  proved require edges.size >= 2 and edges[0] == 0
  claim divides(result.scopes, @area, edges[edges.size - 1])

  var division = Division { scopes: [], cost }
  for i in 1..edges.size {
    hours = Span { first: u16(edges[i - 1]), last: u16(edges[i] - 1) }
    division.scopes.push(Scope { area: @area, hours })
  }

  division
}
