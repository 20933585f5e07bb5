// Finding the cheapest division of a district.
//
// A district is left whole or cut in two, and each area's hours are cut into at most three spans.
// A division costs the variance that's left within its scopes, plus a price for each scope.
import ./area { Area, Scope, divides }
import ./grid { Span }
import ./prose
import ./statements { Statement }
import ./tally { Tallies, Tally }

// Each extra clause has to explain this share of the whole district's variance.
const clause_price = 0.05

// A period with more hours than this is only cut at every second or third hour, and so on.
const max_steps = 24

// The ways to cut a district in two. An earlier pair wins a tie.
pub const area_pairs: List<(Area, Area)> = [
  (:north, :south),
  (:west, :east),
  (:north_west, :all_but_north_west),
  (:north_east, :all_but_north_east),
  (:south_west, :all_but_south_west),
  (:south_east, :all_but_south_east),
]

pub data Division { scopes: List<Scope>, cost: F64 }

// Returns the district left whole, and then each cut that's cheaper than that and singles out no
// corner wrongly. Every area has its cheapest timeline.
pub fn candidates(tallies: Tallies) -> List<Division> {
  claim every each in result { divides(each.scopes, :whole, tallies.period) }

  price = price_in(tallies.of(:whole))
  var found: List<Division> = [best_timeline(tallies.of(:whole), price)]
  for (one, other) in area_pairs {
    if tallies.of(one).is_empty() or tallies.of(other).is_empty() { continue }
    first = best_timeline(tallies.of(one), price)
    if is_like_a_neighbor(tallies, one, first.scopes) { continue }

    second = best_timeline(tallies.of(other), price)
    cost = first.cost + second.cost
    if cost < found[0].cost {
      found.push(Division { scopes: first.scopes + second.scopes, cost })
    }
  }

  found
}

// Returns the cheapest of the candidates, but for any cut whose two sides would read the same.
pub fn choose(tallies: Tallies, candidates: [Division]) -> Division {
  claim any each in candidates { result.scopes == each.scopes }

  var best = 0
  for i, cut in candidates {
    if cut.cost < candidates[best].cost and not has_alike_sides(tallies, cut) { best = i }
  }

  candidates[best]
}

// Returns how the area's hours would be cut if it were a district by itself.
pub fn own_scopes(tally: Tally) -> List<Scope> {
  claim divides(result, tally.area, tally.period())

  best_timeline(tally, price_in(tally)).scopes
}

fn price_in(district: Tally) -> F64 { clause_price * district.variance(district.all_hours()) }

// A corner that's like its neighbor just belongs to a half. To name it would tell the public that
// the neighbor is different.
fn is_like_a_neighbor(tallies: Tallies, area: Area, scopes: [Scope]) -> Bool {
  neighbors_of(area).any(neighbor => {
    scopes.all(it => gist_of(tallies.of(neighbor), it.hours) == gist_of(tallies.of(area), it.hours))
  })
}

fn neighbors_of(corner: Area) -> List<Area> {
  match corner {
    :north_west | :south_east => [:north_east, :south_west]
    :north_east | :south_west => [:north_west, :south_east]
    else => []
  }
}

fn has_alike_sides(tallies: Tallies, cut: Division) -> Bool {
  [one, other] = cut.scopes.chunks_by(scope => scope.area) else panic("a cut has two sides")
  words_for(tallies.of(one[0].area), one) == words_for(tallies.of(other[0].area), other)
}

fn words_for(tally: Tally, scopes: [Scope]) -> Text {
  said = scopes.filter_map(scope => {
    Statement { scope, phrase: tally.phrases[try tally.find_phrase(scope.hours)] }
  })

  prose.words_for_area(said, tally.period())
}

fn best_timeline(tally: Tally, price: F64) -> Division {
  claim divides(result.scopes, tally.area, tally.period())

  (all, end) = (tally.all_hours(), tally.period())
  step = end.ceil_div(max_steps)
  closing_costs =
    List.filled_by(end, first => tally.variance(Span { ..all, first: u16(first) }) + price)
  var best = Division { scopes: tally.scopes_of([all]), cost: closing_costs[0] }
  for first in step..end by step {
    (opening, rest) = all.split_at(first)
    opening_cost = tally.variance(opening) + price
    cost_of_two = opening_cost + closing_costs[first]
    if cost_of_two < best.cost and changes_between(tally, opening, rest) {
      best = Division { scopes: tally.scopes_of([opening, rest]), cost: cost_of_two }
    }

    for second in first + step..end by step {
      (middle, closing) = rest.split_at(second)
      middle_cost = tally.variance(middle) + price
      cost = opening_cost + middle_cost + closing_costs[second]
      if cost < best.cost
          and changes_between(tally, opening, middle)
          and changes_between(tally, middle, closing) {
        best = Division { scopes: tally.scopes_of([opening, middle, closing]), cost }
      }
    }
  }

  best
}

// What a span of hours would tell a reader.
type Gist = nothing_much | phrase(Int)

fn gist_of(tally: Tally, hours: Span) -> Gist {
  tally.spell_in(hours).map(it => Gist.phrase(it.phrase)) else :nothing_much
}

// A cut in time is only useful if the gist changes there.
fn changes_between(tally: Tally, earlier: Span, later: Span) -> Bool {
  gist_of(tally, earlier) != gist_of(tally, later)
}
