// Finding the division of a district, in space and time, that's most worth describing.
//
// A district is left whole or cut in two, and each area's hours are cut into at most three spans.
// A division costs the variance that's left within its scopes, plus a price for each scope, and the
// cheapest wins. The variance is of whether each phrase's condition holds, and not of the raw
// values, so one extreme cell or a difference that the table has no words for doesn't decide it.
// But if the cheapest leaves out weather that has to be told, the district is cut around that, and
// a spell that ends the period may get a fourth span.
//
// This only proposes scopes. Their phrases are chosen in statements.stet, from the grid itself, so
// a mistake here could make wording dull but not false.
import ./area { Area, Quadrant, Scope }
import ./district_grid { DistrictGrid }
import ./grid { Span }
import ./prose
import ./rulebook { Condition, Phrase, reaches }
import ./statements { Statement }

// Each extra clause has to explain this share of the whole district's variance.
const clause_price = 0.05

// A period with more hours than this is only cut at every second or third hour, and so on.
const max_steps = 24

// A half that has an element's first phrase for this many hours running is never all called quiet.
const lasting_hours = 3

// The position in the table of an element's first phrase, which is usually its strongest.
const first_phrase = 0

const halves: List<Area> = [:north, :south, :west, :east]

// An earlier pair wins a tie.
const area_pairs: List<(Area, Area)> = [
  (:north, :south),
  (:west, :east),
  (:north_west, :all_but_north_west),
  (:north_east, :all_but_north_east),
  (:south_west, :all_but_south_west),
  (:south_east, :all_but_south_east),
]

fn neighbors_of(corner: Area) -> List<Area> {
  match corner {
    :north_west | :south_east => [:north_east, :south_west]
    :north_east | :south_west => [:north_west, :south_east]
    else => []
  }
}

// The scopes cover each of the area's quadrants once in each hour of the period, and nothing else.
pub spec fn divides(scopes: [Scope], area: Area, period: Int) -> Bool {
  (every scope in scopes { scope.hours.last < period }) and every hour in 0..period {
    every quadrant: Quadrant {
      scopes.count(scope => scope.covers(hour, quadrant)) == Int(area.has(quadrant))
    }
  }
}

// The scopes are in order by area and then by time.
pub fn best_scopes(grid: DistrictGrid, phrases: [Phrase]) -> List<Scope> {
  claim divides(result, :whole, grid.hours.size)

  tallies = Tallies.from(count_by_quadrant(grid, phrases), phrases)
  cheapest = tallies.cheapest_scopes()
  told = tallies.spells_in(cheapest)
  var missed = tallies.spells_in_turn(told)
  if told.is_empty() {
    missed.append(halves.filter_map(half => tallies.of(half).lasting_spell()))
  }

  if missed.is_empty() { return tallies.with_last_spells(cheapest) }
  fuller = tallies.scopes_around(missed)
  tallies.with_last_spells(if tallies.still_tell(fuller, told) { fuller } else { cheapest })
}

// Each area has a tally, and they're all of the same period.
type Tallies { by_area: List<Tally>, period: Int }
  claim @by_area.size == Area.all.size
  claim every i, tally in @by_area { Int(tally.area) == i and tally.period() == @period }

fn Tallies.from(counts: [List<Counts>], phrases: [Phrase]) -> Tallies {
  claim result.period == counts.size

  Tallies { by_area: Area.all.map(area => Tally.of(area, counts, phrases)), period: counts.size }
}

fn Tallies.of(self, area: Area) -> read Tally {
  claim result.area == area and result.period() == @period

  @by_area[Int(area)]
}

fn Tallies.cheapest_scopes(self) -> List<Scope> {
  claim divides(result, :whole, @period)

  price = @of(:whole).price()
  var best = @of(:whole).best_timeline(price), alike = List<Division>()
  for (one, other) in area_pairs {
    invariant every cut in alike { divides(cut.scopes, :whole, @period) }

    if @of(one).is_empty() or @of(other).is_empty() { continue }
    (first, second) = (@of(one).best_timeline(price), @of(other).best_timeline(price))
    cut = Division { scopes: first.scopes + second.scopes, cost: first.cost + second.cost }
    if cut.cost >= best.cost { continue }

    // A corner that's like its neighbor is just part of a half. To name it would tell the public
    // that the neighbor is different.
    is_part_of_half = neighbors_of(one).any(neighbor => {
      @of(neighbor).gists_of(first.scopes) == @of(one).gists_of(first.scopes)
    })

    if is_part_of_half { continue }

    if @of(one).words_for(first.scopes) == @of(other).words_for(second.scopes) {
      alike.push(cut)
    } else {
      best = cut
    }
  }

  // A cut whose two sides would read the same is only useful if their weather is lost without it.
  for cut in alike {
    told = @spells_in(best.scopes)
    if cut.cost < best.cost
        and @spells_in(cut.scopes).any(spell => not told.any(it => it.tells_of(spell))) {
      best = cut
    }
  }

  best.scopes
}

// Weather that isn't quiet. `phrase` is the position of its phrase, and `when` is that one's
// condition, which "rain" and "showers" share.
data Spell { scope: Scope, phrase: Int, when: Condition }

fn Spell.tells_of(self, other: Spell) -> Bool {
  @when == other.when and @scope.overlaps(other.scope)
}

fn Tallies.spells_in(self, scopes: [Scope]) -> List<Spell> {
  scopes.filter_map(scope => @of(scope.area).spell_in(scope.hours))
}

// A clause's price rises with the weather in the rest of the district, so weather that comes to two
// places in turn can price itself out of both. This finds it in the halves and quarters themselves.
fn Tallies.spells_in_turn(self, told: [Spell]) -> List<Spell> {
  untold = Area.all
    .filter(area => area is not :whole and not area.is_remainder and not @of(area).is_empty())
    .flat_map(area => @spells_in(@of(area).own_scopes()))
    .filter(spell => told.all(it => it.when != spell.when and @rank(spell) < @rank(it)))
  untold.filter(spell => untold.any(twin => {
    Scope { area, hours } = twin.scope
    hours != spell.scope.hours
      and not area.overlaps(spell.scope.area)
      and @of(area).matches(spell.phrase, hours) > 0
  }))
}

// There's only one cut in space, and the spell with the least rank has the first call on it. That
// goes by the table's order, but what prevails comes last, so a cold spell outranks mild weather.
fn Tallies.rank(self, spell: Spell) -> (Bool, Int) { (@prevails(spell), spell.phrase) }

// The spell's condition holds for most of the district and the period.
fn Tallies.prevails(self, spell: Spell) -> Bool {
  whole = @of(:whole)
  2 * whole.matches(spell.phrase, whole.all_hours()) > whole.total(whole.all_hours())
}

// The scopes give up none of the weather that was `told`, unless it prevails. Heavy rain tells of
// rain too, but mild weather doesn't tell of cold.
fn Tallies.still_tell(self, scopes: [Scope], told: [Spell]) -> Bool {
  kept = @spells_in(scopes)
  told.all(spell => @prevails(spell) or kept.any(it => it.when.implies(spell.when)))
}

// Gives a clause to the spell with the least rank, and to any on the other side of its cut.
fn Tallies.scopes_around(self, missed: [Spell]) -> List<Scope> {
  claim divides(result, :whole, @period)

  spells = missed.map(spell => @widened(spell)).sorted_by(spell => @rank(spell))
  area = spells[0].scope.area
  (one, other) = area_pairs.first_where(((one, other)) => area == one or area == other)
    else return @of(:whole).scopes_around(spells)
  @of(one).scopes_around(spells) + @of(other).scopes_around(spells)
}

// Returns the spell in the largest area that has it, so that no place is wrongly singled out.
fn Tallies.widened(self, spell: Spell) -> Spell {
  for tally in @by_area {
    if tally.area.has_all_of(spell.scope.area)
        and tally.spell_in(spell.scope.hours) is some(wider)
        and wider.phrase == spell.phrase {
      return wider
    }
  }

  panic("a spell's own area has it")
}

// "Easing later" mustn't be the last word on an area whose weather has come back by its last hour,
// so that gets a span of its own, whatever it costs.
fn Tallies.with_last_spells(self, scopes: [Scope]) -> List<Scope> {
  proved require divides(scopes, :whole, @period)
  claim divides(result, :whole, @period)

  var finer = List<Scope>()
  for done, scope in scopes {
    invariant every hour in 0..@period {
      every quadrant: Quadrant {
        finer.count(each => each.covers(hour, quadrant))
          == scopes[..done].count(each => each.covers(hour, quadrant))
      }
    }

    if @of(scope.area).find_last_spell(scope.hours) is some(start) {
      (lull, spell) = scope.hours.split_at(start)
      finer.push(Scope { ..scope, hours: lull })
      finer.push(Scope { ..scope, hours: spell })
    } else {
      finer.push(scope)
    }
  }

  finer
}

data Division { scopes: List<Scope>, cost: F64 }

// What a span of hours would tell a reader. A cut in time is only useful if that changes there.
type Gist = nothing_much | phrase(Int)

// A number of cell-hours, and how many of them meet each phrase's condition.
data Counts { total: Size, matches: List<Size> }

fn Counts.zero(phrases: [Phrase]) -> Counts {
  Counts { total: 0, matches: List.filled(phrases.size, 0) }
}

// The result is indexed by hour and then by quadrant.
fn count_by_quadrant(grid: DistrictGrid, phrases: [Phrase]) -> List<List<Counts>> {
  grid.hours.map(samples => {
    var quadrants = List.filled(Quadrant.all.size, Counts.zero(phrases))
    for sample in samples {
      edit counts = quadrants[Int(sample.quadrant)]
      counts.total += 1
      for i, phrase in phrases { counts.matches[i] += Int(phrase.when.holds(sample.weather)) }
    }

    quadrants
  })
}

// One area's running counts: `before[hour]` covers the hours before that one.
type Tally { area: Area, phrases: [Phrase], before: List<Counts> }

fn Tally.of(area: Area, counts: [List<Counts>], phrases: [Phrase]) -> Tally {
  claim result.area == area and result.period() == counts.size

  var running = Counts.zero(phrases)
  var before: List<Counts> = [running]
  for quadrants in counts {
    for i, quadrant in Quadrant.all {
      if not area.has(quadrant) { continue }
      running.total += quadrants[i].total
      for phrase, count in quadrants[i].matches { running.matches[phrase] += count }
    }

    before.push(running)
  }

  Tally { area, phrases, before }
}

fn Tally.period(self) -> Int { @before.size - 1 }

fn Tally.all_hours(self) -> Span { Span.whole(@period()) }

fn Tally.is_empty(self) -> Bool { @total(@all_hours()) == 0 }

fn Tally.total(self, hours: Span) -> Size {
  @before[Int(hours.last) + 1].total - @before[hours.first].total
}

fn Tally.matches(self, phrase: Int, hours: Span) -> Size {
  @before[Int(hours.last) + 1].matches[phrase] - @before[hours.first].matches[phrase]
}

// This is summed over the cell-hours, so that a division's scopes can be added up.
fn Tally.variance(self, hours: Span) -> F64 {
  total = @total(hours)
  var pairs_that_differ = 0
  for phrase in 0..@phrases.size {
    count = @matches(phrase, hours)
    pairs_that_differ += count * (total - count)
  }

  F64(pairs_that_differ) / F64(total)
}

// Returns the position of the first phrase that's true of this area in those hours.
fn Tally.find_phrase(self, hours: Span) -> Int? {
  for i, phrase in @phrases {
    if reaches(@matches(i, hours), @total(hours), phrase.coverage) { return i }
  }

  none
}

fn Tally.spell_in(self, hours: Span) -> Spell? {
  phrase = try @find_phrase(hours)
  if @phrases[phrase].is_quiet { return none }
  Spell { scope: Scope { area: @area, hours }, phrase, when: @phrases[phrase].when }
}

// Returns the longest run of hours that each get the first phrase, if that lasts long enough.
fn Tally.lasting_spell(self) -> Spell? {
  hours = List.filled_by(@period(), hour => u16(hour))
  runs = hours.split_where(hour => @find_phrase(Span.single(hour)) != first_phrase)
  longest = try runs.max_by(run => run.size)
  if longest.size < lasting_hours { return none }
  @spell_in(Span { first: longest[0], last: longest[longest.size - 1] })
}

// Only the scopes' hours count, so they may be another area's.
fn Tally.gists_of(self, scopes: [Scope]) -> List<Gist> {
  scopes.map(scope => @spell_in(scope.hours).map(it => Gist.phrase(it.phrase)) else :nothing_much)
}

fn Tally.words_for(self, scopes: [Scope]) -> Text {
  said =
    scopes.filter_map(scope => Statement { scope, phrase: @phrases[try @find_phrase(scope.hours)] })
  prose.words_for_area(said, @period())
}

fn Tally.price(self) -> F64 { clause_price * @variance(@all_hours()) }

// How the area's hours would be cut if it were a district by itself.
fn Tally.own_scopes(self) -> List<Scope> { @best_timeline(@price()).scopes }

// Cuts around the first of the spells that's in this area, on each side where the phrase changes.
fn Tally.scopes_around(self, spells: [Spell]) -> List<Scope> {
  claim divides(result, @area, @period())

  spell = spells.first_where(spell => spell.scope.area == @area) else return @own_scopes()
  (first, after) = (Int(spell.scope.hours.first), Int(spell.scope.hours.last) + 1)
  var spans = List<Span>(), rest = @all_hours()
  if first > 0 {
    (earlier, from_spell) = rest.split_at(first)
    if @find_phrase(earlier) != spell.phrase {
      spans.push(earlier)
      rest = from_spell
    }
  }

  if after < @period() {
    (through_spell, later) = rest.split_at(after)
    if @find_phrase(later) != spell.phrase {
      spans.push(through_spell)
      rest = later
    }
  }

  spans.push(rest)
  @scopes_of(spans)
}

// If a change to quiet weather in these hours would hide a spell that ends the period, returns the
// hour at which that starts. A quiet span that isn't the first always follows one that's not quiet.
fn Tally.find_last_spell(self, hours: Span) -> Int? {
  if hours.first == 0 or hours.last != @period() - 1 { return none }
  if not @phrases[try @find_phrase(hours)].is_quiet { return none }
  if @spell_in(Span.single(hours.last)) is none { return none }
  List
    .filled_by(hours.size() - 1, i => hours.split_at(hours.first + 1 + i))
    .filter(((_, spell)) => @spell_in(spell) is not none)
    .min_by(((lull, spell)) => @variance(lull) + @variance(spell))
    .map(((_, spell)) => Int(spell.first))
}

fn Tally.best_timeline(self, price: F64) -> Division {
  claim divides(result.scopes, @area, @period())

  (all, end) = (@all_hours(), @period())
  step = end.ceil_div(max_steps)
  closing_costs = List.filled_by(end, first => @variance(Span { ..all, first: u16(first) }) + price)
  var best = Division { scopes: @scopes_of([all]), cost: closing_costs[0] }
  for first in step..end by step {
    (opening, rest) = all.split_at(first)
    opening_cost = @variance(opening) + price
    @consider([opening, rest], opening_cost + closing_costs[first], edit best)
    for second in first + step..end by step {
      (middle, closing) = rest.split_at(second)
      middle_cost = @variance(middle) + price
      cost = opening_cost + middle_cost + closing_costs[second]
      @consider([opening, middle, closing], cost, edit best)
    }
  }

  best
}

fn Tally.consider(self, spans: [Span], cost: F64, edit best: Division) {
  proved require fills(spans, @period())
  claim if divides(old best.scopes, @area, @period()) { divides(best.scopes, @area, @period()) }

  if cost >= best.cost { return }

  scopes = @scopes_of(spans)
  gists = @gists_of(scopes)
  for i in 1..gists.size {
    if gists[i - 1] == gists[i] { return }
  }

  best = Division { scopes, cost }
}

fn Tally.scopes_of(self, spans: [Span]) -> List<Scope> {
  proved require fills(spans, @period())
  claim divides(result, @area, @period())

  spans.map(hours => Scope { area: @area, hours })
}

// The spans have each hour of the period once, and no other.
spec fn fills(spans: [Span], period: Int) -> Bool {
  (every span in spans { span.last < period })
    and every hour in 0..period { spans.count(span => span.has(hour)) == 1 }
}
