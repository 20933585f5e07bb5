// Finding the division of a district, in space and time, that's most worth describing. That's the
// cheapest one, unless it leaves out weather that has to be told. This file has the rescues for
// that, cheapest.stet has the search, and tally.stet has the counting.
//
// This only proposes scopes. Their phrases are chosen in statements.stet, from the grid itself, so
// a mistake here could make wording dull but not false.
import ./area { Area, Quadrant, Scope, divides }
import ./cheapest { Division, area_pairs }
import ./district_grid { DistrictGrid }
import ./grid { Span }
import ./rulebook { Phrase }
import ./tally { Spell, Tallies, Tally }

// A half that has an element's first phrase for this many hours running is never all called quiet.
const lasting_hours = 3

// The position in the table of an element's first phrase, which is usually its strongest.
const first_phrase = 0

const halves: List<Area> = [:north, :south, :west, :east]

// The scopes are in order by area and then by time. Each rescue starts from the scopes that the one
// before it left, so a later one wins. The rules are those of NOTES.md.
pub fn best_scopes(grid: DistrictGrid, phrases: [Phrase]) -> List<Scope> {
  claim divides(result, :whole, grid.hours.size)

  tallies = Tallies(grid, phrases)
  candidates = cheapest.candidates(tallies)
  chosen = cheapest.choose(tallies, candidates)

  // Sides that would read the same are still cut apart, if their weather would otherwise go untold.
  var scopes = take_cut_that_tells_more(tallies, candidates, chosen)

  // Weather in turn is told of, and so are three hours of the strongest weather (rule 11). These
  // two compete for the one cut, by `rank`, and give way if that would lose weather that's told.
  told = tallies.spells_in(scopes)
  missed = spells_in_turn(tallies, told) + lasting_spells(tallies, told)
  if not missed.is_empty() {
    fuller = divide_around(tallies, missed)
    if keeps_all_of(tallies, told, fuller) { scopes = fuller }
  }

  // Weather that's back by the last hour isn't called easing (rule 10). This only adds spans.
  split_off_last_spells(tallies, scopes)
}

// Whether a spell is already told
//
// That's asked in three ways, since what hangs on the answer differs.

// This decides whether to take a cut that's cheaper anyway, so little is needed. A spell is news
// unless its own condition is told in some of its own place and hours.
fn is_news(spell: Spell, told: [Spell]) -> Bool {
  not told.any(it => it.when == spell.when and it.scope.overlaps(spell.scope))
}

// This decides whether to take the district's one cut at any cost, so much more is needed. The
// spell's condition isn't told anywhere, and it outranks all that is.
fn is_worth_the_cut(tallies: Tallies, spell: Spell, told: [Spell]) -> Bool {
  told.all(it => it.when != spell.when and rank(tallies, spell) < rank(tallies, it))
}

// This decides whether moving the cut does harm. Places and phrases are bound to change with it, so
// a spell is kept if it prevails, or if anything implies it. Heavy rain tells of rain too, but mild
// weather doesn't tell of cold.
fn keeps_all_of(tallies: Tallies, told: [Spell], scopes: [Scope]) -> Bool {
  kept = tallies.spells_in(scopes)
  told.all(spell => prevails(tallies, spell) or kept.any(it => it.when.implies(spell.when)))
}

// There's only one cut in space, and the spell with the least rank has the first call on it. That
// goes by the table's order, but what prevails comes last, so a cold spell outranks mild weather.
fn rank(tallies: Tallies, spell: Spell) -> (Bool, Int) { (prevails(tallies, spell), spell.phrase) }

// The spell's condition holds for most of the district and the period.
fn prevails(tallies: Tallies, spell: Spell) -> Bool {
  whole = tallies.of(:whole)
  2 * whole.matches(spell.phrase, whole.all_hours()) > whole.total(whole.all_hours())
}

// The rescues, in the order that they're made

// A candidate that's cheaper than `chosen` was passed over because its two sides would read the
// same. It's still taken if their weather would be lost without it.
fn take_cut_that_tells_more(
  tallies: Tallies,
  candidates: [Division],
  take chosen: Division,
) -> List<Scope> {
  claim result == old chosen.scopes or any cut in candidates { result == cut.scopes }

  var best = chosen
  for cut in candidates {
    if cut.cost >= best.cost { continue }
    told = tallies.spells_in(best.scopes)
    if tallies.spells_in(cut.scopes).any(spell => is_news(spell, told)) { best = cut }
  }

  best.scopes
}

// A clause's price rises with the weather in the rest of the district, so weather that comes to two
// places in turn can price itself out of both. This finds it in the halves and quarters themselves.
fn spells_in_turn(tallies: Tallies, told: [Spell]) -> List<Spell> {
  untold = Area.all
    .filter(
      area => area is not :whole and not area.is_remainder and not tallies.of(area).is_empty()
    )
    .flat_map(area => tallies.spells_in(cheapest.own_scopes(tallies.of(area))))
    .filter(spell => is_worth_the_cut(tallies, spell, told))
  untold.filter(spell => untold.any(twin => {
    Scope { area, hours } = twin.scope
    hours != spell.scope.hours
      and not area.overlaps(spell.scope.area)
      and tallies.of(area).matches(spell.phrase, hours) > 0
  }))
}

// If nothing else is told, returns each half's longest run of hours that each get the first phrase,
// where that lasts long enough.
fn lasting_spells(tallies: Tallies, told: [Spell]) -> List<Spell> {
  if not told.is_empty() { return [] }
  hours = List.filled_by(tallies.period, hour => u16(hour))
  halves.filter_map(area => {
    half = tallies.of(area)
    runs = hours.split_where(hour => half.find_phrase(Span.single(hour)) != first_phrase)
    longest = try runs.max_by(run => run.size)
    if longest.size < lasting_hours { return none }
    half.spell_in(Span { first: longest[0], last: longest[longest.size - 1] })
  })
}

// Gives a clause to the spell with the least rank, and to any on the other side of its cut.
fn divide_around(tallies: Tallies, missed: [Spell]) -> List<Scope> {
  claim divides(result, :whole, tallies.period)

  spells = missed.map(spell => widened(tallies, spell)).sorted_by(spell => rank(tallies, spell))
  area = spells[0].scope.area
  (one, other) = area_pairs.first_where(((one, other)) => area == one or area == other)
    else return timeline_around(tallies.of(:whole), spells)
  timeline_around(tallies.of(one), spells) + timeline_around(tallies.of(other), spells)
}

// Returns the spell in the largest area that has it, so that no place is wrongly singled out.
fn widened(tallies: Tallies, spell: Spell) -> Spell {
  for area in Area.all {
    if area.has_all_of(spell.scope.area)
        and tallies.of(area).spell_in(spell.scope.hours) is some(wider)
        and wider.phrase == spell.phrase {
      return wider
    }
  }

  panic("a spell's own area has it")
}

// Cuts around the first of the spells that's in this area, on each side where the phrase changes.
fn timeline_around(tally: Tally, spells: [Spell]) -> List<Scope> {
  claim divides(result, tally.area, tally.period())

  spell = spells.first_where(spell => spell.scope.area == tally.area)
    else return cheapest.own_scopes(tally)
  (first, after) = (Int(spell.scope.hours.first), Int(spell.scope.hours.last) + 1)
  var spans = List<Span>(), rest = tally.all_hours()
  if first > 0 {
    (earlier, from_spell) = rest.split_at(first)
    if tally.find_phrase(earlier) != spell.phrase {
      spans.push(earlier)
      rest = from_spell
    }
  }

  if after < tally.period() {
    (through_spell, later) = rest.split_at(after)
    if tally.find_phrase(later) != spell.phrase {
      spans.push(through_spell)
      rest = later
    }
  }

  spans.push(rest)
  tally.scopes_of(spans)
}

// "Easing later" mustn't be the last word on an area whose weather has come back by its last hour,
// so that gets a span of its own, whatever it costs.
fn split_off_last_spells(tallies: Tallies, scopes: [Scope]) -> List<Scope> {
  proved require divides(scopes, :whole, tallies.period)
  claim divides(result, :whole, tallies.period)

  var finer = List<Scope>()
  for done, scope in scopes {
    invariant every hour in 0..tallies.period {
      every quadrant: Quadrant {
        finer.count(each => each.covers(hour, quadrant))
          == scopes[..done].count(each => each.covers(hour, quadrant))
      }
    }

    if find_last_spell(tallies.of(scope.area), scope.hours) is some(start) {
      (lull, spell) = scope.hours.split_at(start)
      finer.push(Scope { ..scope, hours: lull })
      finer.push(Scope { ..scope, hours: spell })
    } else {
      finer.push(scope)
    }
  }

  finer
}

// If a change to quiet weather in these hours would hide a spell that ends the period, returns the
// hour at which that starts. A quiet span that isn't the first always follows one that's not quiet.
fn find_last_spell(tally: Tally, hours: Span) -> Int? {
  if hours.first == 0 or hours.last != tally.period() - 1 { return none }
  if not tally.phrases[try tally.find_phrase(hours)].is_quiet { return none }
  if tally.spell_in(Span.single(hours.last)) is none { return none }
  List
    .filled_by(hours.size() - 1, i => hours.split_at(hours.first + 1 + i))
    .filter(((_, spell)) => tally.spell_in(spell) is not none)
    .min_by(((lull, spell)) => tally.variance(lull) + tally.variance(spell))
    .map(((_, spell)) => Int(spell.first))
}
