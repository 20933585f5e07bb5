import ./area { Area }
import ./reader
import ./rulebook { Condition, Hazard, Phrase }
import ./sketches { scope_of }
import ./wording { Wording }

const wet = Condition { element: :rain, at_least: 0.2 }

// What the table has for one span. Each span gets words of its own, so a mix-up shows.
type Kind = loud | quiet | gap

// `edges` has the hour at which each span begins, and then the end of the period.
fn timeline(area: Area, edges: [Int], kinds: [Kind]) -> List<Statement> {
  var said = List<Statement>()
  for i in 1..edges.size {
    if kinds[i - 1] is :gap { continue }
    said.push(Statement {
      scope: scope_of(area, u16(edges[i - 1]), u16(edges[i] - 1)),
      phrase: Phrase {
        text: "{area.name}_{i}",
        change_text: "to_{area.name}_{i}",
        when: wet,
        coverage: 50,
        is_quiet: kinds[i - 1] is :quiet,
      },
    })
  }

  said
}

fn check(said: [Statement], period: Int) {
  if not said.is_empty() { reader.check_sentence(sentence(said, period), said, period) }
}

test "every way to cut a period is read back with its own times" {
  kinds = [each(Kind.all), each(Kind.all), each(Kind.all)]
  for period in [1, 2, 3, 4, 5, 6, 7, 12, 24] {
    check(timeline(:whole, [0, period], kinds), period)
    for first in 1..period {
      check(timeline(:whole, [0, first, period], kinds), period)
      for second in first + 1..period {
        check(timeline(:whole, [0, first, second, period], kinds), period)
      }
    }
  }
}

test "every way to cut a district is read back with its own places" {
  (one, other) = each(
    (Area.north, Area.south),
    (Area.west, Area.east),
    (Area.north_west, Area.all_but_north_west),
    (Area.north_east, Area.all_but_north_east),
    (Area.south_west, Area.all_but_south_west),
    (Area.south_east, Area.all_but_south_east),
  )
  pairs = Kind.all.flat_map(first => Kind.all.map(second => [first, second]))
  for kinds in pairs {
    for other_kinds in pairs {
      check(timeline(one, [0, 30, 168], kinds) + timeline(other, [0, 100, 168], other_kinds), 168)
    }
  }
}

test "every warning is read back with its own place and time" {
  area = each(Area.all)
  (is_patchy, is_intermittent) = (each(false, true), each(false, true))
  for first in 0..6 {
    for last in first..6 {
      scope = scope_of(area, u16(first), u16(last))
      warning = Warning {
        scope,
        hazard: Hazard { text: "floods", when: wet },
        is_patchy,
        is_intermittent,
      }

      text = warning_sentence(warning, 6)
      reader.check_text(Wording { text, statements: [], warnings: [warning] }, 6)
    }
  }
}

// A senior approves words, so the words have to settle all that the public is then told.
test "no two warnings of a forecast read the same, if they differ in place, hours or gaps" {
  period = each(24, 168)
  areas = if period == 24 { copy Area.all[..] } else { [Area.whole] }
  var meanings = Map<Text, Warning>()
  for area in areas {
    for first in 0..period {
      for last in first..period {
        for is_intermittent in [false, true] {
          warning = Warning {
            scope: scope_of(area, u16(first), u16(last)),
            hazard: Hazard { text: "floods", when: wet },
            is_patchy: false,
            is_intermittent,
          }

          expect meanings.get_or_insert(warning_sentence(warning, period), warning) == warning
        }
      }
    }
  }
}
