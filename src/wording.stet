// A district's forecast in words, with the statements and warnings that the words stand for.
import ./area { Quadrant, Scope }
import ./district_grid { DistrictGrid }
import ./division
import ./prose
import ./rulebook { Phrase, Rulebook }
import ./statements { Statement, is_first_true, is_gap, statement_for }
import ./warnings { Warning, is_called_for, warns_of }
import ./weather { Element }

pub data Wording { text: Text, statements: List<Statement>, warnings: List<Warning> }

// Rules 1 and 2 of NOTES.md.
pub spec fn Wording.is_true_of(self, grid: DistrictGrid, starts: Moment, book: Rulebook) -> Bool {
  (every said in @statements { is_first_true(said, grid, book.phrases) })
    and (every element: Element { describes_all(@statements, grid, book.phrases, element) })
    and (every hazard in book.hazards { warns_of(@warnings, grid, hazard) })
    and (every warning in @warnings {
      book.hazards.has(warning.hazard)
        and is_called_for(warning, grid)
        and @text.contains(warning.hazard.text)
        and @text.bytes.contains(prose.warning_in_words(warning, starts))
    })
}

// Each cell-hour has just one statement of the element, or none if the table has a gap there.
spec fn describes_all(
  said: [Statement],
  grid: DistrictGrid,
  phrases: [Phrase],
  element: Element,
) -> Bool {
  every hour in 0..grid.hours.size {
    every quadrant: Quadrant {
      times_said(said, element, hour, quadrant) <= 1
        and (times_said(said, element, hour, quadrant) == 1
          or is_in_gap(grid, phrases, element, hour, quadrant))
    }
  }
}

spec fn times_said(said: [Statement], element: Element, hour: Int, quadrant: Quadrant) -> Int {
  said.count(each => each.phrase.when.element == element and each.scope.covers(hour, quadrant))
}

spec fn is_in_gap(
  grid: DistrictGrid,
  phrases: [Phrase],
  element: Element,
  hour: Int,
  quadrant: Quadrant,
) -> Bool {
  any scope: Scope {
    scope.covers(hour, quadrant)
      and scope.hours.last < grid.hours.size
      and is_gap(grid, scope, phrases, element)
  }
}

pub fn describe(grid: DistrictGrid, starts: Moment, book: Rulebook) -> Wording {
  claim result.is_true_of(grid, starts, book)

  said = Element.all.flat_map(element => summarize(grid, book, element))
  prove said
    == summarize(grid, book, :rain)
      + summarize(grid, book, :wind)
      + summarize(grid, book, :temperature)
  prove every element: Element {
    every hour in 0..grid.hours.size {
      every quadrant: Quadrant {
        times_said(said, element, hour, quadrant)
          == times_said(summarize(grid, book, element), element, hour, quadrant)
      }
    }
  }

  found = warnings.find_all(grid, book.hazards)
  text = compose(said, found, starts, grid.hours.size)
  Wording { text, statements: said, warnings: found }
}

fn summarize(grid: DistrictGrid, book: Rulebook, element: Element) -> List<Statement> {
  claim every said in result {
    said.phrase.when.element == element and is_first_true(said, grid, book.phrases)
  }

  claim describes_all(result, grid, book.phrases, element)

  scopes = division.best_scopes(grid, book.phrases.filter(phrase => phrase.when.element == element))
  var said = List<Statement>()
  for done, scope in scopes {
    invariant every hour in 0..grid.hours.size {
      every quadrant: Quadrant {
        (times, due) = (
          times_said(said, element, hour, quadrant),
          scopes[..done].count(each => each.covers(hour, quadrant)),
        )
        times == due or (times < due and is_in_gap(grid, book.phrases, element, hour, quadrant))
      }
    }

    if statement_for(grid, book.phrases, element, scope) is some(statement) { said.push(statement) }
  }

  said
}

// Warnings come first, and then a sentence for each element.
fn compose(said: [Statement], found: [Warning], starts: Moment, period: Int) -> Text {
  claim every warning in found { result.contains(warning.hazard.text) }
  claim every warning in found {
    result.bytes.contains(prose.warning_in_words(warning, starts))
  }

  var sentences = found.map(warning => prose.warning_sentence(warning, starts))
  for of_element in said.chunks_by(statement => statement.phrase.when.element) {
    sentences.push(prose.sentence(of_element, period))
  }

  sentences.join(" ")
}
