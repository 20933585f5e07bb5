// A district's forecast in words, with the statements and warnings that the words stand for.
import ./district_grid { DistrictGrid }
import ./division
import ./prose
import ./rulebook { Rulebook }
import ./statements { Statement, is_first_true, statement_for }
import ./warnings { Warning, is_warranted, warns_of }
import ./weather { Element }

pub data Wording { text: Text, statements: List<Statement>, warnings: List<Warning> }

// Rules 1 and 2 of NOTES.md.
pub spec fn Wording.is_true_of(self, grid: DistrictGrid, book: Rulebook) -> Bool {
  (every said in @statements { is_first_true(said, grid, book.phrases) })
    and (every hazard in book.hazards { warns_of(@warnings, grid, hazard) })
    and (every warning in @warnings {
      book.hazards.has(warning.hazard)
        and is_warranted(warning, grid)
        and @text.contains(warning.hazard.text)
    })
}

pub fn describe(grid: DistrictGrid, book: Rulebook) -> Wording {
  claim result.is_true_of(grid, book)

  said = Element.all.flat_map(element => summarize(grid, book, element))
  found = warnings.find_all(grid, book.hazards)
  Wording { text: compose(said, found, grid.hours.size), statements: said, warnings: found }
}

fn summarize(grid: DistrictGrid, book: Rulebook, element: Element) -> List<Statement> {
  claim every said in result { is_first_true(said, grid, book.phrases) }

  phrases = book.phrases.filter(phrase => phrase.when.element == element)
  division.best_scopes(grid, phrases)
    .filter_map(scope => statement_for(grid, book.phrases, element, scope))
}

// Warnings come first, and then a sentence for each element.
fn compose(said: [Statement], found: [Warning], period: Int) -> Text {
  claim every warning in found { result.contains(warning.hazard.text) }

  var sentences = found.map(warning => prose.warning_sentence(warning, period))
  for of_element in said.chunks_by(statement => statement.phrase.when.element) {
    sentences.push(prose.sentence(of_element, period))
  }

  sentences.join(" ")
}
