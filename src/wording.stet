// A district's forecast in words, with the statements and warnings that the words stand for.
import ./area { Quadrant, Scope }
import ./calendar { Calendar, Part }
import ./district_grid { DistrictGrid }
import ./division
import ./figures { Figure }
import ./grid { Span }
import ./prose
import ./prose_spec
import ./rulebook { Phrase, Rulebook }
import ./statements { Statement, is_first_true, is_gap, statement_for }
import ./warnings { Warning, is_called_for, warns_of }
import ./weather { Element }

// With a time zone, the statements are all in the parts.
pub data Wording {
  text: Text,
  statements: List<Statement>,
  warnings: List<Warning>,
  parts: List<WordedPart> = [],
}

// A day or a night. Its statements count their hours from its own first.
pub data WordedPart {
  name: Text,
  hours: Span,
  text: Text,
  statements: List<Statement>,
  figure: Figure?,
}

// Returns the positions of the parts that read differently than they did in `earlier`.
pub fn Wording.parts_changed_since(self, earlier: [WordedPart]) -> List<Int> {
  List.filled_by(@parts.size, i => i).filter(i => {
    not earlier.any(was => was.hours == @parts[i].hours and was.text == @parts[i].text)
  })
}

// Rules 1 and 2 of NOTES.md.
pub spec fn Wording.is_true_of(
  self,
  grid: DistrictGrid,
  calendar: Calendar,
  book: Rulebook,
) -> Bool {
  are_true_of(@statements, grid, book, if calendar.zone is none { Element.all } else { [] })
    and @parts.size == calendar.parts.size
    and (every i, part in calendar.parts {
      @parts[i].is_true_of(part, grid, book) and @text.contains(@parts[i].text)
    })
    and (every hazard in book.hazards { warns_of(@warnings, grid, hazard) })
    and (every warning in @warnings {
      book.hazards.has(warning.hazard)
        and is_called_for(warning, grid, calendar)
        and @text.contains(warning.hazard.text)
        and @text.bytes.contains(prose_spec.warning_in_words(warning, calendar))
    })
}

spec fn WordedPart.is_true_of(self, part: Part, grid: DistrictGrid, book: Rulebook) -> Bool {
  @hours == part.hours
    and @hours.last < grid.hours.size
    and (any own: DistrictGrid {
      own.hours == grid.hours[@hours.first..@hours.last + 1]
        and are_true_of(
          @statements,
          own,
          book,
          if part.is_cut_short() { Element.all } else { [:rain, :wind] },
        )
    })
    and match @figure {
      some(figure) => not part.is_cut_short()
        and (figure.extreme is :high) == part.is_day
        and figure.is_true_of(grid, @hours)
        and @text.bytes.contains(prose_spec.figure_in_words(figure))
      none => part.is_cut_short()
    }
}

// The statements describe these elements all through the grid, and no others.
spec fn are_true_of(
  said: [Statement],
  grid: DistrictGrid,
  book: Rulebook,
  elements: [Element],
) -> Bool {
  (every each in said {
    elements.has(each.phrase.when.element) and is_first_true(each, grid, book.phrases)
  }) and every element in elements { describes_all(said, grid, book.phrases, element) }
}

// Each cell-hour has just one statement of the element, or none if the table has a gap there.
spec fn describes_all(
  said: [Statement],
  grid: DistrictGrid,
  phrases: [Phrase],
  element: Element,
) -> Bool {
  every hour in 0..grid.hours.size {
    every quadrant: Quadrant {
      times_said(said, element, hour, quadrant) <= 1
        and (times_said(said, element, hour, quadrant) == 1
          or is_in_gap(grid, phrases, element, hour, quadrant))
    }
  }
}

spec fn times_said(said: [Statement], element: Element, hour: Int, quadrant: Quadrant) -> Int {
  said.count(each => each.phrase.when.element == element and each.scope.covers(hour, quadrant))
}

spec fn is_in_gap(
  grid: DistrictGrid,
  phrases: [Phrase],
  element: Element,
  hour: Int,
  quadrant: Quadrant,
) -> Bool {
  any scope: Scope {
    scope.covers(hour, quadrant)
      and scope.hours.last < grid.hours.size
      and is_gap(grid, scope, phrases, element)
  }
}

pub fn describe(grid: DistrictGrid, calendar: Calendar, book: Rulebook) -> Wording {
  claim result.is_true_of(grid, calendar, book)

  said = choose_phrases(grid, book, if calendar.zone is none { Element.all } else { [] })
  parts = calendar.parts.map(part => describe_part(grid, part, calendar, book))
  found = warnings.find_all(grid, book.hazards, calendar)
  text = compose(found, phrase_sentences(said, grid.hours.size), parts, calendar)
  Wording { text, statements: said, warnings: found, parts }
}

fn describe_part(grid: DistrictGrid, part: Part, calendar: Calendar, book: Rulebook) -> WordedPart {
  claim result.is_true_of(part, grid, book)

  own = grid.only(part.hours)
  figure = figure_for(grid, part)
  said = choose_phrases(own, book, if figure is none { Element.all } else { [:rain, :wind] })
  var sentences = phrase_sentences(said, own.hours.size)
  if figure is some(given) { sentences.push(prose.figure_sentence(given)) }
  WordedPart {
    name: prose.part_name(part, calendar),
    hours: part.hours,
    text: sentences.join(" "),
    statements: said,
    figure,
  }
}

// A part that's cut short may be missing its warmest or coldest hour.
fn figure_for(grid: DistrictGrid, part: Part) -> Figure? {
  if part.is_cut_short() { return none }
  figures.find(grid, part.hours, if part.is_day { :high } else { :low })
}

fn choose_phrases(grid: DistrictGrid, book: Rulebook, elements: [Element]) -> List<Statement> {
  claim are_true_of(result, grid, book, elements)

  var said = List<Statement>()
  for done, element in Element.all {
    invariant every each in said {
      Element.all[..done].has(each.phrase.when.element)
        and elements.has(each.phrase.when.element)
        and is_first_true(each, grid, book.phrases)
    }

    invariant every earlier in Element.all[..done] {
      if elements.has(earlier) { describes_all(said, grid, book.phrases, earlier) }
    }

    if not elements.has(element) { continue }
    more = summarize(grid, book, element)
    prove every other: Element {
      every hour in 0..grid.hours.size {
        every quadrant: Quadrant {
          times_said(said + more, other, hour, quadrant)
            == times_said(if other == element { more } else { said }, other, hour, quadrant)
        }
      }
    }

    said.append(more)
  }

  said
}

// Returns one element's statements, by area and then by time.
pub fn summarize(grid: DistrictGrid, book: Rulebook, element: Element) -> List<Statement> {
  claim every said in result {
    said.phrase.when.element == element and is_first_true(said, grid, book.phrases)
  }

  claim describes_all(result, grid, book.phrases, element)

  scopes = division.best_scopes(grid, book.phrases.filter(phrase => phrase.when.element == element))
  var said = List<Statement>()
  for done, scope in scopes {
    invariant every hour in 0..grid.hours.size {
      every quadrant: Quadrant {
        (times, due) = (
          times_said(said, element, hour, quadrant),
          scopes[..done].count(each => each.covers(hour, quadrant)),
        )
        times == due or (times < due and is_in_gap(grid, book.phrases, element, hour, quadrant))
      }
    }

    if statement_for(grid, book.phrases, element, scope) is some(statement) { said.push(statement) }
  }

  said
}

// Each element has a sentence.
fn phrase_sentences(said: [Statement], period: Int) -> List<Text> {
  said
    .chunks_by(statement => statement.phrase.when.element)
    .map(of_element => prose.sentence(of_element, period))
}

// Warnings come first, and then the whole period's phrases, or else its parts.
fn compose(found: [Warning], phrases: [Text], parts: [WordedPart], calendar: Calendar) -> Text {
  claim every warning in found { result.contains(warning.hazard.text) }
  claim every warning in found {
    result.bytes.contains(prose_spec.warning_in_words(warning, calendar))
  }

  claim every part in parts { result.contains(part.text) }

  var pieces = found.map(warning => prose.warning_sentence(warning, calendar))
  pieces.extend(phrases)
  pieces.append(parts.map(part => prose.under_heading(part.name, part.text)))
  pieces.join(" ")
}
