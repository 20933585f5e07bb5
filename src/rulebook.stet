// The bureau's tables: its phrases, its hazards and its amendment thresholds.
import json { Json }
import ./weather { Element, Value, Weather }

// A share of some cells, in percent. At least one cell is always needed, so 0 means "any at all".
pub type Coverage = Int where 0 <= it <= 100

pub fn reaches(count: Size, total: Size, coverage: Coverage) -> Bool {
  count > 0 and count * 100 >= total * coverage
}

// A range of one element's values.
pub data Condition { element: Element, at_least: Value? = none, below: Value? = none }
  where is_range(at_least, below), "needs at_least, below, or both with at_least the lower"

fn is_range(at_least: Value?, below: Value?) -> Bool {
  match (at_least, below) {
    (some(low), some(high)) => low < high
    (none, none) => false
    else => true
  }
}

pub fn Condition.holds(self, weather: Weather) -> Bool {
  claim result
    == not ((@at_least is some(low) and weather.value(@element) < low)
      or (@below is some(high) and weather.value(@element) >= high))

  value = weather.value(@element)
  (@at_least.map(low => value >= low) else true) and (@below.map(high => value < high) else true)
}

pub fn Condition.implies(self, other: Condition) -> Bool {
  claim if result {
    every weather: Weather { not @holds(weather) or other.holds(weather) }
  }

  @element == other.element
    and (other.at_least.map(low => @at_least is some(own) and own >= low) else true)
    and (other.below.map(high => @below is some(own) and own <= high) else true)
}

// These are written as they'd appear in the middle of a sentence.
pub type Words = Text where not it.is_blank() and it.size <= 100, "must be 1 to 100 bytes"

// A phrase may be said of an area and some hours if `when` holds for `coverage` of their
// cell-hours.
pub data Phrase {
  text: Words,
  when: Condition,
  coverage: Coverage,
  // How it's put after weather that isn't quiet, as "clearing" is for "dry".
  change_text: Words? = none,
  is_quiet: Bool = false,  // It goes without saying beside weather that isn't quiet.
}

// A hazard is warned of if `when` holds anywhere, at any hour.
pub data Hazard { text: Words, when: Condition }

pub type Distance = Value where it > 0

// A cell has changed if its element is `moves_by` or more from the issued value, or on the other
// side of one of the levels in `crosses`. The threshold is crossed if `coverage` of a district's
// cells have changed in any one hour.
pub data Threshold {
  element: Element,
  moves_by: Distance,
  crosses: List<Value> = [],
  coverage: Coverage,
} where crosses.size <= 10, "a threshold has at most 10 levels"

pub type Degrees = Int where 1 <= it <= 50

// Of the phrases that may be said, the first is. A high or a low is amended once either of its ends
// is `figure_moves_by` or more from the issued one.
pub data Rulebook {
  phrases: List<Phrase>,
  hazards: List<Hazard>,
  thresholds: List<Threshold>,
  figure_moves_by: Degrees = 3,
}
  where phrases.size <= 60, "there can be at most 60 phrases",
    hazards.size <= 20 and thresholds.size <= 20,
    "there can be at most 20 hazards and 20 thresholds",
    covers_every_element(phrases, thresholds), "every element needs a phrase and a threshold"

pub Rulebook is Json

fn covers_every_element(phrases: [Phrase], thresholds: [Threshold]) -> Bool {
  Element.all.all(element => {
    phrases.any(phrase => phrase.when.element == element)
      and thresholds.any(threshold => threshold.element == element)
  })
}

const standard_json: Str = embed "standard_rulebook.json"

// This applies until an admin sets the bureau's own.
pub fn standard() -> Rulebook {
  // allow(mass-assignment): the text is our own.
  json.try_decode<Rulebook>(standard_json) else panic("standard_rulebook.json is a valid rulebook")
}
