// The values that a grid holds.

// Every value and threshold is exact to one decimal place, so a comparison is never off by
// rounding, and many small edits add up to just what one large one would.
pub type Value = Decimal(1)

pub type Rain = Value where 0 <= it <= 1_000, "must be 0 to 1000 mm an hour"
pub type Wind = Value where 0 <= it <= 600, "must be 0 to 600 km/h"
pub type Temperature = Value where -100 <= it <= 100, "must be -100 to 100 degrees Celsius"

pub type Element = rain | wind | temperature

// One cell in one hour.
pub data Weather { rain: Rain, wind: Wind, temperature: Temperature }

pub fn Weather.value(self, element: Element) -> Value {
  match element {
    :rain => @rain
    :wind => @wind
    :temperature => @temperature
  }
}

// Returns none if the value is outside the element's range.
pub fn Weather.with_value(self, element: Element, value: Value) -> Weather? {
  claim if result is some(changed) {
    every other: Element {
      changed.value(other) == if other == element { value } else { @value(other) }
    }
  }

  match element {
    :rain => Weather { ..self, rain: try Rain.of(value) }
    :wind => Weather { ..self, wind: try Wind.of(value) }
    :temperature => Weather { ..self, temperature: try Temperature.of(value) }
  }
}
