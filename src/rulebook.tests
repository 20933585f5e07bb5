test "a condition includes its lower end, and not its upper" {
  breeze = Condition { element: :wind, at_least: 20, below: 40 }
  speeds: List<weather.Wind> = [19.9, 20, 39.9, 40]
  expect speeds.map(wind => breeze.holds(Weather { rain: 0, wind, temperature: 30 }))
    == [false, true, true, false]
}

expect reaches(1, 4, 25) and not reaches(249, 1_000, 25)
expect reaches(1, 1_000, 0) and not reaches(0, 1_000, 0)

test "a rulebook with a rule that could never apply, or an unwatched element, is refused" {
  valid = json.encode(standard())
  expect json.try_decode<Rulebook>(valid) == standard()
  (from, to) = each(
    (`"at_least":62.0`, `"at_least":62,"below":62`),
    (`,"at_least":62.0`, ""),
    (`"coverage":100`, `"coverage":101`),
    (`"moves_by":3.0`, `"moves_by":0`),
    (`"element":"wind","moves_by"`, `"element":"rain","moves_by"`),
  )
  expect json.try_decode<Rulebook>(valid.replace(from, to)) is none
}

test "figure_moves_by is a whole number from 1 to 50, and 3 if it's left out" {
  (field, expected): (Str, Int?) = each(
    ("", 3),
    (`,"figure_moves_by":1`, 1),
    (`,"figure_moves_by":50`, 50),
    (`,"figure_moves_by":0`, none),
    (`,"figure_moves_by":51`, none),
    (`,"figure_moves_by":2.5`, none),
  )
  sent = json.encode(standard()).replace(`,"figure_moves_by":3`, field)
  expect json.try_decode<Rulebook>(sent).map(book => Int(book.figure_moves_by)) == expected
}
