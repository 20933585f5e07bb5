import ./grid { Frame }
import ./prose
import ./sketches { fine, whole_map }
import ./weather { Weather }

// Each hour has a temperature for each cell of one row.
fn worded(extreme: Extreme, hours: List<List<Temperature>>) -> Text {
  drawn = whole_map(hours.map(cells => Frame {
    rows: [cells.map(temperature => Weather { ..fine, temperature })],
  }))

  prose.figure_sentence(find(drawn, Span.whole(hours.size), extreme))
}

test "a figure is the range of the cells' own extremes, whenever each has its own" {
  expect worded(:high, [[24, 10, 25], [11, 27, 25]]) == "High 24 to 27."
  expect worded(:low, [[-3, 9, -1], [5, 0, 4]]) == "Low -3 to 0."
}

test "ends that round to the same degrees are given once" {
  expect worded(:high, [[26.5, 27.4]]) == "High 27."
}

test "a half is rounded away from zero, and zero has no sign" {
  expect worded(:low, [[-2.5, 2.5]]) == "Low -3 to 3."
  expect worded(:low, [[-2.4, 2.4]]) == "Low -2 to 2."
  expect worded(:high, [[-0.5, -0.4]]) == "High -1 to 0."
  expect worded(:low, [[-0.4, 0.4]]) == "Low 0."
  expect worded(:high, [[-100, 100]]) == "High -100 to 100."
}
