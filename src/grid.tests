const shape = Shape { width: 3, height: 2, hours: 4 }

fn layers() -> Layers {
  Layers {
    rain: [[0, 0.1, 0.2], [1, 1.1, 1.2]],
    wind: [[10, 11, 12], [20, 21, 22]],
    temperature: [[-1, -2, -3], [4, 5, 6]],
  }
}

test "layers read back as they were sent" {
  expect layers().to_frame(shape).to_layers() == layers()
}

test "each layer has to have the map's shape" {
  expect layers().to_frame(Shape { ..shape, width: 2, height: 3 }) fails :wrong_shape
  expect Layers { ..layers(), wind: [[1, 2, 3], [1, 2]] }.to_frame(shape) fails :wrong_shape
}

test "a layer can't be read if it has a side that's longer than a map's can be" {
  (rows, columns) = (each(1, 256, 257), each(1, 256, 257))
  layer = List.filled(rows, List.filled(columns, 0))
  sent = json.object().put("rain", layer).put("wind", layer).put("temperature", layer).finish()
  expect (json.try_decode<Layers>(sent) is none) == (max(rows, columns) == 257)
}

test "an edit changes one element, and only in its box" {
  var frame = layers().to_frame(shape)
  frame.apply(Edit { element: :wind, change: :add(0.5), columns: Span { first: 1, last: 2 } })
  frame.apply(Edit { element: :wind, change: :set(7), rows: Span { first: 1, last: 1 } })
  expect frame.to_layers() == Layers { ..layers(), wind: [[10, 11.5, 12.5], [7, 7, 7]] }
}

test "a batch is made in order, and each edit only in its own hours" {
  early = Edit { element: :wind, change: :set(7), hours: Span { first: 0, last: 1 } }
  batch = [early, Edit { element: :wind, change: :add(1) }]
  var (second, third) = (layers().to_frame(shape), layers().to_frame(shape))
  second.apply_all(batch, 1)
  third.apply_all(batch, 2)
  expect second.to_layers().wind == [[8, 8, 8], [8, 8, 8]]
  expect third.to_layers().wind == [[11, 12, 13], [21, 22, 23]]
}

test "an edit that leaves an element's range is refused, and not clamped" {
  var frame = layers().to_frame(shape)
  change = each(Change.add(-0.1), Change.set(1_000.1), Change.add(Value.units(Int.max_value())))
  expect frame.apply(Edit { element: :rain, change }) fails :out_of_range
}

test "an edit has to be inside the grid" {
  all = Edit {
    element: :rain,
    change: :set(1),
    columns: Span.whole(3),
    rows: Span.whole(2),
    hours: Span.whole(4),
  }

  all.check_inside(shape)
  expect Edit { ..all, columns: Span.whole(4) }.check_inside(shape) fails :outside_grid
  expect Edit { ..all, rows: Span.whole(3) }.check_inside(shape) fails :outside_grid
  expect Edit { ..all, hours: Span.whole(5) }.check_inside(shape) fails :outside_grid
}
