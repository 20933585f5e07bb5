fn cells_at(places: [(u16, u16)]) -> List<Cell> {
  places.map(((column, row)) => Cell { column, row })
}

test "directions are from the district's own middle, and not the map's" {
  expect quadrants_of(cells_at([(8, 5), (9, 5), (8, 6), (9, 6)]))
    == [:north_west, :north_east, :south_west, :south_east]
}

test "a district of one row has no north" {
  expect quadrants_of(cells_at([(0, 0), (1, 0), (2, 0)])) == [:south_west, :south_east, :south_east]
}

test "a district's grid has its own cells alone" {
  calm = Weather { rain: 0, wind: 0, temperature: 9 }
  windy = Weather { ..calm, wind: 70 }
  frames = [Frame { rows: [[calm, windy]] }, Frame { rows: [[windy, calm]] }]
  own = DistrictGrid.cut_from(frames, cells_at([(1, 0)]))
  expect own.hours.map(samples => samples.map(sample => sample.weather)) == [[windy], [calm]]
}
