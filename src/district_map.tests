fn is_accepted(ids: [Str], rows: Str) -> Bool {
  labels = ids.map(id => json.object().put("id", id).put("name", "A name").finish()).join(",")
  json.try_decode<DistrictMap>("\{\"districts\":[{labels}],\"rows\":{rows}}") is not none
}

test "a map is a rectangle, whose cells may be in no district" {
  expect is_accepted(["a", "b"], `[["a",null],["a","b"]]`)
  expect not is_accepted(["a"], each(`[]`, `[[]]`, `[["a"],["a","a"]]`))
}

test "every district has a cell, and is listed once" {
  expect not is_accepted(["a", "b"], `[["a"]]`)
  expect not is_accepted(["a"], `[["a","b"]]`)
  expect not is_accepted(["a", "a"], each(`[["a"]]`, `[["a","b"]]`))
}

test "an id has to suit a URL" { expect not is_accepted(["a/b"], `[["a/b"]]`) }

test "each district is listed with its cells" {
  districts = [Label { id: "b", name: "B" }, Label { id: "a", name: "A" }]
  map = DistrictMap { districts, rows: [["a", none, "b"], ["a", "a", none]] }
  found = map.list_districts().map(it => (it.id, it.cells.map(cell => (cell.column, cell.row))))
  expect found == [("b", [(2, 0)]), ("a", [(0, 0), (0, 1), (1, 1)])]
}
