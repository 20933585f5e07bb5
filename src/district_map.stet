// Which of the grid's cells belong to which district.
import json { Json }

pub const max_side = 256
pub const max_districts = 500

const id_characters = ascii_set_where(c => c is 'a'..='z' | '0'..='9' | '-')

pub type DistrictId = Text
  where 1 <= it.size <= 40 and it.bytes.all(c => id_characters.has(c)),
    "must be 1 to 40 lower-case letters, digits or hyphens"

pub type DistrictName = Text where not it.is_blank() and it.size <= 200, "must be 1 to 200 bytes"

pub data Label { id: DistrictId, name: DistrictName }

// Rows run from north to south, and each from west to east. A cell that's none is in no district.
pub data DistrictMap { districts: List<Label>, rows: List<List<DistrictId?>> }
  where 1 <= districts.size <= max_districts, "a map has 1 to 500 districts",
    is_rectangle(rows), "rows must be a rectangle of 1 to 256 cells a side",
    labels_match(districts, rows), "districts must list each id in rows once, and no others"

pub DistrictMap is Json

pub fn DistrictMap.width(self) -> u16 { u16(@rows[0].size) }

pub fn DistrictMap.height(self) -> u16 { u16(@rows.size) }

pub data Cell { column: u16, row: u16 }
pub data District { id: DistrictId, name: DistrictName, cells: List<Cell> = [] }

// The district has each cell that the map gives it, and no others. They're in reading order, which
// is how a later grid is lined up with the issued one.
pub spec fn DistrictMap.agrees_with(self, district: District) -> Bool {
  @districts.has(Label { id: district.id, name: district.name })
    and (every cell: Cell { district.cells.has(cell) == @gives(district.id, cell) })
    and is_in_reading_order(district.cells)
}

spec fn is_in_reading_order(cells: [Cell]) -> Bool {
  every i in 1..cells.size { cells[i - 1].is_before(cells[i].row, cells[i].column) }
}

spec fn Cell.is_before(self, y: Int, x: Int) -> Bool { @row < y or (@row == y and @column < x) }

spec fn DistrictMap.gives(self, id: DistrictId, cell: Cell) -> Bool {
  cell.row < @rows.size
    and cell.column < @rows[cell.row].size
    and @rows[cell.row][cell.column] == some(id)
}

// Each district is listed once, with its own cells.
pub spec fn DistrictMap.is_listed_as(self, listed: [District]) -> Bool {
  (every label in @districts {
    any district in listed { district.id == label.id }
  })
    and (every j in 0..listed.size {
      every i in 0..j { listed[i].id != listed[j].id }
    })
    and every district in listed { @agrees_with(district) }
}

pub fn DistrictMap.list_districts(self) -> List<District> {
  claim @is_listed_as(result)

  var by_id = Map.of(@districts, label => (label.id, District { id: label.id, name: label.name }))
  for y, row in @rows {
    invariant @is_listed_up_to(y, 0, by_id)

    for x, owner in row {
      invariant @is_listed_up_to(y, x, by_id)

      id = owner else continue
      edit district = by_id.get(id) else panic("every id in a map's rows has a label")
      district.cells.push(Cell { column: u16(x), row: u16(y) })
    }
  }

  by_id.values()
}

// Each district has its cells from the rows above row `y`, and from the first `x` columns of it.
spec fn DistrictMap.is_listed_up_to(
  self,
  y: Int,
  x: Int,
  by_id: Map<DistrictId, District>,
) -> Bool {
  (every label in @districts { by_id.has(label.id) }) and every id, district in by_id {
    district.id == id
      and @districts.has(Label { id, name: district.name })
      and is_in_reading_order(district.cells)
      and every cell: Cell {
        district.cells.has(cell) == (@gives(id, cell) and cell.is_before(y, x))
      }
  }
}

fn is_rectangle(rows: [List<DistrictId?>]) -> Bool {
  1 <= rows.size <= max_side
    and 1 <= rows[0].size <= max_side
    and rows.all(row => row.size == rows[0].size)
}

fn labels_match(labels: [Label], rows: [List<DistrictId?>]) -> Bool {
  var used = Set<DistrictId>()
  for row in rows {
    for cell in row {
      if cell is some(id) { used.add(id) }
    }
  }

  labels.size == used.size and Set.of(labels.map(label => label.id)) == used
}
