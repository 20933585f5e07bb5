// Which of the grid's cells belong to which district.
import json { Json }

pub const max_side = 256
pub const max_districts = 500

const id_characters = ascii_set_where(c => c is 'a'..='z' | '0'..='9' | '-')

pub type DistrictId = Text
  where 1 <= it.size <= 40 and it.bytes.all(c => id_characters.has(c)),
    "must be 1 to 40 lower-case letters, digits or hyphens"

pub type DistrictName = Text where not it.is_blank() and it.size <= 200, "must be 1 to 200 bytes"

pub data Label { id: DistrictId, name: DistrictName }

// Rows run from north to south, and each from west to east. A cell that's none is in no district.
pub data DistrictMap { districts: List<Label>, rows: List<List<DistrictId?>> }
  where 1 <= districts.size <= max_districts, "a map has 1 to 500 districts",
    is_rectangle(rows), "rows must be a rectangle of 1 to 256 cells a side",
    labels_match(districts, rows), "districts must list each id in rows once, and no others"

pub DistrictMap is Json

pub fn DistrictMap.width(self) -> u16 { u16(@rows[0].size) }

pub fn DistrictMap.height(self) -> u16 { u16(@rows.size) }

pub data Cell { column: u16, row: u16 }
pub data District { id: DistrictId, name: DistrictName, cells: List<Cell> = [] }

pub fn DistrictMap.list_districts(self) -> List<District> {
  var by_id = Map.of(@districts, label => (label.id, District { id: label.id, name: label.name }))
  for y, row in @rows {
    for x, owner in row {
      id = owner else continue
      edit district = by_id.get(id) else panic("every id in a map's rows has a label")
      district.cells.push(Cell { column: u16(x), row: u16(y) })
    }
  }

  by_id.values()
}

fn is_rectangle(rows: [List<DistrictId?>]) -> Bool {
  1 <= rows.size <= max_side
    and 1 <= rows[0].size <= max_side
    and rows.all(row => row.size == rows[0].size)
}

fn labels_match(labels: [Label], rows: [List<DistrictId?>]) -> Bool {
  var used = Set<DistrictId>()
  for row in rows {
    for cell in row {
      if cell is some(id) { used.add(id) }
    }
  }

  labels.size == used.size and Set.of(labels.map(label => label.id)) == used
}
