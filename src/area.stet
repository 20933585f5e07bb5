// The parts of a district that wording can name.
import ./grid { Span }

// Where and when something is said to be so.
pub data Scope { area: Area, hours: Span }

pub type Quadrant = north_west | north_east | south_west | south_east

pub table Area       | words: Str {
  whole              | ""
  north              | "in the north"
  south              | "in the south"
  west               | "in the west"
  east               | "in the east"
  north_west         | "in the north-west"
  north_east         | "in the north-east"
  south_west         | "in the south-west"
  south_east         | "in the south-east"
  all_but_north_west | "elsewhere"
  all_but_north_east | "elsewhere"
  all_but_south_west | "elsewhere"
  all_but_south_east | "elsewhere"
}

pub fn Area.has(self, quadrant: Quadrant) -> Bool {
  match self {
    :whole => true
    :north => quadrant is :north_west | :north_east
    :south => quadrant is :south_west | :south_east
    :west => quadrant is :north_west | :south_west
    :east => quadrant is :north_east | :south_east
    :north_west => quadrant is :north_west
    :north_east => quadrant is :north_east
    :south_west => quadrant is :south_west
    :south_east => quadrant is :south_east
    :all_but_north_west => quadrant is not :north_west
    :all_but_north_east => quadrant is not :north_east
    :all_but_south_west => quadrant is not :south_west
    :all_but_south_east => quadrant is not :south_east
  }
}

// "Elsewhere" only makes sense after the area that it leaves out.
pub fn Area.stands_alone(self) -> Bool { @words != "elsewhere" }
