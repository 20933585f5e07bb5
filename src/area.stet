// The areas of a district that wording can name.
import ./grid { Span }

// Where and when something is said to be so.
pub data Scope { area: Area, hours: Span }

pub fn Scope.covers(self, hour: Int, quadrant: Quadrant) -> Bool {
  claim result == (@hours.first <= hour <= @hours.last and @area.has(quadrant))

  @hours.has(hour) and @area.has(quadrant)
}

pub fn Scope.overlaps(self, other: Scope) -> Bool {
  @area.overlaps(other.area) and @hours.intersects(other.hours)
}

// The scopes cover each of the area's quadrants once in each hour of the period, and nothing else.
pub spec fn divides(scopes: [Scope], area: Area, period: Int) -> Bool {
  (every scope in scopes { scope.hours.last < period }) and every hour in 0..period {
    every quadrant: Quadrant {
      scopes.count(scope => scope.covers(hour, quadrant)) == Int(area.has(quadrant))
    }
  }
}

pub type Quadrant = north_west | north_east | south_west | south_east

pub table Area       | words: Str                 | is_remainder: Bool {
  whole              | ""                         | false
  north              | "in the north"             | false
  south              | "in the south"             | false
  west               | "in the west"              | false
  east               | "in the east"              | false
  north_west         | "in the north-west"        | false
  north_east         | "in the north-east"        | false
  south_west         | "in the south-west"        | false
  south_east         | "in the south-east"        | false
  all_but_north_west | "away from the north-west" | true
  all_but_north_east | "away from the north-east" | true
  all_but_south_west | "away from the south-west" | true
  all_but_south_east | "away from the south-east" | true
}

pub fn Area.has(self, quadrant: Quadrant) -> Bool {
  match self {
    :whole => true
    :north => quadrant is :north_west | :north_east
    :south => quadrant is :south_west | :south_east
    :west => quadrant is :north_west | :south_west
    :east => quadrant is :north_east | :south_east
    :north_west => quadrant is :north_west
    :north_east => quadrant is :north_east
    :south_west => quadrant is :south_west
    :south_east => quadrant is :south_east
    :all_but_north_west => quadrant is not :north_west
    :all_but_north_east => quadrant is not :north_east
    :all_but_south_west => quadrant is not :south_west
    :all_but_south_east => quadrant is not :south_east
  }
}

pub fn Area.overlaps(self, other: Area) -> Bool {
  Quadrant.all.any(quadrant => @has(quadrant) and other.has(quadrant))
}

pub fn Area.has_all_of(self, other: Area) -> Bool {
  Quadrant.all.all(quadrant => @has(quadrant) or not other.has(quadrant))
}

// Every area follows from the north and the west, which district_grid.stet ties to the map.
pub proof fn areas_follow_the_compass(quadrant: Quadrant) {
  spec is_north = Area.north.has(quadrant)
  spec is_west = Area.west.has(quadrant)
  claim every area: Area {
    area.has(quadrant) == match area {
      :whole => true
      :north => is_north
      :south => not is_north
      :west => is_west
      :east => not is_west
      :north_west => is_north and is_west
      :north_east => is_north and not is_west
      :south_west => not is_north and is_west
      :south_east => not is_north and not is_west
      :all_but_north_west => not Area.north_west.has(quadrant)
      :all_but_north_east => not Area.north_east.has(quadrant)
      :all_but_south_west => not Area.south_west.has(quadrant)
      :all_but_south_east => not Area.south_east.has(quadrant)
    }
  }
}
