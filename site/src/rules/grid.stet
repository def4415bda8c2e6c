// The squares of the village, and the four ways to go from one.
import ./geometry { Point }

// Lanes run across the map or down it.
pub type Axis = across | down

pub table Heading | columns: Int | rows: Int | axis: Axis | clockwise: Heading {
  north           | 0            | -1        | :down      | :east
  east            | 1            | 0         | :across    | :south
  south           | 0            | 1         | :down      | :west
  west            | -1           | 0         | :across    | :north
}

pub fn Heading.opposite(self) -> Heading { @clockwise.clockwise }
pub fn Heading.counterclockwise(self) -> Heading { @opposite().clockwise }
pub fn Heading.vector(self) -> Point { Point { x: F64(@columns), y: F64(@rows) } }

// The heading that's most like this direction. An exact diagonal counts as east or west.
pub fn Heading.nearest_to(direction: Point) -> Heading {
  claim if direction.x.abs() <= 1.0 and direction.y.abs() <= 1.0 {
    match result {
      :north => -direction.y > direction.x.abs()
      :east => direction.x >= direction.y.abs()
      :south => direction.y > direction.x.abs()
      :west => -direction.x >= direction.y.abs()
    }
  }

  if direction.x.abs() >= direction.y.abs() {
    if direction.x > 0.0 { :east } else { :west }
  } else {
    if direction.y > 0.0 { :south } else { :north }
  }
}

// The center of a square has whole coordinates, and on a lane that's where its marker is.
pub data Square { column: Int, row: Int }

pub fn Square.center(self) -> Point { Point { x: F64(@column), y: F64(@row) } }

pub fn Square.next(self, heading: Heading) -> Square {
  Square { column: @column + heading.columns, row: @row + heading.rows }
}

pub fn Square.around(point: Point) -> Square {
  Square { column: point.x.round().to_int_clamped(), row: point.y.round().to_int_clamped() }
}

// The first center that's reached by going this way from a point on a lane.
pub fn Square.ahead_of(point: Point, heading: Heading) -> Square {
  // It's ahead by no more than a square, so no marker is skipped, and it's in the same lane.
  claim if point.x.abs() <= 1000.0 and point.y.abs() <= 1000.0 {
    (across, down) = (result.center().x - point.x, result.center().y - point.y)
    (ahead, aside) = match heading {
      :north => (-down, across)
      :east => (across, down)
      :south => (down, across)
      :west => (-across, down)
    }

    0.0 < ahead <= 1.000001 and aside.abs() <= 0.500001
  }

  nearest = Square.around(point)
  if (nearest.center() - point).dot(heading.vector()) > 0.0 {
    nearest
  } else {
    nearest.next(heading)
  }
}

expect Square.ahead_of(Point { x: 2.0, y: 5.0 }, :east) == Square { column: 3, row: 5 }
expect Square.ahead_of(Point { x: 2.8, y: 5.0 }, :east) == Square { column: 3, row: 5 }
expect Square.ahead_of(Point { x: 2.8, y: 5.0 }, :west) == Square { column: 2, row: 5 }
expect Square.ahead_of(Point { x: 2.0, y: 4.2 }, :north) == Square { column: 2, row: 4 }
expect Heading.nearest_to(Point { x: 0.3, y: -0.4 }) == :north
expect Heading.nearest_to(Point { x: -0.4, y: 0.4 }) == :west
expect Heading.north.counterclockwise() == :west
