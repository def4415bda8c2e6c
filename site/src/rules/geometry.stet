// Shapes on the ground, and where they touch. Lengths are in grid squares, and y points down.

pub data Point { x: F64 = 0.0, y: F64 = 0.0 }
pub Point is vector

pub fn Point.dot(self, other: Point) -> F64 { @x * other.x + @y * other.y }
pub fn Point.length(self) -> F64 { @dot(self).sqrt() }
pub fn Point.angle(self) -> F64 { @y.atan2(@x) }

pub fn Point.squared_distance(self, other: Point) -> F64 {
  (@x - other.x) * (@x - other.x) + (@y - other.y) * (@y - other.y)
}

// The point that's this share of the way to `other`.
pub fn Point.toward(self, other: Point, share: F64) -> Point {
  Point { x: @x + (other.x - @x) * share, y: @y + (other.y - @y) * share }
}

// A rectangle that's lined up with the grid. It reaches `half` to each side of its center.
pub data Block { center: Point, half: Point }

pub fn Block.square(center: Point, half: F64) -> Block {
  Block { center, half: Point { x: half, y: half } }
}

pub fn Block.nearest_to(self, point: Point) -> Point {
  Point {
    x: point.x.clamp(@center.x - @half.x, @center.x + @half.x),
    y: point.y.clamp(@center.y - @half.y, @center.y + @half.y),
  }
}

fn Block.corners(self) -> [Point; 4] {
  flipped = Point { x: @half.x, y: -@half.y }
  [@center - @half, @center + flipped, @center + @half, @center - flipped]
}

// Everything within `radius` of a straight line. With both ends in one place, it's a disc.
pub data Bar { from: Point, to: Point, radius: F64 }

// `at` is on the block, and `push` points there from the bar's center line.
pub data Contact { at: Point, push: Point }

// The point of the bar's center line that's nearest to `point`.
pub fn Bar.nearest_to(self, point: Point) -> Point {
  along = @to - @from
  if along.dot(along) == 0.0 { return @from }
  @from.toward(@to, ((point - @from).dot(along) / along.dot(along)).clamp(0.0, 1.0))
}

// Where the bar presses hardest on the block, or none if they're apart.
pub fn Bar.contact(self, block: Block) -> Contact? {
  if @is_far_from(block) { return none }
  if @entry_into(block) is some(at) { return Contact { at, push: Point {} } }

  // A line and a block that don't cross are closest at an end of one or a corner of the other.
  var closest = @approach(block.nearest_to(@from))
  closest = closer(closest, @approach(block.nearest_to(@to)))
  for corner in block.corners() { closest = closer(closest, @approach(corner)) }

  if closest.push.length() <= @radius { closest } else { none }
}

// A quick test that rules out most blocks: they're wholly to one side of the bar.
fn Bar.is_far_from(self, block: Block) -> Bool {
  block.center.x + block.half.x < min(@from.x, @to.x) - @radius
    or block.center.x - block.half.x > max(@from.x, @to.x) + @radius
    or block.center.y + block.half.y < min(@from.y, @to.y) - @radius
    or block.center.y - block.half.y > max(@from.y, @to.y) + @radius
}

// Whether the bar is wholly above or below the row of squares whose centers are at `y`.
pub fn Bar.is_wide_of_row(self, y: F64) -> Bool {
  claim every block: Block {
    if result and identical(block.center.y, y) and y.abs() <= 1e19 and 0.0 <= block.half.y <= 0.5 {
      @contact(block) is none
    }
  }

  prove every half: F64 {
    if y.abs() <= 1e19 and 0.0 <= half <= 0.5 { y + half <= y + 0.5 and y - half >= y - 0.5 }
  }

  y + 0.5 < min(@from.y, @to.y) - @radius or y - 0.5 > max(@from.y, @to.y) + @radius
}

fn Bar.approach(self, at: Point) -> Contact { Contact { at, push: at - @nearest_to(at) } }

fn closer(first: Contact, second: Contact) -> Contact {
  if second.push.dot(second.push) < first.push.dot(first.push) { second } else { first }
}

// The first point of the center line that's inside the block.
fn Bar.entry_into(self, block: Block) -> Point? {
  (start, along) = (@from - block.center, @to - @from)
  (enters_x, leaves_x) = try stretch_within(start.x, along.x, block.half.x)
  (enters_y, leaves_y) = try stretch_within(start.y, along.y, block.half.y)
  enters = max(0.0, max(enters_x, enters_y))
  if enters <= min(1.0, min(leaves_x, leaves_y)) { @from.toward(@to, enters) } else { none }
}

// The shares of a journey between which a number is within `half` of zero.
fn stretch_within(start: F64, change: F64, half: F64) -> (F64, F64)? {
  if change == 0.0 {
    return if start.abs() <= half { (0.0, 1.0) } else { none }
  }

  (first, second) = ((-half - start) / change, (half - start) / change)
  (min(first, second), max(first, second))
}
