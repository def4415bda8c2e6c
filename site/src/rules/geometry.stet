// Shapes on the ground, and where they touch. Lengths are in grid squares, and y points down.

pub data Point { x: F64 = 0.0, y: F64 = 0.0 }
pub Point is vector

pub fn Point.dot(self, other: Point) -> F64 { @x * other.x + @y * other.y }
pub fn Point.length(self) -> F64 { @dot(self).sqrt() }
pub fn Point.angle(self) -> F64 { @y.atan2(@x) }

pub fn Point.squared_distance(self, other: Point) -> F64 {
  (@x - other.x) * (@x - other.x) + (@y - other.y) * (@y - other.y)
}

// Claims about rounding only hold on a map of a sensible size.
pub spec fn Point.is_modest(self) -> Bool { @x.abs() <= 5000.0 and @y.abs() <= 5000.0 }

// The point that's this share of the way to `other`.
pub fn Point.toward(self, other: Point, share: F64) -> Point {
  Point { x: @x + (other.x - @x) * share, y: @y + (other.y - @y) * share }
}

// A rectangle that's lined up with the grid. It reaches `half` to each side of its center.
pub data Block { center: Point, half: Point }

pub fn Block.square(center: Point, half: F64) -> Block {
  Block { center, half: Point { x: half, y: half } }
}

pub fn Block.nearest_to(self, point: Point) -> Point {
  claim if @is_modest() and point.is_modest() { @holds(result, 1e-6) }

  Point {
    x: point.x.clamp(@center.x - @half.x, @center.x + @half.x),
    y: point.y.clamp(@center.y - @half.y, @center.y + @half.y),
  }
}

pub spec fn Block.is_modest(self) -> Bool {
  @center.is_modest() and 0.0 <= @half.x <= 1.0 and 0.0 <= @half.y <= 1.0
}

// Whether a point is on the block, once that has grown by `margin` on each side.
pub spec fn Block.holds(self, point: Point, margin: F64) -> Bool {
  (point.x - @center.x).abs() <= @half.x + margin
    and (point.y - @center.y).abs() <= @half.y + margin
}

fn Block.corners(self) -> [Point; 4] {
  claim if @is_modest() {
    every corner in result { @holds(corner, 1e-6) }
  }

  flipped = Point { x: @half.x, y: -@half.y }
  [@center - @half, @center + flipped, @center + @half, @center - flipped]
}

// Everything within `radius` of a straight line. With both ends in one place, it's a disc.
pub data Bar { from: Point, to: Point, radius: F64 }

// `at` is on the block, and `push` points there from the bar's center line.
pub data Contact { at: Point, push: Point }

pub spec fn Bar.is_modest(self) -> Bool {
  @from.is_modest() and @to.is_modest() and 0.0 <= @radius <= 1.0
}

// Whether a point is within the bar's radius of some point on its center line.
pub spec fn Bar.reaches(self, point: Point) -> Bool {
  any share: F64 {
    0.0 <= share <= 1.0 and (point - @from.toward(@to, share)).length() <= @radius
  }
}

// The point of the bar's center line that's nearest to `point`.
pub fn Bar.nearest_to(self, point: Point) -> Point { @from.toward(@to, @share_nearest_to(point)) }

fn Bar.share_nearest_to(self, point: Point) -> F64 {
  claim 0.0 <= result <= 1.0

  along = @to - @from
  share = (point - @from).dot(along) / along.dot(along)

  // A disc has no length, so its share is NaN, and counts as 0.
  if share >= 1.0 { 1.0 } else if share > 0.0 { share } else { 0.0 }
}

// Where the bar presses hardest on the block, or none if they're apart.
pub fn Bar.contact(self, block: Block) -> Contact? {
  if @is_far_from(block) { return none }
  if @entry_into(block) is some(at) { return Contact { at, push: Point {} } }
  closest = @closest_approach(block)
  if closest.push.length() <= @radius { closest } else { none }
}

// A line and a block that don't cross are closest at an end of one or a corner of the other.
fn Bar.closest_approach(self, block: Block) -> Contact {
  claim identical(result, @approach(result.at))
  claim if @is_modest() and block.is_modest() { block.holds(result.at, 1e-6) }

  var closest = closer(@approach(block.nearest_to(@from)), @approach(block.nearest_to(@to)))
  for corner in block.corners() { closest = closer(closest, @approach(corner)) }

  closest
}

pub spec fn Bar.meets(self, block: Block, at: Point) -> Bool {
  @contact(block) is some(contact) and identical(contact.at, at)
}

// A contact is never made up: its point is on the block, and on the bar.
pub proof fn contact_is_on_both(bar: Bar, block: Block) {
  require bar.is_modest(), block.is_modest()
  claim if bar.contact(block) is some(contact) {
    block.holds(contact.at, 1e-6) and bar.reaches(contact.at)
  }
}

// A quick test that rules out most blocks: they're wholly to one side of the bar.
fn Bar.is_far_from(self, block: Block) -> Bool {
  block.center.x + block.half.x < min(@from.x, @to.x) - @radius
    or block.center.x - block.half.x > max(@from.x, @to.x) + @radius
    or block.center.y + block.half.y < min(@from.y, @to.y) - @radius
    or block.center.y - block.half.y > max(@from.y, @to.y) + @radius
}

// Whether the bar is wholly above or below the row of squares whose centers are at `y`.
pub fn Bar.is_wide_of_row(self, y: F64) -> Bool {
  claim every block: Block {
    if result and identical(block.center.y, y) and y.abs() <= 1e19 and 0.0 <= block.half.y <= 0.5 {
      @contact(block) is none
    }
  }

  prove every half: F64 {
    if y.abs() <= 1e19 and 0.0 <= half <= 0.5 { y + half <= y + 0.5 and y - half >= y - 0.5 }
  }

  y + 0.5 < min(@from.y, @to.y) - @radius or y - 0.5 > max(@from.y, @to.y) + @radius
}

fn Bar.approach(self, at: Point) -> Contact { Contact { at, push: at - @nearest_to(at) } }

fn closer(first: Contact, second: Contact) -> Contact {
  if second.push.dot(second.push) < first.push.dot(first.push) { second } else { first }
}

// The first point of the center line that's inside the block.
fn Bar.entry_into(self, block: Block) -> Point? {
  claim if @is_modest() and block.is_modest() and result is some(at) {
    block.holds(at, 1e-6) and @reaches(at)
  }

  (start, along) = (@from - block.center, @to - @from)
  (enters_x, leaves_x) = try stretch_within(start.x, along.x, block.half.x)
  (enters_y, leaves_y) = try stretch_within(start.y, along.y, block.half.y)
  enters = max(0.0, max(enters_x, enters_y))
  if not (enters <= min(1.0, min(leaves_x, leaves_y))) { return none }
  proof if @is_modest() and block.is_modest() {
    stays_within(@from.x, @to.x, block.center.x, block.half.x, enters)
    stays_within(@from.y, @to.y, block.center.y, block.half.y, enters)
    at = @from.toward(@to, enters)
    prove (at - at).length() <= @radius
  }

  @from.toward(@to, enters)
}

// A number that's on its way from one place to another stays between them, and rounding makes
// little difference to how far it is from a block's center.
proof fn measured_from_center(from: F64, to: F64, center: F64, share: F64) {
  require from.abs() <= 5000.0, to.abs() <= 5000.0, center.abs() <= 5000.0, 0.0 <= share <= 1.0

  spec place = from + (to - from) * share
  claim min(from, to) - 1e-10 <= place <= max(from, to) + 1e-10
  claim ((place - center) - ((from - center) + (to - from) * share)).abs() <= 1e-10
  claim (from - center).abs() <= 20000.0 and (to - from).abs() <= 20000.0
}

// `entry_into` measures from the center of the block, and its answer is rounded another way.
proof fn stays_within(from: F64, to: F64, center: F64, half: F64, share: F64) {
  require from.abs() <= 5000.0, to.abs() <= 5000.0, center.abs() <= 5000.0, 0.0 <= share <= 1.0
  require 0.0 <= half <= 1.0, ((from - center) + (to - from) * share).abs() <= half + 1e-8
  claim ((from + (to - from) * share) - center).abs() <= half + 1e-6
}

// The shares of a journey between which a number is within `half` of zero.
fn stretch_within(start: F64, change: F64, half: F64) -> (F64, F64)? {
  spec is_modest = start.abs() <= 20000.0 and change.abs() <= 20000.0 and 0.0 <= half <= 1.0
  claim if is_modest and result is some((first, last)) {
    every share: F64 {
      if 0.0 <= share <= 1.0 and first <= share <= last {
        (start + change * share).abs() <= half + 1e-8
      }
    }
  }

  claim if is_modest {
    every share: F64 {
      if 0.0 <= share <= 1.0 and (start + change * share).abs() <= half - 1e-8 {
        result is some((first, last)) and first <= share <= last
      }
    }
  }

  // A change this small is too little to divide by, or to matter.
  if change.abs() < 1e-9 {
    return if start.abs() <= half { (0.0, 1.0) } else { none }
  }

  (first, second) = ((-half - start) / change, (half - start) / change)
  (min(first, second), max(first, second))
}

// A bar whose center line has a point inside a block is always found to touch it.
pub proof fn crossing_is_contact(bar: Bar, block: Block, share: F64) {
  require bar.is_modest(), block.is_modest()
  require 0.0 <= share <= 1.0, block.holds(bar.from.toward(bar.to, share), -1e-7)
  claim bar.contact(block) is not none

  measured_from_center(bar.from.x, bar.to.x, block.center.x, share)
  measured_from_center(bar.from.y, bar.to.y, block.center.y, share)
  prove not bar.is_far_from(block)

  (start, along) = (bar.from - block.center, bar.to - bar.from)
  prove (start.x + along.x * share).abs() <= block.half.x - 1e-8
  prove (start.y + along.y * share).abs() <= block.half.y - 1e-8
  prove stretch_within(start.x, along.x, block.half.x) is some((first, last))
    and first <= share <= last
  prove stretch_within(start.y, along.y, block.half.y) is some((first, last))
    and first <= share <= last
  prove bar.entry_into(block) is not none
}
