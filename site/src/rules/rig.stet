// The blade and the two carriers that it rides on.
import ./geometry { Bar, Point }
import ./grid { Axis, Heading, Square }

// The distance between the carriers. The tip overhangs the front one by two squares, and the root
// overhangs the rear one by one.
pub const span = 3.0
pub const blade_length = 6.0

// No map comes near this size, which keeps rounding errors too small to matter.
const furthest = 1000.0

pub table End | other: End {
  front       | :rear
  rear        | :front
}

// A carrier's wheels line up with the lane that it last rolled along.
pub data Carrier { at: Point, axis: Axis }

// This is none while the carrier is between two markers.
pub fn Carrier.marker(self) -> Square? {
  square = Square.around(@at)
  if square.center() == @at { square } else { none }
}

// Other files can't build or change a Rig, so only the functions here have to keep its length.
pub type Rig { pub readonly front: Carrier, pub readonly rear: Carrier }
  claim is_in_range(@front.at) and is_in_range(@rear.at)
  claim are_a_span_apart(@front.at, @rear.at)

spec fn are_a_span_apart(first: Point, second: Point) -> Bool {
  (first.squared_distance(second) - 9.0).abs() <= 1e-9
}

// Whatever the carriers do, the blade is six squares long.
pub proof fn blade_keeps_its_length(rig: Rig) {
  claim (rig.tip().squared_distance(rig.root()) - 36.0).abs() <= 1e-6
}

fn is_in_range(point: Point) -> Bool { point.x.abs() <= furthest and point.y.abs() <= furthest }

// A rig that stands along a straight lane. It's none unless the squares are a span apart.
pub fn Rig.parked(front: Square, rear: Square) -> Rig? {
  (ahead, behind) = (front.center(), rear.center())
  if not is_in_range(ahead) or not is_in_range(behind) { return none }
  if ahead.squared_distance(behind) != span * span { return none }
  axis = Heading.nearest_to(ahead - behind).axis
  Rig { front: Carrier { at: ahead, axis }, rear: Carrier { at: behind, axis } }
}

pub fn Rig.carrier(self, end: End) -> Carrier {
  if end == :front { @front } else { @rear }
}

pub fn Rig.tip(self) -> Point { @rear.at.toward(@front.at, 5.0 / 3.0) }
pub fn Rig.root(self) -> Point { @rear.at.toward(@front.at, -1.0 / 3.0) }

// Puts one carrier where `leader` is, and rolls the other along the line of `heading` until they're
// a span apart again. It's none if that line is out of reach.
pub fn Rig.led_by(self, end: End, leader: Carrier, heading: Heading) -> Rig? {
  at = try place_to_follow(leader.at, @carrier(end.other).at, @carrier(end).at, heading)
  follower = Carrier { at, axis: heading.axis }
  if end == :front {
    Rig { front: leader, rear: follower }
  } else {
    Rig { front: follower, rear: leader }
  }
}

// Whether both ends of the blade are less than a tenth of a square from where they are in `next`.
pub fn Rig.is_a_step_from(self, next: Rig) -> Bool {
  @tip().squared_distance(next.tip()) < 0.01 and @root().squared_distance(next.root()) < 0.01
}

// A pose that the rig passes through on its way to `next`, while both carriers go straight.
pub fn Rig.partway_to(self, next: Rig, share: F64) -> Rig? {
  (front, rear) = (next.front.at - @front.at, next.rear.at - @rear.at)
  (faster, trailing) = if front.length() >= rear.length() {
    (End.front, rear)
  } else {
    (End.rear, front)
  }

  leader = next.carrier(faster)
  at = @carrier(faster).at.toward(leader.at, share)
  @led_by(faster, Carrier { ..leader, at }, Heading.nearest_to(trailing))
}

// A line has two places that are a span from the leader. The follower takes the one on the side
// that it was on, and if the two were level, the one that it's heading for.
fn place_to_follow(
  leader: Point,
  follower: Point,
  leader_before: Point,
  heading: Heading,
) -> Point? {
  claim if result is some(place) {
    is_in_range(leader)
      and is_in_range(place)
      and are_a_span_apart(place, leader)
      and are_a_span_apart(leader, place)
  }

  if not is_in_range(leader) or not is_in_range(follower) { return none }
  is_ahead = (follower - leader_before).dot(heading.vector()) >= 0.0
  is_greater = is_ahead == (heading is :east | :south)
  place = match heading.axis {
    :across => Point {
      x: try along_lane(leader.x, follower.y - leader.y, is_greater),
      y: follower.y,
    }
    :down => Point { x: follower.x, y: try along_lane(leader.y, follower.x - leader.x, is_greater) }
  }

  if not is_in_range(place) { return none }
  prove (place.squared_distance(leader) - 9.0).abs() <= 2e-10
  proof distance_is_mutual(place, leader)
  place
}

// With floats, measuring from the other end isn't obviously the same sum.
proof fn distance_is_mutual(first: Point, second: Point) {
  require is_in_range(first), is_in_range(second)
  require (first.x - second.x).abs() <= 4.0, (first.y - second.y).abs() <= 4.0
  claim (first.squared_distance(second) - second.squared_distance(first)).abs() <= 1e-10

  (across, down) = (first.x - second.x, first.y - second.y)
  (back, up) = (second.x - first.x, second.y - first.y)
  prove (across + back).abs() <= 1e-12 and (down + up).abs() <= 1e-12
}

// By Pythagoras, how far along a lane to stand, if the leader is `aside` from that lane.
fn along_lane(leader: F64, aside: F64, is_greater: Bool) -> F64? {
  proved require leader.abs() <= furthest
  claim if result is some(place) {
    aside.abs() <= span
      and (place - leader).abs() <= 4.0
      and ((place - leader) * (place - leader) + aside * aside - 9.0).abs() <= 1e-10
  }

  if not (aside.abs() <= span) { return none }
  gap = other_side(aside)
  place = if is_greater { leader + gap } else { leader - gap }
  proof rounding_is_harmless(gap, place - leader, aside)
  place
}

// Adding the gap to the leader's place rounds it a little, but not enough to change the span.
proof fn rounding_is_harmless(gap: F64, rounded: F64, aside: F64) {
  require 0.0 <= gap <= 3.1, aside.abs() <= span, rounded.abs() <= 4.0
  require (gap * gap + aside * aside - 9.0).abs() <= 1e-12
  require (rounded - gap).abs() <= 1e-12 or (rounded + gap).abs() <= 1e-12
  claim (rounded * rounded + aside * aside - 9.0).abs() <= 1e-10
}

// The third side of a right triangle whose longest side is the span.
fn other_side(side: F64) -> F64 {
  proved require side.abs() <= span
  claim 0.0 <= result <= 3.1 and (result * result + side * side - 9.0).abs() <= 1e-12

  max(span * span - side * side, 0.0).sqrt()
}

// The two ends ride high. The rest is slung low, and can't pass over anything.
pub table Part  | is_overhang: Bool {
  tip           | true
  root          | true
  girder        | false
  front_carrier | false
  rear_carrier  | false
}

pub fn Rig.shape_of(self, part: Part) -> Bar {
  claim result.is_modest() and result.radius >= 0.14

  match part {
    :tip => Bar { from: @front.at, to: @tip(), radius: 0.14 }
    :root => Bar { from: @rear.at, to: @root(), radius: 0.2 }
    :girder => Bar { from: @rear.at, to: @front.at, radius: 0.24 }
    :front_carrier => Bar { from: @front.at, to: @front.at, radius: 0.4 }
    :rear_carrier => Bar { from: @rear.at, to: @rear.at, radius: 0.4 }
  }
}
