// How the carriers travel, leaving aside what the blade might hit.
//
// A move is cut into legs. In a leg both carriers go straight, until one of them is at a marker.
// Lanes only meet at markers, so that's the only place where the follower has a choice to make.
import ./grid { Heading, Square }
import ./props { Prop, signed_way }
import ./refusals { Refusal }
import ./rig { Carrier, End, Rig }
import ./village { Village }

// A leg is checked at this many poses for each square that it covers. No part of the rig then moves
// as much as a tenth of a square unseen, and the thinnest part is nearly three tenths wide.
const poses_per_square = 24.0

pub data Move { end: End, heading: Heading }

// The moves that have a lane to take, whether or not something is in the way.
pub fn moves_on_offer(village: Village, rig: Rig) -> List<Move> {
  End.all.flat_map(end => lanes_from(village, rig.carrier(end))
    .map(heading => Move { end, heading }))
}

fn lanes_from(village: Village, carrier: Carrier) -> List<Heading> {
  claim every way: Heading { result.has(way) == has_lane(village, carrier, way) }

  if carrier.marker() is some(square) {
    Heading.all.filter(heading => village.has(:lane, square.next(heading)))
  } else {
    Heading.all.filter(heading => heading.axis == carrier.axis)
  }
}

spec fn has_lane(village: Village, carrier: Carrier, way: Heading) -> Bool {
  if carrier.marker() is some(square) {
    village.has(:lane, square.next(way))
  } else {
    way.axis == carrier.axis
  }
}

spec fn can_follow(village: Village, rig: Rig, move: Move, way: Heading) -> Bool {
  has_lane(village, rig.carrier(move.end.other), way) and keeps_distance(rig, move, way)
}

// The lanes and the signposts really are as the refusal says, for the carrier that it names.
pub spec fn is_stuck(
  village: Village,
  props: [Prop],
  rig: Rig,
  move: Move,
  refusal: Refusal,
) -> Bool {
  match refusal.reason {
    :no_lane(end) => end == move.end and not has_lane(village, rig.carrier(end), move.heading)
    :against_sign(end) => rig.carrier(end).marker() is some(square)
      and signed_way(props, square) is some(way)
      and if end == move.end {
        way != move.heading
      } else {
        not can_follow(village, rig, move, way)
      }
    :cannot_follow(end) => end != move.end
      and every way: Heading { not can_follow(village, rig, move, way) }
    :fork(end) => end != move.end and any first: Heading {
      any second: Heading {
        first != second
          and can_follow(village, rig, move, first)
          and can_follow(village, rig, move, second)
      }
    }
    else => false
  }
}

// The marker that a move takes its carrier to.
pub fn destination(village: Village, props: [Prop], rig: Rig, move: Move) -> Square {
  claim if fails refusal { is_stuck(village, props, rig, move, refusal) }

  driver = rig.carrier(move.end)
  if not lanes_from(village, driver).has(move.heading) {
    fail Refusal { reason: :no_lane(move.end), at: driver.at + move.heading.vector() * 0.5 }
  }

  if not obeys_signs(props, driver, move.heading) {
    fail Refusal { reason: :against_sign(move.end), at: driver.at }
  }

  Square.ahead_of(driver.at, move.heading)
}

fn obeys_signs(props: [Prop], carrier: Carrier, heading: Heading) -> Bool {
  square = carrier.marker() else return true
  (signed_way(props, square) else heading) == heading
}

// The poses that the rig goes through in the next leg of a move, not counting the one that it's in.
pub fn next_leg(village: Village, props: [Prop], rig: Rig, move: Move) -> List<Rig> {
  claim if fails refusal { is_stuck(village, props, rig, move, refusal) }

  following = Move { end: move.end.other, heading: way_to_follow(village, props, rig, move) }
  last = end_of_leg(rig, move, following)

  // Near a corner, one carrier races while the other barely moves. Even steps of the faster one
  // keep the steps of both small.
  (faster, slower) = if distance(rig, last, move.end) >= distance(rig, last, following.end) {
    (move, following)
  } else {
    (following, move)
  }

  (from, to) = (rig.carrier(faster.end).at, last.carrier(faster.end).at)
  steps = ((to - from).length() * poses_per_square).ceil()
  var poses = List<Rig>()
  for step in 1..steps.to_int_clamped() {
    leader = Carrier { at: from.toward(to, F64(step) / steps), axis: faster.heading.axis }
    poses.push(rig.led_by(faster.end, leader, slower.heading) else panic("both ends are in reach"))
  }

  poses.push(last)
  poses
}

// The follower keeps to its own lane if that will do, and otherwise takes the only one that will.
fn way_to_follow(village: Village, props: [Prop], rig: Rig, move: Move) -> Heading {
  claim if fails refusal { is_stuck(village, props, rig, move, refusal) }

  end = move.end.other
  follower = rig.carrier(end)
  workable = lanes_from(village, follower).filter(way => keeps_distance(rig, move, way))
  if workable.is_empty() {
    fail Refusal { reason: :cannot_follow(end), at: follower.at }
  }

  allowed = workable.filter(way => obeys_signs(props, follower, way))
  if allowed.is_empty() { fail Refusal { reason: :against_sign(end), at: follower.at } }

  own_lane = allowed.filter(way => way.axis == follower.axis)
  choices = if own_lane.is_empty() { allowed } else { own_lane }
  way = choices[0]
  prove every other in choices { can_follow(village, rig, move, other) }
  if choices.any(other => other != way) { fail Refusal { reason: :fork(end), at: follower.at } }
  way
}

// Going the driver's way always keeps the distance. At right angles to it, the follower has to back
// away from a driver that's coming closer, and close in on one that isn't.
fn keeps_distance(rig: Rig, move: Move, way: Heading) -> Bool {
  if way.axis == move.heading.axis { return way == move.heading }
  to_follower = rig.carrier(move.end.other).at - rig.carrier(move.end).at
  is_pushed = to_follower.dot(move.heading.vector()) > 0.0
  is_pushed == (to_follower.dot(way.vector()) >= 0.0)
}

// The pose in which the first of the two carriers gets to a marker.
fn end_of_leg(rig: Rig, driving: Move, following: Move) -> Rig {
  driver_first = at_next_marker(rig, driving, following.heading)
  follower_first = at_next_marker(rig, following, driving.heading)
  [driver_first, follower_first]
      .filter_map(pose => pose)
      .min_by(pose => distance(rig, pose, driving.end))
    else panic("a lane that keeps the distance does so as far as the next marker")
}

fn at_next_marker(rig: Rig, move: Move, other_way: Heading) -> Rig? {
  marker = Square.ahead_of(rig.carrier(move.end).at, move.heading)
  rig.led_by(move.end, Carrier { at: marker.center(), axis: move.heading.axis }, other_way)
}

fn distance(before: Rig, after: Rig, end: End) -> F64 {
  (after.carrier(end).at - before.carrier(end).at).length()
}
