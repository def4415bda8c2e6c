import ./driving { drive, places }
import ./levels
import ./maps { Position }
import ./moves { Swing }
import ./refusals { Reason }
import ./ruler { Spot }
import ./tour { first_fault }

const corner = """
  +R++F
  ....+
  ....+
  ....+
  ....X
  """

test "on a straight lane, both carriers go one marker" {
  expect places(drive(corner, "Fw")) == "3,0 0,0"
  expect places(drive(corner, "Rw Re")) == "4,0 1,0"
}

test "round a corner, the rear rolls to wherever keeps the distance" {
  // The rear is the square root of 8 from the corner, then the root of 5, and then on it.
  expect places(drive(corner, "Fs")) == "4,1 1.17,0"
  expect places(drive(corner, "Fs Fs")) == "4,2 1.76,0"
  expect places(drive(corner, "Fs Fs Fs")) == "4,3 4,0"
  expect places(drive(corner, "Fs Fs Fs Fs")) == "4,4 4,1"
}

test "driving the rear pushes the front round a bend, and past two markers" {
  expect places(drive(corner, "Re")) == "4,2.24 2,0"
}

test "a carrier that's between markers goes to the next one, either way" {
  expect places(drive(corner, "Fs Re")) == "4,2.24 2,0"
  expect places(drive(corner, "Fs Rw")) == "4,0 1,0"
  expect drive(corner, "Fs Rs").refusal?.reason == :no_lane(:rear)
}

test "neither carrier leaves the lanes" {
  expect drive(corner, "Fe").refusal?.reason == :no_lane(:front)
  expect drive(corner, "Fw Fw").refusal?.reason == :cannot_follow(:rear)
}

test "a follower goes straight over a crossroads, and stops at a fork" {
  expect places(drive("...+.\nR++FX\n...+.", "Re")) == "4,1 1,1"
  expect drive("...+\nR++F\n...X", "Re").refusal?.reason == :fork(:front)
}

test "on two lanes side by side, the rig travels crabwise" {
  map = """
    R++F+++
    ...+...
    ...+++X
    """
  expect places(drive(map, "Fs Fs Fe Fe Fe")) == "6,2 3.76,0"
}

test "a signpost binds the driver, and turns the follower" {
  map = """
    ......s.
    R++F+v++
    .....+..
    .....+..
    .....X..
    """
  expect drive(map, "Fe Fe Fe").refusal?.reason == :against_sign(:front)
  expect drive(map, "Fe Fe Rw").refusal?.reason == :against_sign(:front)
  expect places(drive(map, "Fe Fe Re")) == "5,3.24 3,1"
}

// The rest of this file is a plain model of the steering. It finds the follower's way by nudging
// both carriers and measuring.

fn nudged(carrier: Carrier, way: Heading, length: F64) -> Spot {
  Spot { x: carrier.at.x + F64(way.columns) * length, y: carrier.at.y + F64(way.rows) * length }
}

fn leads_on(village: Village, carrier: Carrier, way: Heading) -> Bool {
  Spot { x, y } = nudged(carrier, way, 1e-6)
  (x == x.round() or y == y.round())
    and [(x.floor(), y.floor()), (x.ceil(), y.ceil())].all(
      ((column, row)) => village.has(:lane, Square {
        column: column.to_int_clamped(),
        row: row.to_int_clamped(),
      })
    )
}

fn is_signed_otherwise(props: [Prop], carrier: Carrier, way: Heading) -> Bool {
  props.any(
    prop => prop is :signpost(_, junction, heading)
      and junction.center() == carrier.at
      and heading != way
  )
}

type Outcome = rolls(Heading) | stops(Reason)

fn modeled(village: Village, position: Position, move: Move) -> Outcome {
  (driver, follower) = (position.rig.carrier(move.end), position.rig.carrier(move.end.other))
  if not leads_on(village, driver, move.heading) { return :stops(:no_lane(move.end)) }
  if is_signed_otherwise(position.props, driver, move.heading) {
    return :stops(:against_sign(move.end))
  }

  driven = nudged(driver, move.heading, 1e-5)
  var ways = Heading.all.filter(way => {
    (before, after) =
      (driven.distance(nudged(follower, way, 0.0)), driven.distance(nudged(follower, way, 0.02)))
    leads_on(village, follower, way) and (way == move.heading or (before < 3.0) != (after < 3.0))
  })

  if ways.is_empty() { return :stops(:cannot_follow(move.end.other)) }
  ways.retain(way => not is_signed_otherwise(position.props, follower, way))
  if ways.is_empty() { return :stops(:against_sign(move.end.other)) }
  if ways.any(way => way.axis == follower.axis) { ways.retain(way => way.axis == follower.axis) }
  if ways.size == 1 { :rolls(ways[0]) } else { :stops(:fork(move.end.other)) }
}

fn has_gone(before: Carrier, after: Carrier, way: Heading) -> Bool {
  change = after.at - before.at
  change.dot(way.vector()) > 0.0
    and change.dot(way.clockwise.vector()) == 0.0
    and after.axis == way.axis
}

fn follows_the_model(village: Village, move: Move, swing: Swing) -> Bool {
  for step in 1..swing.frames.size {
    (before, after) = (swing.frames[step - 1].rig, swing.frames[step].rig)
    :rolls(way) = modeled(village, swing.frames[step - 1], move) else return false
    if step > 1 and before.carrier(move.end).marker() is not none { return false }
    if not has_gone(before.carrier(move.end), after.carrier(move.end), move.heading) {
      return false
    }

    if not has_gone(before.carrier(move.end.other), after.carrier(move.end.other), way) {
      return false
    }
  }

  rig = swing.last().rig
  refusal =
    swing.refusal else return swing.frames.size > 1 and rig.carrier(move.end).marker() is not none
  outcome = modeled(village, swing.last(), move)
  shown = match refusal.reason {
    :hits(_, _) | :jammed(_) => return outcome is :rolls(_)
    :no_lane(end) => rig.carrier(end).at + move.heading.vector() * 0.5
    :against_sign(end) | :cannot_follow(end) | :fork(end) => rig.carrier(end).at
  }

  outcome == :stops(refusal.reason) and refusal.at == shown
}

test "in every village, both carriers go and stop as a plain model says" {
  set_time_limit(120s)
  puzzle = levels.all[each(0..levels.all.size)].puzzle()
  expect first_fault(puzzle, (move, swing) => follows_the_model(puzzle.village, move, swing)) == ""
}
