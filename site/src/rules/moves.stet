// Plays out one move, pose by pose, and decides whether it can be made.
import ./clearance { is_clear }
import ./grid { Square }
import ./maps { Position }
import ./refusals { Refusal }
import ./shoves { are_fairly_shoved, are_well_placed, halvings }
import ./rig { Rig }
import ./steering { Move }
import ./village { Village }

// `frames` are the positions that the move goes through, beginning with the one that it starts in.
// If it's refused, they stop just short of the trouble.
pub data Swing { frames: List<Position>, refusal: Refusal? } where frames.size > 0

pub fn Swing.last(self) -> read Position { @frames[@frames.size - 1] }

// The front carrier has to stop on the hill road. The rig may face either way, so it can reverse
// there.
pub fn has_arrived(village: Village, position: Position) -> Bool {
  position.rig.front.at == village.hill_road?.center()
}

// Each pose of a swing is close to the one before it, is clear of what's fixed, and moves just the
// props that it touches.
spec fn is_fair_step(village: Village, before: Position, after: Position) -> Bool {
  opaque

  are_close(before.rig, after.rig)
    and is_clear(village, after.rig)
    and are_fairly_shoved(before.rig, after.rig, before.props, after.props)
}

// A carrier can't go on from `last`, or else the rig would meet something within a step of there.
spec fn has_cause(village: Village, last: Position, move: Move, refusal: Refusal) -> Bool {
  steering.is_stuck(village, last.props, last.rig, move, refusal)
    or any pose: Rig { is_blocked(village, last, pose, refusal) }
}

spec fn is_blocked(village: Village, last: Position, pose: Rig, refusal: Refusal) -> Bool {
  opaque

  are_close(last.rig, pose)
    and (clearance.is_a_real_hit(village, pose, refusal)
      or any prop in last.props { shoves.is_in_the_way(prop, last.rig, pose, refusal) })
}

// Neither end of the blade goes as much as a tenth of a square.
spec fn are_close(before: Rig, after: Rig) -> Bool {
  before.tip().squared_distance(after.tip()) < 0.01
    and before.root().squared_distance(after.root()) < 0.01
}

spec fn next_marker(start: Position, move: Move) -> Square {
  Square.ahead_of(start.rig.carrier(move.end).at, move.heading)
}

pub fn attempt(village: Village, start: Position, move: Move) -> Swing {
  claim identical(result.frames[0], start)

  claim every index in 1..result.frames.size {
    is_fair_step(village, result.frames[index - 1], result.frames[index])
  }

  // A move that's made leaves its carrier on the next marker.
  claim if result.refusal is none {
    result.last().rig.carrier(move.end).at == next_marker(start, move).center()
  }

  claim if result.refusal is some(refusal) { has_cause(village, result.last(), move, refusal) }

  // No prop is lost, or ends up on another, or on a wall, a pond, a tree or a house.
  claim result.last().props.size == start.props.size
  claim if are_well_placed(village, start.props) { are_well_placed(village, result.last().props) }

  var frames: List<Position> = [start]
  play_out(village, start, move, edit frames) catch refusal { return Swing { frames, refusal } }

  Swing { frames, refusal: none }
}

fn play_out(village: Village, start: Position, move: Move, edit frames: List<Position>) {
  proved require frames.size == 1 and identical(frames[0], start)
  claim is_sound(village, start, frames)
  claim if fails refusal {
    frames.size > 0 and has_cause(village, frames[frames.size - 1], move, refusal)
  }

  claim if succeeds {
    frames.last()?.rig.carrier(move.end).at == next_marker(start, move).center()
  }

  marker = steering.destination(village, start.props, start.rig, move)
  while frames[frames.size - 1].rig.carrier(move.end).at != marker.center() {
    invariant is_sound(village, start, frames)

    now = frames[frames.size - 1]
    for pose in steering.next_leg(village, now.props, now.rig, move) {
      invariant is_sound(village, start, frames)

      before = frames[frames.size - 1]
      after = advanced(village, before, pose) catch refusal {
        fail first_refusal(village, before, pose, refusal)
      }

      frames.push(after)
    }
  }
}

fn advanced(village: Village, before: Position, pose: Rig) -> Position {
  claim if succeeds { is_fair_step(village, before, result) }
  claim if fails refusal { is_blocked(village, before, pose, refusal) }

  if not before.rig.is_a_step_from(pose) { panic("the poses of a swing are close together") }
  clearance.check_clear(village, pose)
  Position { rig: pose, props: shoves.shove_all(village, before.props, before.rig, pose) }
}

// What stops the rig first on its way to a pose that's refused. In that pose it has gone on a
// little, so it may be touching other things, or the same thing in another place.
fn first_refusal(village: Village, before: Position, refused: Rig, latest: Refusal) -> Refusal {
  proved require is_blocked(village, before, refused, latest)
  claim any pose: Rig { is_blocked(village, before, pose, result) }

  var clear = 0.0, stopped = 1.0, first = latest
  for _ in 0..halvings {
    invariant any pose: Rig { is_blocked(village, before, pose, first) }

    share = (clear + stopped) / 2.0
    pose =
      before.rig.partway_to(refused, share) else panic("both ends are in reach between two poses")
    _ = advanced(village, before, pose) catch earlier {
      (stopped, first) = (share, earlier)
      continue
    }

    clear = share
  }

  first
}

// What `attempt` promises, said of the frames so far.
spec fn is_sound(village: Village, start: Position, frames: [Position]) -> Bool {
  last = frames.last() else return false
  identical(frames[0], start)
    and last.props.size == start.props.size
    and (not are_well_placed(village, start.props) or are_well_placed(village, last.props))
    and every index in 1..frames.size { is_fair_step(village, frames[index - 1], frames[index]) }
}
