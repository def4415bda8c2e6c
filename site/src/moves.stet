// Plays out one move, pose by pose, and decides whether it can be made.
import ./clearance { is_clear_of_houses }
import ./maps { Position }
import ./refusals { Refusal }
import ./shoves
import ./steering { Move }
import ./village { Village }

// `frames` are the positions that the move goes through, beginning with the one that it starts in.
// If it's refused, they stop just short of the trouble.
pub data Swing { frames: List<Position>, refusal: Refusal? } where frames.size > 0

pub fn Swing.last(self) -> read Position { @frames[@frames.size - 1] }

// The blade has to go up the hill tip first, so it's the front carrier that has to get there.
pub fn has_arrived(village: Village, position: Position) -> Bool {
  position.rig.front.at == village.hill_road.center()
}

pub fn attempt(village: Village, start: Position, move: Move) -> Swing {
  // No part of the rig touches a house, at any pose along the swing.
  claim every index in 1..result.frames.size {
    is_clear_of_houses(village, result.frames[index].rig)
  }

  var frames: List<Position> = [start]
  play_out(village, start, move, edit frames) catch refusal { return Swing { frames, refusal } }

  Swing { frames, refusal: none }
}

fn play_out(village: Village, start: Position, move: Move, edit frames: List<Position>) {
  claim frames.size >= old frames.size
  claim every index in old frames.size..frames.size {
    is_clear_of_houses(village, frames[index].rig)
  }

  marker = steering.destination(village, start.props, start.rig, move)
  var now = start
  while now.rig.carrier(move.end).at != marker.center() {
    for pose in steering.next_leg(village, now.props, now.rig, move) {
      clearance.check_clear(village, pose)
      now = Position { rig: pose, props: shoves.shove_all(village, now.props, now.rig, pose) }
      frames.push(now)
    }
  }
}
