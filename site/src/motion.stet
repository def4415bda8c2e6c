// What's on the screen while it catches up with the game. The rules make a move at once, and this
// plays its frames afterward, so a quick player never has to wait.
import math { pi, tau }
import ./rules/geometry { Point }
import ./rules/maps { Position }
import ./rules/moves
import ./rules/props { Prop }
import ./rules/rig { Carrier, End }
import ./rules/steering
import ./rules/village { Village }

// The reel runs faster the further behind it is, and slows down as it comes to its end.
const slowest_frames_a_second = 45.0
const catch_up_rate = 6.0

// How quickly props and wheels settle into their places.
const settling_rate = 16.0

pub data Pose { at: Point, angle: F64 }

pub fn pose_of(prop: Prop) -> Pose {
  match prop {
    :wagon(square) => Pose { at: square.center(), angle: 0.0 }
    :gate(post, heading) | :signpost(post, _, heading) => Pose {
      at: post.center(),
      angle: heading.vector().angle(),
    }
  }
}

pub type Motion {
  pub readonly shown: Position,
  pub readonly prop_poses: List<Pose>,
  wheel_angles: List<F64>,
  reel: Deque<Position>,
  frames_due: F64 = 0.0,
}

pub fn Motion.new(position: Position) -> Motion {
  Motion {
    shown: position,
    prop_poses: position.props.map(pose_of),
    wheel_angles: End.all.map(end => wheel_angle_of(position.rig.carrier(end))),
    reel: Deque(),
  }
}

fn wheel_angle_of(carrier: Carrier) -> F64 {
  if carrier.axis == :across { 0.0 } else { pi / 2.0 }
}

pub fn Motion.carrier_pose(self, end: End) -> Pose {
  Pose { at: @shown.rig.carrier(end).at, angle: @wheel_angles[Int(end)] }
}

pub fn Motion.is_playing(self) -> Bool { @reel.size > 0 }

pub fn Motion.play(edit self, frames: [Position]) {
  for frame in frames { @reel.push_back(frame) }
}

// Moves the picture on, and returns the props that were knocked meanwhile.
pub fn Motion.advance(edit self, seconds: F64) -> List<Prop> {
  before = @shown.props
  @frames_due += seconds * max(slowest_frames_a_second, F64(@reel.size) * catch_up_rate)
  while @frames_due >= 1.0 and @reel.pop_front() is some(frame) {
    @shown = frame
    @frames_due -= 1.0
  }

  if not @is_playing() { @frames_due = 0.0 }
  @settle(1.0 - (-settling_rate * seconds).exp())
  @shown.props.filter(prop => not before.has(prop))
}

fn Motion.settle(edit self, share: F64) {
  for index, prop in @shown.props {
    (now, wanted) = (@prop_poses[index], pose_of(prop))

    // A gate or a signpost turns the short way round.
    turn = (wanted.angle - now.angle + pi).floor_mod(tau) - pi
    @prop_poses[index] = Pose {
      at: now.at.toward(wanted.at, share),
      angle: now.angle + turn * share,
    }
  }

  for end in End.all {
    edit angle = @wheel_angles[Int(end)]
    angle += (wheel_angle_of(@shown.rig.carrier(end)) - angle) * share
  }
}

// The frames that lead from one position to another, if they're a move apart in either direction,
// as they are after an undo or a redo. Otherwise the picture just jumps.
pub fn frames_between(village: Village, from: Position, to: Position) -> List<Position> {
  if frames_of_move(village, from, to) is some(frames) { return frames }
  if frames_of_move(village, to, from) is some(frames) { return frames.reversed() }
  [to]
}

fn frames_of_move(village: Village, from: Position, to: Position) -> List<Position>? {
  for move in steering.moves_on_offer(village, from.rig) {
    swing = moves.attempt(village, from, move)
    if swing.refusal is none and swing.last() == to { return swing.frames }
  }

  none
}
