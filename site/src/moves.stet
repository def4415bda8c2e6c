// Plays out one move, pose by pose, and decides whether it can be made.
import ./grid { Square }
import ./maps { Position }
import ./refusals { Obstacle, Refusal }
import ./rig { Part, Rig }
import ./shoves
import ./steering { Move }
import ./village { Ground, Village }

// `frames` are the positions that the move goes through, beginning with the one that it starts in.
// If it's refused, they stop just short of the trouble.
pub data Swing { frames: List<Position>, refusal: Refusal? } where frames.size > 0

pub fn Swing.last(self) -> read Position { @frames[@frames.size - 1] }

// The blade has to go up the hill tip first, so it's the front carrier that has to get there.
pub fn has_arrived(village: Village, position: Position) -> Bool {
  position.rig.front.at == village.hill_road.center()
}

pub fn attempt(village: Village, start: Position, move: Move) -> Swing {
  var frames: List<Position> = [start]
  play_out(village, start, move, edit frames) catch refusal { return Swing { frames, refusal } }

  Swing { frames, refusal: none }
}

fn play_out(village: Village, start: Position, move: Move, edit frames: List<Position>) {
  marker = steering.destination(village, start.props, start.rig, move)
  var now = start
  while now.rig.carrier(move.end).at != marker.center() {
    for pose in steering.next_leg(village, now.props, now.rig, move) {
      check_ground(village, pose)
      now = Position { rig: pose, props: shoves.shove_all(village, now.props, now.rig, pose) }
      frames.push(now)
    }
  }
}

table obstacle_on(ground: Ground) -> Obstacle? {
  :house => :house
  :tree  => :tree
  :wall  => :wall
  else   => none
}

// Fails if the rig touches anything that's fixed, apart from low things under its ends.
fn check_ground(village: Village, rig: Rig) {
  (first, last) = squares_near(rig)
  for row in first.row..=last.row {
    for column in first.column..=last.column { check_square(village, rig, Square { column, row }) }
  }
}

// The corners of a rectangle of squares that the rig lies within.
fn squares_near(rig: Rig) -> (Square, Square) {
  (tip, root) = (Square.around(rig.tip()), Square.around(rig.root()))
  (
    Square { column: min(tip.column, root.column) - 1, row: min(tip.row, root.row) - 1 },
    Square { column: max(tip.column, root.column) + 1, row: max(tip.row, root.row) + 1 },
  )
}

fn check_square(village: Village, rig: Rig, square: Square) {
  ground = village.ground_at(square) else return
  obstacle = obstacle_on(ground) else return
  if rig.outline().is_far_from(ground.block_at(square)) { return }
  for part in Part.all {
    if part.is_overhang and ground.height == :low { continue }
    if rig.shape_of(part).contact(ground.block_at(square)) is some(contact) {
      fail Refusal { reason: :hits(part, obstacle), at: contact.at }
    }
  }
}
