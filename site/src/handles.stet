// What a pointer can take hold of on the board: an arrow beside a carrier, or the carrier itself.
import ./rules/geometry { Point }
import ./rules/rig { End, Rig }
import ./rules/steering { Move }

const arrow_distance = 0.72
const grab_radius = 0.65

// This is more than half a square, so a pointer between two markers doesn't pull a carrier to and
// fro.
const least_pull = 0.65

pub type Handle = arrow(Move) | carrier(End)

pub fn place_of(handle: Handle, rig: Rig) -> Point {
  match handle {
    :arrow(move) => rig.carrier(move.end).at + move.heading.vector() * arrow_distance
    :carrier(end) => rig.carrier(end).at
  }
}

pub fn handle_at(point: Point, rig: Rig, offered: [Move]) -> Handle? {
  (offered.map(move => Handle.arrow(move)) + End.all.map(end => Handle.carrier(end)))
    .filter(handle => (place_of(handle, rig) - point).length() <= grab_radius)
    .min_by(handle => (place_of(handle, rig) - point).length())
}

// The move that takes a dragged carrier most directly toward the pointer, once that's far enough
// off.
pub fn move_toward(point: Point, end: End, rig: Rig, offered: [Move]) -> Move? {
  pull = point - rig.carrier(end).at
  offered
    .filter(move => move.end == end and pull.dot(move.heading.vector()) > least_pull)
    .max_by(move => pull.dot(move.heading.vector()))
}
