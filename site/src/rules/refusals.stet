// Why a move can't be made.
import ./geometry { Point }
import ./rig { End, Part }

pub type Obstacle = house | tree | wall | wagon | gate | signpost

pub type Reason =
  | no_lane(End)
  | against_sign(End)
  | cannot_follow(End)
  | fork(End)
  | hits(Part, Obstacle)
  | jammed(Obstacle)

// `at` is the place to show: the point of contact, or the carrier that can't go on.
pub data Refusal { reason: Reason, at: Point }
