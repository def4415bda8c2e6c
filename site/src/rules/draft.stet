// The plan that's in the workshop, with the steps that can be undone and redone.
import extra/undo { History }
import ./grid { Heading, Square }
import ./plan { Plan, is_on_board }
import ./village { Ground }

// `is_mid_stroke` is true once the stroke that's under way has its step.
pub type Draft { pub readonly plan: Plan, history: History<Plan>, is_mid_stroke: Bool }

pub fn Draft.new(take plan: Plan) -> Draft {
  Draft { plan, history: History<Plan>.new(), is_mid_stroke: false }
}

// Makes a change as part of the stroke that's under way. One that changes nothing adds no step.
pub fn Draft.change_to(edit self, take changed: Plan) {
  if changed == @plan { return }
  if not @is_mid_stroke { @history.record(@plan) }
  (@plan, @is_mid_stroke) = (changed, true)
}

pub fn Draft.end_stroke(edit self) { @is_mid_stroke = false }

// A drag may leave the board, and come back.
pub fn Draft.paint(edit self, from: Square, to: Square, ground: Ground) {
  var painted = @plan
  for square in squares_between(from, to) {
    if is_on_board(square) { painted.paint(square, ground) }
  }

  @change_to(painted)
}

// A line in which each square is beside the last, so that a lane has no gaps.
fn squares_between(from: Square, to: Square) -> List<Square> {
  (across, down) = ((to.column - from.column).abs(), (to.row - from.row).abs())
  sideways = if to.column > from.column { Heading.east } else { Heading.west }
  lengthways = if to.row > from.row { Heading.south } else { Heading.north }
  var here = from, squares: List<Square> = [from]
  for _ in 0..across + down {
    (columns_done, rows_done) = ((here.column - from.column).abs(), (here.row - from.row).abs())
    is_behind_across = (2 * columns_done + 1) * down < (2 * rows_done + 1) * across
    here = here.next(if is_behind_across { sideways } else { lengthways })
    squares.push(here)
  }

  squares
}

pub fn Draft.can_undo(self) -> Bool { @history.can_undo() }
pub fn Draft.can_redo(self) -> Bool { @history.can_redo() }

pub fn Draft.undo(edit self) {
  @end_stroke()
  @history.undo(edit @plan)
}

pub fn Draft.redo(edit self) {
  @end_stroke()
  @history.redo(edit @plan)
}
