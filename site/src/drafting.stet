// The state of the workshop.
import ./play
import ./progress
import ./rules/draft { Draft }
import ./rules/grid { Square }
import ./rules/plan { Plan, is_on_board }
import ./tools { Tool }

pub var is_open = false

var draft = Draft(progress.kept_draft())
pub live plan = @draft.plan
pub live can_undo = @draft.can_undo()
pub live can_redo = @draft.can_redo()

// This is false if the browser wouldn't save the latest edit.
pub var is_kept = true

pub var tool = Tool.lane

// The square that's pointed at, which is off the board if a drag has left it.
pub var cursor = Square { column: 8, row: 5 }

// What's pressed down on the board.
pub type Hand = pointer(id: Int)
pub var hand: Hand? = none

pub fn open() {
  play.hold(none)
  play.aim_at(none)
  @is_open = true
}

pub fn close() {
  let_go()
  @is_open = false
}

pub fn choose(tool: Tool) {
  let_go()
  @tool = tool
}

pub fn press(hand: Hand, square: Square) {
  let_go()
  (@hand, @cursor) = (hand, square)
  move_to(square)
}

pub fn move_to(square: Square) {
  (from, before) = (@cursor, @plan)
  @cursor = square
  if @hand is not none and @tool.ground is some(ground) {
    @draft.paint(from, square, ground)
    follow_change_from(before)
  }
}

// Ends the stroke that's under way, even if its button is still down.
pub fn let_go() {
  @hand = none
  @draft.end_stroke()
}

pub fn undo() {
  let_go()
  before = @plan
  @draft.undo()
  follow_change_from(before)
}

pub fn redo() {
  let_go()
  before = @plan
  @draft.redo()
  follow_change_from(before)
}

fn follow_change_from(before: Plan) {
  if @plan == before { return }
  @is_kept = progress.keep_draft(@plan)
}
