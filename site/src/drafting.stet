// The state of the workshop.
import storage
import tab
import worker
import ./draft_status { Status }
import ./kept_draft
import ./opening
import ./play
import ./rules/draft { Draft }
import ./rules/grid { Heading, Square }
import ./rules/levels { columns, rows }
import ./rules/own
import ./rules/plan { Misfit, Plan, is_on_board }
import ./rules/survey { Approval }
import ./tools { Tool }
import ./wording

pub var is_open = false

var draft = Draft(kept_draft.last_known())
pub live plan = @draft.plan
pub live can_undo = @draft.can_undo()
pub live can_redo = @draft.can_redo()

// This is false if the browser wouldn't save the latest edit.
pub var is_kept = true

pub var tool = Tool.lane

// What's in the Name field, which is kept here so that it outlasts a trial.
pub var typed_name = ""

// The square that's pointed at, which is off the board if a drag has left it.
pub var cursor = Square { column: 8, row: 5 }

// What's pressed down on the board.
pub type Hand = pointer(id: Int) | key
pub var hand: Hand? = none

// The first square of a piece that's waiting for its second.
pub var anchor: Square? = none
pub live choices = if @anchor is some(first) { @tool.choices(@plan, first) } else { [] }

pub var status = Status {}
pub live is_checking = find_answer.running

// Whatever shows, edits, checks, tries or saves the draft is one of these.
pub type Request =
  | open
  | press(Hand, Square)
  | move_to(Square)
  | step(Heading)
  | release
  | begin(Plan)
  | undo
  | redo
  | check
  | try_it
  | save

// This is the only way in for them, so each goes by the newest draft, even in a tab that was frozen
// and missed a change. Each edit also withdraws Check's answer here, and is kept.
pub fn perform(request: Request) {
  catch_up()
  before = @plan
  if request is :begin(_) | :undo | :redo { let_go() }
  match request {
    :open => open()
    :press(hand, square) => press(hand, square)
    :move_to(square) => move_to(square)
    :step(way) => step(way)
    :release => release()
    :begin(beginning) => begin(beginning)
    :undo => @draft.undo()
    :redo => @draft.redo()
    :check => find_answer()
    :try_it => try_it()
    :save => save()
  }

  if @plan != before {
    withdraw_answer()
    @is_kept = kept_draft.keep(@plan)
  }
}

live other_tabs = storage.watch(kept_draft.draft_key, on.outside_change: catch_up())

task come_back {
  run while tab.visible

  catch_up()
}

// Takes up any change that another tab has made.
fn catch_up() {
  newer = kept_draft.newer() else return
  let_go()
  (@draft, @is_kept) = (Draft(newer), true)
  withdraw_answer()
}

fn open() {
  play.leave_trial()
  play.put_down()
  @is_open = true
}

// Goes back to the current village, from the workshop or from a trial.
pub fn close() {
  let_go()
  play.leave_trial()
  @status.set_wants_trial(false)
  (@is_open, @typed_name) = (false, "")
}

pub fn type_name(text: Str) { @typed_name = text }

pub fn choose(tool: Tool) {
  let_go()
  @tool = tool
}

fn press(hand: Hand, square: Square) {
  half_placed = @anchor
  let_go()
  if not is_on_board(square) { return }
  (@hand, @cursor) = (hand, square)
  if @tool.ground is not none {
    move_to(square)
  } else if half_placed is some(first) {
    if first != square { apply(first, square) }
  } else if tools.anchorage_of(@tool) is some((ground, misfit)) {
    if @plan.village.has(ground, square) { @anchor = square } else { refuse(misfit) }
  } else {
    apply(square, square)
  }
}

fn move_to(square: Square) {
  if @hand is not none and @tool.ground is some(ground) { @draft.paint(@cursor, square, ground) }
  @cursor = square
}

// Moves the cursor by an arrow key, which takes it over from any pointer.
fn step(way: Heading) {
  if @hand is some(:pointer(_)) { let_go() }
  next = @cursor.next(way)
  move_to(Square { column: next.column.clamp(0, columns - 1), row: next.row.clamp(0, rows - 1) })
}

// A piece that's dragged from its first square lands on its second. One that's only clicked waits.
fn release() {
  if @anchor is some(first) and first != @cursor {
    @anchor = none
    apply(first, @cursor)
  }

  @hand = none
  @draft.end_stroke()
}

// Ends the stroke that's under way, even if its button is still down, and drops a piece that's half
// placed.
pub fn let_go() {
  (@anchor, @hand) = (none, none)
  @draft.end_stroke()
}

fn apply(first: Square, second: Square) {
  changed = @tool.applied(@plan, first, second) catch misfit { return refuse(misfit) }
  @draft.change_to(changed)
}

fn refuse(misfit: Misfit) { complain(wording.excuse_for_misfit(misfit)) }

fn complain(reason: Str) {
  let_go()
  @status.refusal = reason
}

fn begin(beginning: Plan) {
  @draft.change_to(beginning)
  @draft.end_stroke()
}

fn withdraw_answer() {
  find_answer.stop()
  @status = Status {}
}

action find_answer() {
  skip if running

  let_go()
  @status = Status { check: :running(is_for_trial: false) }
  checked = @plan
  finding = await worker.run(() => survey.check(checked))

  // Another tab may have changed the draft during the wait, unheard. Catching up then withdraws the
  // question, since this answer is about an older draft.
  catch_up()
  :running(is_for_trial) = @status.check else return
  @status = Status { check: :answered(finding) }
  if is_for_trial and @status.approval() is some(approval) { begin_trial(approval) }
}

fn try_it() {
  if @status.approval() is some(approval) { return begin_trial(approval) }
  find_answer()
  @status.set_wants_trial(true)
}

fn begin_trial(approval: Approval) {
  let_go()
  @is_open = false
  play.try_out(approval)
}

// Saves the draft as a village and opens that, if Check has passed it.
fn save() {
  approval = @status.approval() else return
  name = own.name_from(@typed_name) else return complain(wording.bad_name)
  opening.save_and_choose(name, approval) catch reason {
    return complain(wording.excuse_for_not_saving(reason))
  }

  // That makes any earlier refusal old news, even the browser's refusal of the draft.
  @status.refusal = none
  if not @is_kept { @is_kept = kept_draft.keep(@plan) }
}
