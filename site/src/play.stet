// The state of the game that's being played.
import ./collection
import ./motion { Motion, frames_between }
import ./progress
import ./rules/geometry { Point }
import ./rules/journey { Journey }
import ./rules/levels
import ./rules/logbook { Logbook }
import ./rules/maps { Puzzle }
import ./rules/moves { Swing }
import ./rules/rig { End }
import ./rules/solver { Search }
import ./rules/steering { Move }
import ./rules/survey { Approval }
import ./rules/trial { Trial }
import ./rules/venue { Venue }
import ./sound
import ./wording

// The current village, which is out of sight during a trial.
pub var venue =
  Venue.listed(levels.all.find_where(level => progress.was_last_visited(level.course())) else 0)

pub live course = @venue.course()

// While a trial has the board, the current village's logbook waits here.
data Detour { approval: Approval, waiting: Logbook }
var detour: Detour? = none
var last_trial: Trial? = none
pub live is_trying = @detour is not none

// Whether the current village's blade is on the hill road, even if a trial hides it.
pub live is_delivered = if @detour is some(detour) {
  moves.has_arrived(@venue.puzzle().village, detour.waiting.journey.position)
} else {
  @has_arrived
}

// The rest is about whatever is on the board.
pub live puzzle = @detour?.approval.puzzle else @venue.puzzle()
pub live par = @detour?.approval.par else @course.par
pub live village = @puzzle.village

var logbook = kept_logbook()
pub live journey = @logbook.journey
pub var motion = Motion(@journey.position)
pub var report = ""

// The move that was just refused, which stays on show until the player does something else.
pub data Setback { swing: Swing, seconds_old: F64 = 0.0 }
pub var setback: Setback? = none
pub live is_refused = @setback is not none

// The carrier that a pointer has hold of. Anything else that's asked of the journey ends the drag,
// which would otherwise pull against it. A move that was refused isn't tried again until the drag
// has made another. One that begins on an arrow waits, since it may turn out to be a click.
pub data Drag { pointer_id: Int, end: End, refused: Move? = none, waiting: ArrowPress? = none }
pub data ArrowPress { move: Move, at: Point }
pub var drag: Drag? = none

// The move that the player is thinking about.
pub var aim: Move? = none
pub live preview = preview_of(if @aim is none { @hint } else { @aim })

// The first move of a shortest route, once the player has asked for it.
pub var hint: Move? = none

pub live can_undo = @logbook.can_undo()
pub live can_redo = @logbook.can_redo()
pub live can_restart = @journey.move_count() > 0
pub live has_arrived = moves.has_arrived(@village, @journey.position)

pub live offered = if @has_arrived {
  []
} else {
  steering.moves_on_offer(@village, @journey.position.rig)
}

pub fn visit(venue: Venue) {
  // Opening a village saves only that it's the current one.
  claim never uses Storage.set except [progress.note_visit]

  show(venue)
  progress.note_visit(@course)
}

pub fn show(venue: Venue) {
  claim never uses Storage.set

  @venue = venue
  kept = kept_logbook()
  if edit @detour is some(detour) { detour.waiting = kept } else { set_out(kept) }
}

pub fn try_out(approval: Approval) {
  claim never uses Storage.set

  leave_trial()
  next = Trial(approval, @last_trial)
  @detour = Detour { approval: next.approval, waiting: @logbook }
  set_out(next.logbook)
}

pub fn leave_trial() {
  claim never uses Storage.set

  Detour { approval, waiting } = @detour.take() else return
  @last_trial = Trial { approval, logbook: @logbook }
  set_out(waiting)
}

fn set_out(book: Logbook) {
  put_down()
  @logbook = book
  @motion = Motion(@journey.position)
  forget_last_move()
}

// The board is about to go, so it won't hear the pointer lift or leave.
pub fn put_down() { (@drag, @aim) = (none, none) }

fn kept_logbook() -> Logbook {
  // Bringing a journey back saves nothing, and so leaves the scores alone.
  claim never uses Storage.set

  current = @venue.puzzle()
  Logbook.resume(current.village, current.start, progress.kept_route(@course))
}

// A journey that stands at the hill road is finished, so none of it is kept.
fn keep_journey() {
  claim never uses Storage.set except [progress.keep_route]

  // Nor is any of a trial.
  claim before progress.keep_route(_, _) { old @detour is none }

  if @detour is not none { return }
  if collection.is_deleted(@venue) {
    @report = "{@report} {wording.deleted}".trim()
  } else if not progress.keep_route(@course, if @has_arrived { [] } else { @journey.route() }) {
    @report = "{@report} {wording.not_kept}".trim()
  }
}

fn keep_score(move_count: Int) {
  claim never uses Storage.set except [progress.note_delivery]

  if collection.is_deleted(@venue) or @is_trying { return }
  progress.note_delivery(@course, move_count)
}

pub fn drive(move: Move) {
  claim never uses Storage.set except [keep_journey, keep_score]

  @drag = none
  if @has_arrived { return }
  here = @village
  swing = @logbook.drive(here, move)
  driven = @logbook.journey
  forget_last_move()

  // A preview of another move would hide this one's point of contact.
  if @aim != move { @aim = none }
  @report = wording.report_on(swing)
  if swing.refusal is not none {
    @setback = Setback { swing }
    sound.horn()
    return
  }

  // This comes before the score is saved, so that a finished journey makes room for it.
  keep_journey()
  @motion.play(swing.frames)
  sound.engine()
  if moves.has_arrived(here, driven.position) {
    keep_score(driven.move_count())
    sound.fanfare()
  }
}

pub fn undo() {
  claim never uses Storage.set except [keep_journey]

  @drag = none
  before = @journey
  if @logbook.undo() { follow_change_from(before) }
}

pub fn redo() {
  claim never uses Storage.set except [keep_journey]

  @drag = none
  before = @journey
  if @logbook.redo() { follow_change_from(before) }
}

pub fn restart() {
  claim never uses Storage.set except [keep_journey]

  @drag = none
  if not @can_restart { return }
  before = @journey
  @logbook.restart(@puzzle.start)
  follow_change_from(before)
}

fn follow_change_from(before: Journey) {
  @motion.play(frames_between(@village, before.position, @journey.position))
  forget_last_move()
  keep_journey()
}

fn forget_last_move() {
  find_hint.stop()
  @hint = none
  @setback = none
  @report = ""
}

// How many positions the search looks at between one frame and the next. Each takes longer in a
// village that's crowded with props, as none of the twelve is.
live positions_per_frame = min(60, 600 / (@puzzle.start.props.size + 1))

pub action find_hint() {
  skip if running

  // A hint makes no move, takes none back, and saves nothing.
  claim never uses show
  claim never uses set_out
  claim Logbook.drive never called
  claim never uses Logbook.undo
  claim never uses Logbook.redo
  claim never uses Logbook.restart
  claim never uses Storage.set

  if @has_arrived { return }
  (@aim, @setback, @report) = (none, none, "Walking the lanes with a tape measure…")
  var search = Search(Puzzle { village: @village, start: @journey.position })
  loop {
    for _ in 0..@positions_per_frame {
      verdict = search.step() else continue
      @hint = if verdict is :route(route) { route.first() } else { none }
      @report = wording.advice_on(verdict)
      return
    }

    _ = await Window.next_frame()
  }
}

// The preview itself is a live value, which can't change any var.
pub fn aim_at(move: Move?) {
  claim identical(@logbook, old @logbook) and identical(@venue, old @venue)
  claim never uses Storage.set

  @aim = move
}

pub fn hold(drag: Drag?) { @drag = drag }

fn preview_of(aim: Move?) -> Swing? {
  move = try aim
  if @offered.has(move) { moves.attempt(@village, @journey.position, move) } else { none }
}

pub fn skip_picture_to_end() { @motion = Motion(@journey.position) }

pub fn advance_picture(seconds: F64) {
  knocked = @motion.advance(seconds)
  for prop in knocked { sound.knock(prop) }
  if edit @setback is some(setback) { setback.seconds_old += seconds }
}
