// The state of the game that's being played.
import ./collection
import ./motion { Motion, frames_between }
import ./progress
import ./rules/geometry { Point }
import ./rules/journey { Journey }
import ./rules/levels
import ./rules/logbook { Logbook }
import ./rules/maps { Puzzle }
import ./rules/moves { Swing }
import ./rules/records { Course }
import ./rules/rig { End }
import ./rules/solver { Search }
import ./rules/steering { Move }
import ./rules/survey { Approval }
import ./rules/trial { Trial }
import ./rules/venue { Venue }
import ./sound
import ./wording

// What's on the board. That's the current village, which is the one that a reload opens, or else a
// trial of the draft, with the current village parked behind it.
pub type Stage = village(Venue) | trial(approval: Approval, behind: Parked)
pub data Parked { venue: Venue, logbook: Logbook }

pub var stage = Stage.village(first_venue())
pub live is_trying = @stage is :trial(_, _)

// Try it may carry on with this.
var last_trial: Trial? = none

// Whether the board's journey and its score are kept. Another tab may have deleted the village.
type Keeping = kept(Course) | only_a_trial | deleted

fn keeping() -> Keeping {
  match @stage {
    :village(venue) => if collection.is_deleted(venue) { :deleted } else { :kept(@current_course) }
    :trial(_, _) => :only_a_trial
  }
}

// The names with "current" are about the current village, whether it's on the board or parked.
pub live current_venue = match @stage {
  :village(venue) => venue
  :trial(_, behind) => behind.venue
}

live current_course = @current_venue.course()
pub fn is_current(course: Course) -> Bool { course.key == @current_course.key }

pub live current_has_arrived = match @stage {
  :village(_) => @has_arrived
  :trial(_, Parked { venue, logbook }) =>
    moves.has_arrived(venue.puzzle().village, logbook.journey.position)
}

// All the others are about what's on the board.
pub live puzzle = match @stage {
  :village(venue) => venue.puzzle()
  :trial(approval, _) => approval.puzzle
}

pub live par = match @stage {
  :village(_) => @current_course.par
  :trial(approval, _) => approval.par
}

// A trial has no course, and so no best.
pub live course: Course? = if @stage is :village(_) { @current_course } else { none }

pub live village = @puzzle.village

var logbook = kept_logbook(@current_venue)
pub live journey = @logbook.journey
pub var motion = Motion(@journey.position)
pub var report = ""

// The move that was just refused, which stays on show until the player does something else.
pub data Setback { swing: Swing, seconds_old: F64 = 0.0 }
pub var setback: Setback? = none
pub live is_refused = @setback is not none

// The carrier that a pointer has hold of. Anything else that's asked of the journey ends the drag,
// which would otherwise pull against it. A move that was refused isn't tried again until the drag
// has made another. One that begins on an arrow has an `arrow_press` while it may still turn out to
// be a click.
pub data Drag { pointer_id: Int, end: End, refused: Move? = none, arrow_press: ArrowPress? = none }
pub data ArrowPress { move: Move, at: Point }
pub var drag: Drag? = none

// The move that the player is thinking about.
pub var aim: Move? = none
pub live preview = preview_of(if @aim is none { @hint } else { @aim })

// The first move of a shortest route, once the player has asked for it.
pub var hint: Move? = none

pub live can_undo = @logbook.can_undo()
pub live can_redo = @logbook.can_redo()
pub live can_restart = @journey.move_count() > 0
pub live has_arrived = moves.has_arrived(@village, @journey.position)

pub live offered = if @has_arrived {
  []
} else {
  steering.moves_on_offer(@village, @journey.position.rig)
}

// If the last village was one of the player's, opening.stet switches to it once it's been checked.
fn first_venue() -> Venue {
  :listed(levels.all.find_where(level => progress.was_last_visited(level.course())) else 0)
}

// Makes a village the current one, in this tab alone. A trial stays on the board, in front of it.
pub fn switch_to(venue: Venue) {
  claim never uses Storage.set

  book = kept_logbook(venue)
  if edit @stage is :trial(_, behind) {
    behind = Parked { venue, logbook: book }
  } else {
    @stage = :village(venue)
    set_out(book)
  }
}

// Has a reload open this tab's current village, in any tab.
pub fn remember_current() { progress.note_visit(@current_course) }

pub fn switch_and_remember(venue: Venue) {
  // Opening a village saves only that it's the current one.
  claim never uses Storage.set except [progress.note_visit]

  switch_to(venue)
  remember_current()
}

pub fn try_out(approval: Approval) {
  claim never uses Storage.set

  leave_trial()
  next = Trial(approval, @last_trial)
  @stage = :trial(next.approval, Parked { venue: @current_venue, logbook: @logbook })
  set_out(next.logbook)
}

pub fn leave_trial() {
  claim never uses Storage.set

  :trial(approval, behind) = @stage else return
  @last_trial = Trial { approval, logbook: @logbook }
  @stage = :village(behind.venue)
  set_out(behind.logbook)
}

fn set_out(book: Logbook) {
  put_down()
  @logbook = book
  @motion = Motion(@journey.position)
  forget_last_move()
}

// The board is about to go, so it won't hear the pointer lift or leave.
pub fn put_down() { (@drag, @aim) = (none, none) }

fn kept_logbook(venue: Venue) -> Logbook {
  // Bringing a journey back saves nothing, and so leaves the scores alone.
  claim never uses Storage.set

  laid_out = venue.puzzle()
  Logbook.resume(laid_out.village, laid_out.start, progress.kept_route(venue.course()))
}

// A journey that stands at the hill road is finished, so none of it is kept.
fn keep_journey() {
  claim never uses Storage.set except [progress.keep_route]

  // Nor is any of a trial.
  claim before progress.keep_route(_, _) { old @stage is :village(_) }

  match keeping() {
    :kept(course) => {
      route = if @has_arrived { [] } else { @journey.route() }
      if not progress.keep_route(course, route) { add_to_report(wording.not_kept) }
    }
    :deleted => add_to_report(wording.deleted)
    :only_a_trial => {}
  }
}

fn add_to_report(news: Str) { @report = "{@report} {news}".trim() }

fn keep_score(move_count: Int) {
  claim never uses Storage.set except [progress.note_delivery]

  if keeping() is :kept(course) { progress.note_delivery(course, move_count) }
}

pub fn drive(move: Move) {
  claim never uses Storage.set except [keep_journey, keep_score]

  @drag = none
  if @has_arrived { return }
  here = @village
  swing = @logbook.drive(here, move)
  driven = @logbook.journey
  forget_last_move()

  // A preview of another move would hide this one's point of contact.
  if @aim != move { @aim = none }
  @report = wording.report_on(swing)
  if swing.refusal is not none {
    @setback = Setback { swing }
    sound.horn()
    return
  }

  // This comes before the score is saved, so that a finished journey makes room for it.
  keep_journey()
  @motion.play(swing.frames)
  sound.engine()
  if moves.has_arrived(here, driven.position) {
    keep_score(driven.move_count())
    sound.fanfare()
  }
}

pub fn undo() {
  claim never uses Storage.set except [keep_journey]

  @drag = none
  before = @journey
  if @logbook.undo() { follow_change_from(before) }
}

pub fn redo() {
  claim never uses Storage.set except [keep_journey]

  @drag = none
  before = @journey
  if @logbook.redo() { follow_change_from(before) }
}

pub fn restart() {
  claim never uses Storage.set except [keep_journey]

  @drag = none
  if not @can_restart { return }
  before = @journey
  @logbook.restart(@puzzle.start)
  follow_change_from(before)
}

fn follow_change_from(before: Journey) {
  @motion.play(frames_between(@village, before.position, @journey.position))
  forget_last_move()
  keep_journey()
}

fn forget_last_move() {
  find_hint.stop()
  @hint = none
  @setback = none
  @report = ""
}

// How many positions the search looks at between one frame and the next. Each takes longer in a
// village that's crowded with props, as none of the twelve is.
live positions_per_frame = min(60, 600 / (@puzzle.start.props.size + 1))

pub action find_hint() {
  skip if running

  // A hint makes no move, takes none back, and saves nothing.
  claim never uses switch_to
  claim never uses set_out
  claim Logbook.drive never called
  claim never uses Logbook.undo
  claim never uses Logbook.redo
  claim never uses Logbook.restart
  claim never uses Storage.set

  if @has_arrived { return }
  (@aim, @setback, @report) = (none, none, "Walking the lanes with a tape measure…")
  var search = Search(Puzzle { village: @village, start: @journey.position })
  loop {
    for _ in 0..@positions_per_frame {
      verdict = search.step() else continue
      @hint = if verdict is :route(route) { route.first() } else { none }
      @report = wording.advice_on(verdict)
      return
    }

    _ = await Window.next_frame()
  }
}

// The preview itself is a live value, which can't change any var.
pub fn aim_at(move: Move?) {
  claim identical(@logbook, old @logbook) and identical(@stage, old @stage)
  claim never uses Storage.set

  @aim = move
}

pub fn hold(drag: Drag?) { @drag = drag }

fn preview_of(aim: Move?) -> Swing? {
  move = try aim
  if @offered.has(move) { moves.attempt(@village, @journey.position, move) } else { none }
}

pub fn skip_picture_to_end() { @motion = Motion(@journey.position) }

pub fn advance_picture(seconds: F64) {
  knocked = @motion.advance(seconds)
  for prop in knocked { sound.knock(prop) }
  if edit @setback is some(setback) { setback.seconds_old += seconds }
}
