// The state of the game that's being played.
import ./motion { Motion }
import ./rules/journey { Journey }
import ./rules/levels
import ./rules/moves { Swing }
import ./rules/steering { Move }
import ./wording

pub var level_index = 0
pub live level = levels.all[@level_index]
live puzzle = @level.puzzle()
pub live village = @puzzle.village

pub var journey = Journey(@puzzle.start)
pub var motion = Motion(@puzzle.start)
pub var report = ""

// The move that was just refused, which stays on show until the player does something else.
pub data Setback { swing: Swing, seconds_old: F64 = 0.0 }
pub var setback: Setback? = none
pub live is_refused = @setback is not none

// The move that the player is thinking about.
pub var aim: Move? = none
pub live preview = preview_of(@aim)

pub live has_arrived = moves.has_arrived(@village, @journey.position)

pub live offered = if @has_arrived {
  []
} else {
  steering.moves_on_offer(@village, @journey.position.rig)
}

pub fn drive(move: Move) {
  if @has_arrived { return }
  swing = @journey.drive(@village, move)
  @report = wording.report_on(swing)
  @setback = if swing.refusal is none { none } else { Setback { swing } }
  if swing.refusal is none { @motion.play(swing.frames) }
}

pub fn aim_at(move: Move?) { @aim = move }

fn preview_of(aim: Move?) -> Swing? {
  move = try aim
  if @offered.has(move) { moves.attempt(@village, @journey.position, move) } else { none }
}

pub fn advance_picture(seconds: F64) {
  _ = @motion.advance(seconds)
  if edit @setback is some(setback) { setback.seconds_old += seconds }
}
