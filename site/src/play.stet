// The state of the game that's being played.
import ./motion { Motion }
import ./rules/journey { Journey }
import ./rules/levels
import ./rules/moves
import ./rules/steering { Move }
import ./wording

pub var level_index = 0
pub live level = levels.all[@level_index]
live puzzle = @level.puzzle()
pub live village = @puzzle.village

pub var journey = Journey(@puzzle.start)
pub var motion = Motion(@puzzle.start)
pub var report = ""

pub live has_arrived = moves.has_arrived(@village, @journey.position)

pub live offered = if @has_arrived {
  []
} else {
  steering.moves_on_offer(@village, @journey.position.rig)
}

pub fn drive(move: Move) {
  if @has_arrived { return }
  swing = @journey.drive(@village, move)
  @report = wording.report_on(swing)
  if swing.refusal is none { @motion.play(swing.frames) }
}

pub fn advance_picture(seconds: F64) { _ = @motion.advance(seconds) }
