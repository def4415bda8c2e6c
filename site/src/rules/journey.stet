// One attempt at a village: where things stand, and the moves that led there.
import ./clearance { is_clear }
import ./maps { Position }
import ./moves { Swing }
import ./steering { Move }
import ./village { Village }

// Undo keeps a copy of the journey for each step. The copies share the earlier part of a long
// route, and each has no more than this many moves to itself.
const most_recent_moves = 1000

pub type Journey {
  pub readonly position: Position,
  earlier: Frozen<List<Move>>,
  recent: List<Move>,
}

pub fn Journey.new(take start: Position) -> Journey {
  Journey { position: start, earlier: Frozen.of(List<Move>()), recent: [] }
}

pub fn Journey.route(self) -> List<Move> { @earlier.value + @recent }

pub fn Journey.move_count(self) -> Int {
  claim result == @route().size

  @earlier.size + @recent.size
}

// Makes a move unless it's refused, and returns what happened either way.
pub fn Journey.drive(edit self, village: Village, move: Move) -> Swing {
  // A refused move changes nothing and costs nothing. Any other counts once.
  claim if result.refusal is not none { identical(self, old self) }
  claim if result.refusal is none {
    identical(@position, result.last()) and @route() == old @route() + [move]
  }

  // A move that's made never leaves the rig touching something fixed that should stop it.
  claim if is_clear(village, old @position.rig) { is_clear(village, @position.rig) }

  swing = moves.attempt(village, @position, move)
  if swing.refusal is none {
    @position = swing.last()
    if @recent.size >= most_recent_moves { (@earlier, @recent) = (Frozen.of(@route()), []) }
    @recent.push(move)
  }

  swing
}

// How many moves over par still earn two stars.
pub const leeway = 5

pub fn stars_for(move_count: Int, par: Int) -> Int {
  if move_count <= par { 3 } else if move_count - par <= leeway { 2 } else { 1 }
}

test stars_for {
  12, 12 => 3
  13, 12 => 2
  17, 12 => 2
  18, 12 => 1
}
