// Helpers for the tests of the rules.
import ./grid { Heading }
import ./maps { Position }
import ./moves { Swing }
import ./steering { Move }

// Reads moves such as "Fe Rn", which is the front carrier east and then the rear one north.
pub fn moves_in(route: Str) -> List<Move> {
  route.words().list().map(word => Move {
    end: if word[0] == 'F' { :front } else { :rear },
    heading: Heading.all.first_where(way => way.name[0] == word[1]) else panic("not a heading"),
  })
}

// Drives a route on a map, and returns its last swing. Only that one may be refused.
pub fn drive(map: Str, route: Str) -> Swing {
  puzzle = maps.read(map) catch problem { panic("bad map: {problem}") }
  var swing = Swing { frames: [puzzle.start], refusal: none }
  for index, move in moves_in(route) {
    if swing.refusal is not none { panic("move {index} was refused") }
    swing = moves.attempt(puzzle.village, swing.last(), move)
  }

  swing
}

// Where the front and the rear are, to two places.
pub fn places(swing: Swing) -> Text {
  (front, rear) = (swing.last().rig.front.at, swing.last().rig.rear.at)
  "{front.x.round_to(2)},{front.y.round_to(2)} {rear.x.round_to(2)},{rear.y.round_to(2)}"
}
