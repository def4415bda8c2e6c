// A plan as text. This is what's saved and what a link holds, so the letters can't change. The
// twelve's maps won't do, since they can't show a wagon on a junction, or whose post is whose.
//
// It has a letter for each square's ground, row by row, then a word for each piece, and then "end",
// with dashes between. In a word, a square is a letter for its column and one for its row.
//
//     Wjf     a wagon        Rbfe    the rig, by its rear carrier and its heading
//     Gjes    a gate         Xrf     the hill road
//     Sjejfn  a signpost, by its post, its junction and the way that it points
import ./grid { Heading, Square }
import ./levels { columns, rows }
import ./plan { Parking, Piece, Plan }
import ./village { Ground }

table letter_for(ground: Ground) -> Str {
  :grass => "g"
  :lane  => "l"
  :pond  => "p"
  :wall  => "w"
  :tree  => "t"
  :house => "h"
}

table initial_of(heading: Heading) -> Str {
  :north => "n"
  :east  => "e"
  :south => "s"
  :west  => "w"
}

const alphabet = "abcdefghijklmnopqr"

fn letters_for(square: Square) -> Text {
  "{Char(alphabet[square.column])}{Char(alphabet[square.row])}"
}

fn word_for(piece: Piece) -> Text {
  match piece {
    :prop(:wagon(square)) => "W{letters_for(square)}"
    :prop(:gate(post, heading)) => "G{letters_for(post)}{initial_of(heading)}"
    :prop(:signpost(post, junction, heading)) =>
      "S{letters_for(post)}{letters_for(junction)}{initial_of(heading)}"
    :rig(parking) => "R{letters_for(parking.rear)}{initial_of(parking.heading)}"
    :hill_road(square) => "X{letters_for(square)}"
  }
}

pub fn write(plan: Plan) -> Text {
  var text = ""
  for row in plan.village.rows {
    for ground in row { text.add(letter_for(ground)) }
  }

  for piece in plan.pieces() { text.add("-{word_for(piece)}") }
  text + "-end"
}

// The pieces are placed by the workshop's own rules, so no text gives a plan that can't be built.
pub fn read(text: Str) -> Plan? {
  claim if result is some(plan) { write(plan) == text }

  words = (try text.strip_suffix("-end")).split('-').list()
  letters = try words.first()
  if letters.size != columns * rows { return none }

  var plan = Plan()
  for index, letter in letters.bytes {
    ground = try Ground.all.first_where(kind => letter_for(kind)[0] == letter)
    plan.paint(Square { column: index % columns, row: index / columns }, ground)
  }

  for word in words[1..] {
    plan.place(try piece_in(word.bytes)) catch _ { return none }
  }

  // This turns away a second rig or hill road, which would have replaced the first.
  if write(plan) == text { plan } else { none }
}

fn piece_in(word: [u8]) -> Piece? {
  match word {
    ['W', column, row] => :prop(:wagon(try square_in(column, row)))
    ['G', column, row, way] => :prop(:gate(try square_in(column, row), try heading_in(way)))
    ['S', column, row, across, down, way] =>
      :prop(:signpost(try square_in(column, row), try square_in(across, down), try heading_in(way)))
    ['R', column, row, way] =>
      :rig(Parking { rear: try square_in(column, row), heading: try heading_in(way) })
    ['X', column, row] => :hill_road(try square_in(column, row))
    else => none
  }
}

fn square_in(column: u8, row: u8) -> Square? {
  Square { column: try alphabet.bytes.find(column), row: try alphabet.bytes.find(row) }
}

fn heading_in(initial: u8) -> Heading? {
  Heading.all.first_where(way => initial_of(way)[0] == initial)
}
