// Reads a village that's drawn as text, with one character for each square.
//
//     .  grass        #  a walled garden    F R  the front and rear carriers
//     +  a lane       H  a house            X    the hill road
//     ~  a pond       T  a tree             w W  a hay wagon, on grass or on a lane
//
//     g G      a gate, on grass or on a lane, whose post is the `o` beside it
//     ^ > v <  a junction, and the way that its signpost points, which is the nearest `s`
import ./grid { Heading, Square }
import ./props { Prop }
import ./rig { Rig }
import ./village { Ground, Village }

// Everything in a village that can move.
pub data Position { rig: Rig, props: List<Prop> }

pub data Puzzle { village: Village, start: Position }

pub type BadMap = ragged | unknown_symbol | missing(symbol: Text) | carriers_not_a_span_apart

pub fn read(map: Str) -> Puzzle {
  lines = map.lines()
  if lines.any(line => line.size != lines[0].size) { fail BadMap.ragged }

  var rows = List<List<Ground>>(), props = List<Prop>()
  for row, line in lines {
    var grounds = List<Ground>()
    for column, symbol in line.bytes {
      grounds.push(ground_for(symbol) else fail BadMap.unknown_symbol)
      if prop_for(symbol, Square { column, row }, map) is some(prop) { props.push(prop) }
    }

    rows.push(grounds)
  }

  corner = Square { column: 0, row: 0 }
  rig = Rig.parked(nearest(map, "F", corner), nearest(map, "R", corner))
    else fail BadMap.carriers_not_a_span_apart
  Puzzle {
    village: Village { rows, hill_road: nearest(map, "X", corner) },
    start: Position { rig, props },
  }
}

table ground_for(symbol: u8) -> Ground? {
  '.' or 'w' or 'g' or 'o' or 's'        => :grass
  '+' or 'F' or 'R' or 'X' or 'W' or 'G' => :lane
  '^' or '>' or 'v' or '<'               => :lane
  '~'                                    => :pond
  '#'                                    => :wall
  'T'                                    => :tree
  'H'                                    => :house
  else                                   => none
}

table arrow_for(symbol: u8) -> Heading? {
  '^'  => :north
  '>'  => :east
  'v'  => :south
  '<'  => :west
  else => none
}

fn prop_for(symbol: u8, square: Square, map: Str) -> Prop? {
  if symbol is 'w' | 'W' { return :wagon(square) }
  if symbol is 'g' | 'G' {
    post = nearest(map, "o", square)
    heading = Heading.all.first_where(way => post.next(way) == square) else fail BadMap.missing("o")
    return :gate(post, heading)
  }

  heading = try arrow_for(symbol)
  :signpost(nearest(map, "s", square), square, heading)
}

fn nearest(map: Str, symbol: Str, origin: Square) -> Square {
  var found = List<Square>()
  for row, line in map.lines() {
    for column, here in line.bytes {
      if here == symbol[0] { found.push(Square { column, row }) }
    }
  }

  found.min_by(square => (square.column - origin.column).pow(2) + (square.row - origin.row).pow(2))
    else fail BadMap.missing(symbol)
}
