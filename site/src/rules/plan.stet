// A village as it's laid out in the workshop. Its rig or its hill road may be missing, but whatever
// is there can stand where it is.
import ./grid { Heading, Square }
import ./levels { columns, rows }
import ./maps { Puzzle }
import ./props { Prop }
import ./rig { Rig }
import ./village { Ground, Village }

// Where the rig starts. It takes up four squares, from its rear carrier's to its front one's.
pub data Parking { rear: Square, heading: Heading }

pub fn Parking.squares(self) -> [Square; 4] {
  second = @rear.next(@heading)
  third = second.next(@heading)
  [@rear, second, third, third.next(@heading)]
}

pub fn Parking.rig(self) -> Rig {
  Rig.parked(@squares()[3], @rear) else panic("its carriers are a span apart")
}

pub type Piece = prop(Prop) | rig(Parking) | hill_road(Square)

// Why a piece can't be placed, turned or removed.
pub type Misfit =
  | wagon_ground
  | post_ground
  | gate_ground
  | gate_apart
  | junction_ground
  | junction_apart
  | rig_ground
  | hill_road_ground
  | square_taken
  | junction_taken
  | hill_road_under_rig
  | no_room_to_turn
  | nothing_to_turn
  | nothing_to_remove

pub type Plan {
  pub readonly village: Village,
  pub readonly parking: Parking?,
  pub readonly props: List<Prop>,
}
  claim every prop in @props { can_stand(@village, prop) }
  claim every later in 0..@props.size {
    every earlier in 0..later { are_apart(@props[earlier], @props[later]) }
  }

  claim if @parking is some(parked) {
    every square in parked.squares() {
      @village.has(:lane, square) and @village.hill_road != square
    }
  }

  claim if @village.hill_road is some(exit) {
    @village.has(:lane, exit) and (exit.column is 0 | 17 or exit.row is 0 | 11)
  }

spec fn can_stand(village: Village, prop: Prop) -> Bool {
  match prop {
    :wagon(square) => village.ground_at(square) is some(:grass | :lane)
    :gate(post, heading) => village.ground_at(post) is some(:grass)
      and village.ground_at(post.next(heading)) is some(:grass | :lane)
    :signpost(post, junction, _) => village.ground_at(post) is some(:grass)
      and village.ground_at(junction) is some(:lane)
      and -1 <= post.column - junction.column <= 1
      and -1 <= post.row - junction.row <= 1
  }
}

// They don't share a square, or govern the same one.
spec fn are_apart(first: Prop, second: Prop) -> Bool {
  (every square: Square { not (first.is_on(square) and second.is_on(square)) })
    and if first is :signpost(_, one, _) and second is :signpost(_, other, _) { one != other }
}

pub fn is_on_board(square: Square) -> Bool {
  0 <= square.column < columns and 0 <= square.row < rows
}

// Plain grass.
pub fn Plan.new() -> Plan {
  grass = List.filled(rows, List.filled(columns, Ground.grass))
  Plan { village: Village { rows: grass, hill_road: none }, parking: none, props: [] }
}

// The start of one of the twelve villages.
pub fn Plan.copy_of(puzzle: Puzzle) -> Plan {
  var plan = Plan()
  for ground in Ground.all {
    for square in puzzle.village.squares_of(ground) { plan.paint(square, ground) }
  }

  (front, rear) = (puzzle.start.rig.front.at, puzzle.start.rig.rear.at)
  parking = Parking { rear: Square.around(rear), heading: Heading.nearest_to(front - rear) }
  for piece in pieces_of(parking, puzzle.village.hill_road, puzzle.start.props) {
    plan.place(piece) catch misfit { panic("{piece} doesn't fit: {misfit}") }
  }

  plan
}

pub fn Plan.pieces(self) -> List<Piece> { pieces_of(@parking, @village.hill_road, @props) }

fn pieces_of(parking: Parking?, hill_road: Square?, props: [Prop]) -> List<Piece> {
  var pieces = props.map(prop => Piece.prop(prop))
  if parking is some(parked) { pieces.push(:rig(parked)) }
  if hill_road is some(square) { pieces.push(:hill_road(square)) }
  pieces
}

// This removes any piece that can no longer stand there.
pub fn Plan.paint(edit self, square: Square, ground: Ground) {
  require is_on_board(square)
  claim every prop in old @props { @props.has(prop) == can_stand(@village, prop) }

  @village.rows[square.row][square.column] = ground
  @props = @props.filter(prop => bad_footing(@village, :prop(prop)) is none)
  if @parking is some(parked) and bad_footing(@village, :rig(parked)) is not none {
    @parking = none
  }

  if @village.hill_road is some(exit) and bad_footing(@village, :hill_road(exit)) is not none {
    @village.hill_road = none
  }
}

// Placing the rig or the hill road moves the one that there was.
pub fn Plan.place(edit self, piece: Piece) {
  claim if fails { identical(self, old self) }

  if @misfit_of(piece) is some(misfit) { fail misfit }
  match piece {
    :prop(prop) => @props.insert(@props.count(other => rank_of(other) < rank_of(prop)), prop)
    :rig(parking) => @parking = parking
    :hill_road(square) => @village.hill_road = square
  }
}

// Props are shoved in the order that they're listed. It's always the order of the twelve's maps, so
// that two plans that look the same are the same, however they were built.
fn rank_of(prop: Prop) -> (Int, Int, Bool) {
  square = match prop {
    :wagon(square) | :signpost(_, square, _) => square
    :gate(post, heading) => post.next(heading)
  }

  (square.row, square.column, prop is :signpost(_, _, _))
}

pub fn Plan.remove(edit self, piece: Piece) {
  match piece {
    :prop(prop) => @props.retain(other => other != prop)
    :rig(_) => @parking = none
    :hill_road(_) => @village.hill_road = none
  }
}

// The pieces that stand on a square, from the top down, and then any signpost that governs it.
pub fn Plan.pieces_at(self, square: Square) -> List<Piece> {
  standing = @pieces().filter(piece => match piece {
    :prop(prop) => prop.is_on(square)
    :rig(parking) => is_under(parking, square)
    :hill_road(exit) => exit == square
  })

  standing
    + @pieces().filter(piece => piece is :prop(:signpost(_, junction, _)) and junction == square)
}

pub fn Plan.remove_at(edit self, square: Square) {
  @remove(@pieces_at(square).first() else fail Misfit.nothing_to_remove)
}

pub fn Plan.turn_at(edit self, square: Square) {
  piece = @pieces_at(square).first_where(here => not turns_of(here).is_empty())
    else fail Misfit.nothing_to_turn
  var rest = self
  rest.remove(piece)
  rest.place(
    turns_of(piece).first_where(turned => rest.misfit_of(turned) is none)
      else fail Misfit.no_room_to_turn
  )
  self = rest
}

// The ways that a piece could turn, in the order that they're tried.
fn turns_of(piece: Piece) -> List<Piece> {
  match piece {
    :prop(:gate(post, way)) => [way.clockwise, way.opposite(), way.counterclockwise()].map(
      turned => Piece.prop(:gate(post, turned))
    )
    :prop(:signpost(post, junction, way)) => [:prop(:signpost(post, junction, way.clockwise))]
    :rig(parking) => [
      :rig(Parking { ..parking, heading: parking.heading.clockwise }),
      :rig(Parking { rear: parking.squares()[3], heading: parking.heading.opposite() }),
    ]
    :prop(:wagon(_)) | :hill_road(_) => []
  }
}

pub fn Plan.misfit_of(self, piece: Piece) -> Misfit? {
  if bad_footing(@village, piece) is some(misfit) { return misfit }
  match piece {
    :prop(prop) => if @props.any(other => share_a_square(prop, other)) {
      :square_taken
    } else if prop is :signpost(_, junction, _) and props.signed_way(@props, junction) is not none {
      :junction_taken
    } else {
      none
    }
    :rig(parking) => if is_under(parking, @village.hill_road) { :hill_road_under_rig } else { none }
    :hill_road(square) => if is_under(@parking, square) { :hill_road_under_rig } else { none }
  }
}

fn is_under(parking: Parking?, square: Square?) -> Bool {
  parking is some(parked) and square is some(here) and parked.squares().has(here)
}

fn share_a_square(prop: Prop, other: Prop) -> Bool {
  match prop {
    :wagon(square) | :signpost(square, _, _) => other.is_on(square)
    :gate(post, heading) => other.is_on(post) or other.is_on(post.next(heading))
  }
}

// What's wrong with the ground for a piece, leaving the other pieces aside.
fn bad_footing(village: Village, piece: Piece) -> Misfit? {
  match piece {
    :prop(:wagon(square)) if not is_open(village, square) => :wagon_ground
    :prop(:gate(post, _) | :signpost(post, _, _)) if not village.has(:grass, post) => :post_ground
    :prop(:gate(post, heading)) if not is_open(village, post.next(heading)) => :gate_ground
    :prop(:signpost(_, junction, _)) if not village.has(:lane, junction) => :junction_ground
    :prop(:signpost(post, junction, _)) if not are_touching(post, junction) => :junction_apart
    :rig(parking) if not parking.squares().all(square => village.has(:lane, square)) => :rig_ground
    :hill_road(square) if not village.has(:lane, square) or not is_at_edge(square) =>
      :hill_road_ground
    else => none
  }
}

fn is_open(village: Village, square: Square) -> Bool {
  village.has(:grass, square) or village.has(:lane, square)
}

fn are_touching(first: Square, second: Square) -> Bool {
  (first.column - second.column).abs() <= 1 and (first.row - second.row).abs() <= 1
}

fn is_at_edge(square: Square) -> Bool {
  square.column == 0 or square.column == columns - 1 or square.row == 0 or square.row == rows - 1
}
