// Squares and plans for the tests. Columns and rows count from 1 here, as they do for a player.
import random
import ./grid { Heading, Square }
import ./levels
import ./plan { Parking, Piece, Plan }
import ./props { Prop }
import ./village { Ground }

pub fn at(column: Int, row: Int) -> Square { Square { column: column - 1, row: row - 1 } }

pub fn wagon(column: Int, row: Int) -> Piece { :prop(:wagon(at(column, row))) }

pub fn rig_at(column: Int, row: Int, heading: Heading) -> Piece {
  :rig(Parking { rear: at(column, row), heading })
}

pub fn plus(take plan: Plan, pieces: [Piece]) -> Plan {
  for piece in pieces {
    plan.place(piece) catch misfit { panic("{piece}: {misfit}") }
  }

  plan
}

pub fn painted(take plan: Plan, square: Square, ground: Ground) -> Plan {
  plan.paint(square, ground)
  plan
}

// Plain grass, with a lane along all of row 6.
pub fn bare_lane() -> Plan {
  var plan = Plan()
  for column in 1..=18 { plan.paint(at(column, 6), :lane) }
  plan
}

pub fn mile() -> Plan {
  plus(bare_lane(), [rig_at(2, 6, :east), :hill_road(at(18, 6))])
}

pub fn copy_of(index: Int) -> Plan { Plan.copy_of(levels.all[index].puzzle()) }

// A muddle of ground and pieces, which may or may not have a rig and a hill road.
pub fn muddle(seed: Int) -> Plan {
  var dice = random.new(seed), plan = Plan()
  (lanes, others) = (40 + dice.below(50), dice.below(12))
  for square in Plan().village.squares_of(:grass) {
    if dice.below(100) < lanes { plan.paint(square, :lane) }
    if dice.below(100) < others { plan.paint(square, Ground.all[dice.below(6)]) }
  }

  for _ in 0..40 {
    square = at(1 + dice.below(18), 1 + dice.below(12))
    (way, other_way) = (Heading.all[dice.below(4)], Heading.all[dice.below(4)])
    junction = if dice.below(2) == 0 {
      square.next(way)
    } else {
      square.next(way).next(way.clockwise)
    }

    prop = [
      Prop.wagon(square),
      :gate(square, way),
      :signpost(square, junction, other_way),
    ][dice.below(3)]
    for piece in [
      Piece.prop(prop),
      :rig(Parking { rear: square, heading: way }),
      :hill_road(square),
    ] {
      plan.place(piece) catch _ { continue }
    }
  }

  plan
}

// Every square is a lane, with the rig as in the mile, and the hill road in the top right corner.
pub fn open_field() -> Plan {
  var plan = Plan()
  for square in Plan().village.squares_of(:grass) { plan.paint(square, :lane) }
  plus(plan, [rig_at(2, 6, :east), :hill_road(at(18, 1))])
}

pub fn crowded_field() -> Plan { plus(open_field(), [wagon(9, 4), wagon(9, 6), wagon(9, 8)]) }
