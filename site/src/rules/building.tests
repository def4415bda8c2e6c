// Helpers for the tests of the workshop's rules. Columns and rows count from 1 here, as they do for
// a player.
import ./grid { Heading, Square }
import ./levels
import ./plan { Parking, Piece, Plan }
import ./village { Ground }

pub fn at(column: Int, row: Int) -> Square { Square { column: column - 1, row: row - 1 } }

pub fn wagon(column: Int, row: Int) -> Piece { :prop(:wagon(at(column, row))) }

pub fn rig_at(column: Int, row: Int, heading: Heading) -> Piece {
  :rig(Parking { rear: at(column, row), heading })
}

pub fn plus(take plan: Plan, pieces: [Piece]) -> Plan {
  for piece in pieces {
    plan.place(piece) catch misfit { panic("{piece}: {misfit}") }
  }

  plan
}

pub fn painted(take plan: Plan, square: Square, ground: Ground) -> Plan {
  plan.paint(square, ground)
  plan
}

// Plain grass, with a lane along all of row 6.
pub fn bare_lane() -> Plan {
  var plan = Plan()
  for column in 1..=18 { plan.paint(at(column, 6), :lane) }
  plan
}

pub fn mile() -> Plan {
  plus(bare_lane(), [rig_at(2, 6, :east), :hill_road(at(18, 6))])
}

pub fn copy_of(index: Int) -> Plan { Plan.copy_of(levels.all[index].puzzle()) }
