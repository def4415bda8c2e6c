// The workshop's tools.
import icons
import widgets/shortcuts { Keys }
import ./rules/grid { Heading, Square }
import ./rules/plan { Misfit, Parking, Piece, Plan }
import ./rules/village { Ground }

pub table Tool | label: Str  | keys: Keys | ground: Ground? | icon: icons.Drawing {
  grass        | "Grass"     | "1"        | :grass          | icons.sprout
  lane         | "Lane"      | "2"        | :lane           | icons.route
  pond         | "Pond"      | "3"        | :pond           | icons.droplets
  garden       | "Garden"    | "4"        | :wall           | icons.brick_wall
  house        | "House"     | "5"        | :house          | icons.house
  tree         | "Tree"      | "6"        | :tree           | icons.tree_deciduous
  wagon        | "Wagon"     | "w"        | none            | icons.wheat
  gate         | "Gate"      | "g"        | none            | icons.fence
  signpost     | "Signpost"  | "s"        | none            | icons.milestone
  rig          | "Rig"       | "r"        | none            | icons.truck
  hill_road    | "Hill road" | "h"        | none            | icons.flag
  turn         | "Turn"      | "t"        | none            | icons.rotate_cw
  remove       | "Remove"    | "x"        | none            | icons.eraser
}

pub table advice_for(tool: Tool) -> Str {
  :grass     => "Click or drag to paint grass."
  :lane      => "Click or drag to paint lanes, which the carriers drive along."
  :pond      => "Click or drag to paint water. The rig swings over it, but no wagon can roll in."
  :garden    => "Click or drag to paint walled gardens. Only the tip and the root pass over them."
  :house     => "Click or drag to paint houses, which stop everything."
  :tree      => "Click or drag to paint trees, which stop everything."
  :wagon     => "Choose grass or a lane for a hay wagon."
  :gate      => "Choose grass for the gate's post, and then the square that it lies across."
  :signpost  => "Choose grass for the post, and then the lane square that it governs. Turn points it."
  :rig       => "Choose a lane for the rear carrier, and then a square in the way that the rig faces."
  :hill_road => "Choose a lane at the board's edge."
  :turn      => "Choose a gate, a signpost or the rig, to turn it clockwise."
  :remove    => "Choose a piece to take it away."
}

// A piece that faces some way is placed by two squares. This is the ground that the first has to
// be, and what's wrong if it isn't.
pub table anchorage_of(tool: Tool) -> (Ground, Misfit)? {
  :gate or :signpost => (:grass, :post_ground)
  :rig               => (:lane, :rig_ground)
  else               => none
}

// What a tool other than a brush makes of a plan. For most, the two squares are the same.
pub fn Tool.applied(self, take plan: Plan, first: Square, second: Square) -> Plan {
  match self {
    :wagon => plan.place(:prop(:wagon(first)))
    :gate => {
      way = Heading.all.first_where(side => first.next(side) == second) else fail Misfit.gate_apart
      plan.place(:prop(:gate(first, way)))
    }
    :signpost => plan.place(:prop(:signpost(first, second, :east)))
    :rig => {
      if (first.column == second.column) == (first.row == second.row) { fail Misfit.rig_ground }
      heading = Heading.nearest_to(second.center() - first.center())
      plan.place(:rig(Parking { rear: first, heading }))
    }
    :hill_road => plan.place(:hill_road(first))
    :turn => plan.turn_at(first)
    :remove => plan.remove_at(first)
    else => panic("a brush is used by strokes")
  }

  plan
}

// The nearby squares that would do as a piece's second.
pub fn Tool.choices(self, plan: Plan, first: Square) -> List<Square> {
  var choices = List<Square>()
  for row in first.row - 3..=first.row + 3 {
    for column in first.column - 3..=first.column + 3 {
      _ = @applied(copy plan, first, Square { column, row }) catch _ { continue }
      choices.push(Square { column, row })
    }
  }

  choices
}
