// What the other claims come to for the people in the houses. The last claim here names neither the
// contact test nor the shapes of the parts, so a slip in those can't leave it true.
import ./clearance { is_clear }
import ./geometry { Bar, Block, Point }
import ./grid { Square }
import ./rig { Part, Rig }
import ./village { Village }

// The point of the blade's center line that's this share of the way from its root to its tip.
spec fn blade_at(rig: Rig, share: F64) -> Point { rig.root().toward(rig.tip(), share) }

spec fn lies_along(bar: Bar, share: F64, point: Point) -> Bool {
  place = bar.from.toward(bar.to, share)
  0.0 <= share <= 1.0 and (point.x - place.x).abs() <= 1e-8 and (point.y - place.y).abs() <= 1e-8
}

spec fn is_inside(square: Square, point: Point) -> Bool {
  (point.x - F64(square.column)).abs() <= 0.499999 and (point.y - F64(square.row)).abs() <= 0.499999
}

// The root, the girder and the tip leave no point of the blade out.
pub proof fn parts_cover_the_blade(rig: Rig, share: F64) {
  require 0.0 <= share <= 1.0

  spec point = blade_at(rig, share)
  spec squares = share * 6.0
  claim if squares <= 1.0 { lies_along(rig.shape_of(:root), 1.0 - squares, point) }
  claim if 1.0 < squares <= 4.0 {
    lies_along(rig.shape_of(:girder), (squares - 1.0) / 3.0, point)
  }

  claim if 4.0 < squares { lies_along(rig.shape_of(:tip), (squares - 4.0) / 2.0, point) }
}

proof fn part_is_outside(rig: Rig, part: Part, share: F64, point: Point, house: Square) {
  require house.center().is_modest(), point.x.abs() <= 20000.0, point.y.abs() <= 20000.0
  require lies_along(rig.shape_of(part), share, point)
  require rig.shape_of(part).contact(Block.square(house.center(), 0.5)) is none
  claim not is_inside(house, point)

  (bar, block) = (rig.shape_of(part), Block.square(house.center(), 0.5))
  if is_inside(house, point) {
    place = bar.from.toward(bar.to, share)
    stays_inside(point.x, place.x, block.center.x)
    stays_inside(point.y, place.y, block.center.y)
    geometry.crossing_is_contact(bar, block, share)
  }
}

proof fn stays_inside(point: F64, place: F64, center: F64) {
  require point.abs() <= 20000.0, center.abs() <= 5000.0, place.abs() <= 20000.0
  require (point - place).abs() <= 1e-8, (point - center).abs() <= 0.499999
  claim (place - center).abs() <= 0.4999995
}

// In a pose that the rules call clear, no point from the root to the tip is inside a house.
pub proof fn blade_is_outside(village: Village, rig: Rig, share: F64, house: Square) {
  require is_clear(village, rig), 0.0 <= share <= 1.0
  require village.has(:house, house), house.center().is_modest()
  claim not is_inside(house, blade_at(rig, share))

  parts_cover_the_blade(rig, share)
  (point, squares) = (blade_at(rig, share), share * 6.0)
  if not is_inside(house, point) { return }
  if squares <= 1.0 {
    part_is_outside(rig, :root, 1.0 - squares, point, house)
  } else {
    if squares <= 4.0 {
      part_is_outside(rig, :girder, (squares - 1.0) / 3.0, point, house)
    } else {
      part_is_outside(rig, :tip, (squares - 4.0) / 2.0, point, house)
    }
  }
}
