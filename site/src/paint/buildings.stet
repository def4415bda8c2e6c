// Paints what's too tall for the blade: the houses and the trees.
import browser
import math { pi, tau }
import ../rules/geometry { Block, Point }
import ../rules/grid { Square }
import ../rules/village { Village }
import ./brush { Pen, disc, line, noise, pick, placed, polygon, slab }

table Roof   | lit: Str  | half_lit: Str | shaded: Str {
  tile       | "#e0805a" | "#cc6a48"     | "#ad5238"
  old_tile   | "#c96a55" | "#b45845"     | "#934437"
  slate      | "#8c9bab" | "#768697"     | "#5d6c7d"
  brown_tile | "#b98460" | "#a36f4e"     | "#85573d"
}

pub fn paint(pen: Pen, village: Village) {
  houses = houses_of(village)
  for house in houses { paint_shadow(pen, house) }
  for house in houses { paint_house(pen, house) }
  for square in village.squares_of(:tree) { paint_tree(pen, square.center()) }
}

// Divides the squares that are built on into rectangles, each of which gets one roof.
pub fn houses_of(village: Village) -> List<Block> {
  var left = Set.of(village.squares_of(:house)), houses = List<Block>()
  for corner in village.squares_of(:house) {
    if not left.has(corner) { continue }
    var width = 1, height = 1
    while squares_in(corner, width + 1, 1).all(square => left.has(square)) { width += 1 }
    while squares_in(corner, width, height + 1).all(square => left.has(square)) { height += 1 }

    // Anything larger than a church becomes a row of cottages.
    if width * height > 8 or max(width, height) > 4 {
      (width, height) = (min(width, 3), min(height, if width >= 3 { 2 } else { 3 }))
    }

    for square in squares_in(corner, width, height) { left.swap_remove(square) }

    half = Point { x: F64(width), y: F64(height) } / 2.0
    houses.push(Block { center: corner.center() + half - Point { x: 0.5, y: 0.5 }, half })
  }

  houses
}

fn squares_in(corner: Square, width: Int, height: Int) -> List<Square> {
  List.filled_by(width * height, index => Square {
    column: corner.column + index % width,
    row: corner.row + index / width,
  })
}

fn is_church(house: Block) -> Bool { house.half.x >= 2.0 and house.half.y >= 1.0 }

pub fn chimney_of(house: Block) -> Point? {
  if is_church(house) { return none }
  side = if noise(house.center, 3) < 0.5 { -0.45 } else { 0.45 }
  house.center + Point { x: house.half.x * side, y: house.half.y * 0.4 }
}

fn paint_shadow(pen: Pen, house: Block) {
  (Point { x: left, y: top }, Point { x: right, y: bottom }) =
    (house.center - house.half, house.center + house.half)
  Point { x, y } = brush.sunlight * 0.24
  polygon(
    pen,
    [
      (right, top),
      (right + x, top + y),
      (right + x, bottom + y),
      (left + x, bottom + y),
      (left, bottom),
    ],
    brush.shadow,
  )
}

// A roof covers exactly the squares that the rules test, so a point of contact is on its edge.
fn paint_house(pen: Pen, house: Block) {
  roof = if is_church(house) { Roof.slate } else { pick(Roof.all, house.center, 1) }
  paint_roof(pen, house, roof)
  if is_church(house) {
    tower = Block.square(house.center - Point { x: house.half.x - 0.95 }, 0.62)
    paint_shadow(pen, tower)
    slab(pen, tower.center.x, tower.center.y, 1.24, 1.24, "#ddd5c0")
    paint_roof(pen, Block.square(tower.center, 0.5), :old_tile, hip: 1.0)
    disc(pen, tower.center.x, tower.center.y, 0.07, "#f5cf5b")
  }

  if chimney_of(house) is some(at) {
    slab(pen, at.x + 0.05, at.y + 0.07, 0.26, 0.26, brush.shadow)
    slab(pen, at.x, at.y, 0.24, 0.24, "#e9dcc3")
    disc(pen, at.x, at.y, 0.065, "#54433a")
  }
}

// `hip` is how far the ridge stops short of the ends, as a share of the roof's half width.
fn paint_roof(pen: Pen, house: Block, roof: Roof, hip: F64 = 0.6) {
  is_across = house.half.x >= house.half.y
  (long, short) = (max(house.half.x, house.half.y), min(house.half.x, house.half.y))
  ridge = long - short * hip
  placed(pen, house.center, if is_across { 0.0 } else { pi / 2.0 }, () => {
    // Turning the roof would otherwise put its lit side away from the sun.
    if not is_across { pen.scale(1, -1) }
    slab(pen, 0.0, 0.0, 2.0 * long, 2.0 * short, roof.half_lit, corner: 0.0)
    polygon(pen, [(-long, -short), (long, -short), (ridge, 0.0), (-ridge, 0.0)], roof.lit)
    polygon(pen, [(-long, short), (long, short), (ridge, 0.0), (-ridge, 0.0)], roof.shaded)
    paint_courses(pen, long, short, ridge)
    for end in [-1.0, 1.0] {
      (eave, peak) = (end * (long - 0.02), end * ridge)
      line(
        pen,
        [(eave, 0.02 - short), (peak, 0.0), (-peak, 0.0), (peak, 0.0), (eave, short - 0.02)],
        0.04,
        "rgb(255 240 220 / 0.3)",
      )
    }
  })
}

// The rows of tiles, which go round the roof like contour lines.
fn paint_courses(pen: Pen, long: F64, short: F64, ridge: F64) {
  courses = (short * 6.0).round()
  pen.begin_path()
  for course in 1..=courses.to_int_clamped() {
    share = F64(course) / courses
    (x, y) = (ridge + (long - ridge) * share - 0.01, short * share - 0.01)
    pen.rect(-x, -y, 2.0 * x, 2.0 * y)
  }

  brush.stroke(pen, 0.02, "rgb(50 20 10 / 0.17)")
}

fn paint_tree(pen: Pen, center: Point) {
  paint_crown(pen, center + brush.sunlight * 0.18, 1.0, brush.shadow)
  paint_crown(pen, center, 1.0, "#39703f")
  paint_crown(pen, center - brush.sunlight * 0.05, 0.78, "#4c8a49")
  paint_crown(pen, center - brush.sunlight * 0.11, 0.42, "#66a456")
  if noise(center, 4) > 0.35 { return }
  for apple in 0..5 {
    at = brush.scattered(center, apple, 0.27)
    disc(pen, at.x, at.y, 0.035, "#e8574a")
  }
}

fn paint_crown(pen: Pen, center: Point, size: F64, color: Str) {
  pen.begin_path()
  for lobe in 0..7 {
    angle = F64(lobe) * tau / 7.0 + size * 3.0
    at = center + Point { x: angle.cos(), y: angle.sin() } * (0.29 * size)
    pen.move_to(center.x, center.y)
    pen.arc(at.x, at.y, 0.22 * size, angle - pi, angle + pi)
  }

  pen.move_to(center.x, center.y)
  pen.arc(center.x, center.y, 0.3 * size, 0, tau)
  brush.fill(pen, color)
}
