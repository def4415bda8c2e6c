// Paints the grass, the lanes, the ponds and the walled gardens.
import browser
import ../rules/geometry { Point }
import ../rules/grid { Heading, Square }
import ../rules/props { Prop }
import ../rules/village { Ground, Village }
import ./brush { Pen, disc, line, noise, oval, pick, placed, scattered, slab }

const flower_colors: List<Text> = ["#fffbe8", "#ffe27a", "#f7b6cf"]

// `props` aren't painted here, but the hill road's sign keeps off their squares.
pub fn paint(pen: Pen, village: Village, props: [Prop]) {
  paint_grass(pen, village)
  paint_lanes(pen, village)
  if village.hill_road is some(exit) {
    paint_hill_road(pen, village, exit)
    paint_hill_sign(pen, place_for_sign(village, exit, props), exit)
  }

  paint_ponds(pen, village)
  paint_gardens(pen, village)
}

// The grass is mown in checks, so that the player can count squares.
fn paint_grass(pen: Pen, village: Village) {
  pen.fill_style = "#9fc46c"
  pen.fill_rect(-1, -1, village.width() + 2, village.height() + 2)
  pen.fill_style = "#98be65"
  for row in 0..village.height() {
    for column in row % 2..village.width() by 2 {
      pen.fill_rect(F64(column) - 0.5, F64(row) - 0.5, 1, 1)
    }
  }

  for square in village.squares_of(:grass) {
    Point { x, y } = scattered(square.center(), 1, 0.35)
    line(
      pen,
      [
        (x - 0.05, y - 0.06),
        (x, y + 0.02),
        (x + 0.01, y - 0.09),
        (x, y + 0.02),
        (x + 0.07, y - 0.05),
      ],
      0.022,
      "#7ea852",
    )
    if noise(square.center(), 2) > 0.3 { continue }
    for petal in 0..4 {
      at = scattered(scattered(square.center(), 3, 0.25), 4 + petal, 0.15)
      disc(pen, at.x, at.y, 0.03, pick(flower_colors, square.center(), 9))
    }
  }
}

// Traces one shape round all the squares of this ground, which reaches `half` from their centers.
fn trace_patches(pen: Pen, village: Village, ground: Ground, half: F64, corner: F64) {
  pen.begin_path()
  for square in village.squares_of(ground) {
    (east, south) =
      (village.has(ground, square.next(:east)), village.has(ground, square.next(:south)))
    Point { x, y } = square.center()
    pen.round_rect(
      x - half,
      y - half,
      2.0 * half + if east { 1.0 } else { 0.0 },
      2.0 * half,
      corner,
    )
    if south {
      pen.round_rect(x - half, y - half, 2.0 * half, 2.0 * half + 1.0, corner)
    }

    if east and south and village.has(ground, square.next(:east).next(:south)) {
      pen.rect(x, y, 1, 1)
    }
  }
}

fn fill_patches(pen: Pen, village: Village, ground: Ground, half: F64, corner: F64, color: Str) {
  trace_patches(pen, village, ground, half, corner)
  brush.fill(pen, color)
}

fn paint_lanes(pen: Pen, village: Village) {
  fill_patches(pen, village, :lane, 0.48, 0.34, "#c5b17e")
  fill_patches(pen, village, :lane, 0.43, 0.3, "#ecdcb0")
  for square in village.squares_of(:lane) {
    for pebble in 0..4 {
      at = scattered(square.center(), pebble, 0.34)
      disc(pen, at.x, at.y, 0.02, "#dac796")
    }

    Point { x, y } = square.center()
    disc(pen, x, y + 0.015, 0.09, "#b39d68")
    disc(pen, x, y, 0.07, "#fffdf4")
  }
}

// The way off the map that the hill road takes. In a corner, it carries straight on from its lane.
fn way_out(village: Village, exit: Square) -> Heading {
  Heading.all
      .filter(way => village.ground_at(exit.next(way)) is none)
      .min_by(way => not village.has(:lane, exit.next(way.opposite())))
    else panic("the hill road is at the edge")
}

// The hill road is tarmac, with a checkered line across it.
fn paint_hill_road(pen: Pen, village: Village, exit: Square) {
  placed(pen, exit.center(), way_out(village, exit).vector().angle(), () => {
    slab(pen, 0.1, 0.0, 1.1, 0.98, "#f6f3ea", corner: 0.1)
    slab(pen, 0.13, 0.0, 1.06, 0.88, "#59616b", corner: 0.06)
    for check in 0..12 {
      (along, across) = (check / 6, check % 6)
      color = if (along + across) % 2 == 0 { "#ffffff" } else { "#262b31" }
      slab(
        pen,
        F64(along) * 0.146 - 0.073,
        F64(across) * 0.146 - 0.365,
        0.146,
        0.146,
        color,
        corner: 0.0,
      )
    }
  })
}

// The name stands on free grass beside the road if there's any, and otherwise on the road itself.
fn place_for_sign(village: Village, exit: Square, props: [Prop]) -> Square {
  Heading.all
      .map(way => exit.next(way))
      .filter(square => village.has(:grass, square) and not props.any(prop => prop.is_on(square)))
      .min_by(square => square == exit.next(way_out(village, exit).opposite()))
    else exit
}

fn paint_hill_sign(pen: Pen, square: Square, exit: Square) {
  placed(pen, square.center(), 0.0, () => {
    if square == exit { pen.scale(0.72, 0.72) }
    slab(pen, 0.0, 0.0, 0.92, 0.72, "#ffffff", corner: 0.12)
    slab(pen, 0.0, 0.0, 0.85, 0.65, "#23623a", corner: 0.09)
    brush.label(pen, "HILL", 0.0, -0.12, 0.24, "#ffffff")
    brush.label(pen, "ROAD", 0.0, 0.15, 0.24, "#ffffff")
  })
}

fn paint_ponds(pen: Pen, village: Village) {
  fill_patches(pen, village, :pond, 0.48, 0.48, "#d5cf9a")
  fill_patches(pen, village, :pond, 0.41, 0.41, "#7cc3d0")
  fill_patches(pen, village, :pond, 0.2, 0.2, "#68b3c8")
  for square in village.squares_of(:pond) {
    Point { x, y } = scattered(square.center(), 1, 0.22)
    if noise(square.center(), 2) < 0.5 {
      line(pen, [(x - 0.12, y), (x + 0.12, y)], 0.025, "#b9e3e8")
    } else {
      oval(pen, x, y, 0.1, 0.085, "#5c9d58")
      disc(pen, x + 0.02, y - 0.01, 0.03, "#fbd9e4")
    }
  }
}

fn paint_gardens(pen: Pen, village: Village) {
  half = Ground.wall.half
  placed(
    pen,
    brush.sunlight * 0.06,
    0.0,
    () => fill_patches(pen, village, :wall, half, 0.08, brush.shadow),
  )
  fill_patches(pen, village, :wall, half, 0.08, "#9b968a")

  pen.save()
  pen.clip()
  for square in village.squares_of(:wall) { paint_stones(pen, square.center()) }
  pen.restore()

  fill_patches(pen, village, :wall, half - 0.14, 0.04, "#6f5339")
  fill_patches(pen, village, :wall, half - 0.17, 0.04, "#8b6a48")
  for square in village.squares_of(:wall) { paint_crop(pen, village, square.center()) }
}

const stone_colors: List<Text> = ["#d9d4c6", "#c9c4b6", "#e4dfd2", "#bfbaad"]

// Paves the edges of a square. The soil then covers all but the outermost stones.
fn paint_stones(pen: Pen, center: Point) {
  for step in 0..4 {
    along = F64(step) * 0.25 - 0.375
    for side in [-0.37, 0.37] {
      color = pick(stone_colors, center + Point { x: side }, step)
      slab(pen, center.x + along, center.y + side, 0.225, 0.115, color, corner: 0.04)
      slab(pen, center.x + side, center.y + along, 0.115, 0.225, color, corner: 0.04)
    }
  }
}

table Crop | leaves: Str | heart: Str {
  cabbage  | "#5f9c55"   | "#b5dc8e"
  pumpkin  | "#4f8a45"   | "#ee9b3a"
  lavender | "#6d9464"   | "#a88bd4"
  lettuce  | "#7db554"   | "#9ed070"
}

// Plants stand three to a square each way, but leave room for the wall wherever there is one.
fn paint_crop(pen: Pen, village: Village, center: Point) {
  for place in 0..9 {
    offset = Point { x: F64(place % 3 - 1), y: F64(place / 3 - 1) }
    has_room = [offset, Point { x: offset.x }, Point { y: offset.y }].all(
      step => village.has(:wall, Square.around(center + step))
    )
    if not has_room { continue }

    at = center + offset / 3.0
    crop = pick(Crop.all, Point { x: (center.x / 6.0).floor(), y: at.y }, 5)
    size = 0.115 + 0.03 * noise(at, 6)
    disc(pen, at.x, at.y, size, crop.leaves)
    disc(pen, at.x - 0.01, at.y - 0.01, size * 0.55, crop.heart)
  }
}
