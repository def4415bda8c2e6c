// Paints what moves by itself and has no part in the puzzle: the smoke and the ducks.
import browser
import ../rules/geometry { Point }
import ../rules/grid { Heading, Square }
import ../rules/village { Village }
import ./brush { Pen, disc, noise, oval, placed }
import ./buildings

// The places where these things are, which are found once for each village.
pub data Haunts { chimneys: List<Point>, ponds: List<Point> }

pub fn haunts_of(village: Village) -> Haunts {
  chimneys = buildings.houses_of(village).filter_map(house => buildings.chimney_of(house))
  Haunts {
    chimneys: chimneys.filter(at => noise(at, 7) < 0.55),
    ponds: ponds_of(village).filter_map(pond => place_to_swim(village, pond)),
  }
}

// The squares of each separate stretch of water.
fn ponds_of(village: Village) -> List<List<Square>> {
  var left = Set.of(village.squares_of(:pond)), ponds = List<List<Square>>()
  for first in village.squares_of(:pond) {
    var pond = List<Square>(), reached: List<Square> = [first]
    while reached.pop() is some(square) {
      if not left.swap_remove(square) { continue }
      pond.push(square)
      reached.append(Heading.all.map(way => square.next(way)))
    }

    if not pond.is_empty() { ponds.push(pond) }
  }

  ponds
}

// Ducks swim in a circle, as near the middle of their pond as there's room. A narrow one has none.
fn place_to_swim(village: Village, pond: [Square]) -> Point? {
  var total = Point {}
  for square in pond { total += square.center() }
  middle = total / F64(pond.size)
  corners = pond.map(square => square.center() + Point { x: 0.5, y: 0.5 })
  ([middle] + corners)
    .filter(center => has_room_to_swim(village, center))
    .min_by(center => center.squared_distance(middle))
}

fn has_room_to_swim(village: Village, center: Point) -> Bool {
  reach = [-0.9, 0.0, 0.9]
  reach.all(x => reach.all(y => village.has(:pond, Square.around(center + Point { x, y }))))
}

pub fn paint(pen: Pen, haunts: Haunts, seconds: F64) {
  for chimney in haunts.chimneys { paint_smoke(pen, chimney, seconds) }
  for pond in haunts.ponds {
    paint_duck(pen, pond, seconds * 0.35, 1.0, "#ffffff")
    for duckling in 1..=3 {
      paint_duck(pen, pond, seconds * 0.35 - 0.15 - 0.45 * F64(duckling), 0.55, "#ffe066")
    }
  }
}

fn paint_smoke(pen: Pen, chimney: Point, seconds: F64) {
  for puff in 0..5 {
    age = (seconds * 0.16 + F64(puff) / 5.0 + noise(chimney, 8)).floor_mod(1.0)
    at = chimney + Point { x: age * 0.8, y: (age * 7.0).sin() * 0.06 - age * 0.55 }
    disc(pen, at.x, at.y, 0.05 + age * 0.16, "rgb(255 255 255 / {0.5 * (1.0 - age)})")
  }
}

fn paint_duck(pen: Pen, pond: Point, lap: F64, size: F64, color: Str) {
  placed(pen, pond, lap, () => {
    pen.translate(0, -0.52)
    pen.scale(size, size)
    oval(pen, -0.03, 0.0, 0.21, 0.13, "rgb(255 255 255 / 0.25)")
    oval(pen, 0.0, 0.0, 0.14, 0.09, color)
    oval(pen, 0.2, 0.0, 0.05, 0.03, "#f08a24")
    disc(pen, 0.12, 0.0, 0.06, color)
  })
}
