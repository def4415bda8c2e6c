// Paints what moves by itself and has no part in the puzzle: the smoke and the ducks.
import browser
import ../rules/geometry { Point }
import ../rules/village { Village }
import ./brush { Pen, disc, noise, oval, placed }
import ./buildings

// The places where these things are, which are found once for each village.
pub data Haunts { chimneys: List<Point>, pond: Point? }

pub fn haunts_of(village: Village) -> Haunts {
  chimneys = buildings.houses_of(village).filter_map(house => buildings.chimney_of(house))

  // No village has more than one pond, so the middle of the water is the middle of that pond.
  water = village.squares_of(:pond)
  var total = Point {}
  for square in water { total += square.center() }
  Haunts {
    chimneys: chimneys.filter(at => noise(at, 7) < 0.55),
    pond: if water.is_empty() { none } else { total / F64(water.size) },
  }
}

pub fn paint(pen: Pen, haunts: Haunts, seconds: F64) {
  for chimney in haunts.chimneys { paint_smoke(pen, chimney, seconds) }
  pond = haunts.pond else return
  paint_duck(pen, pond, seconds * 0.35, 1.0, "#ffffff")
  for duckling in 1..=3 {
    paint_duck(pen, pond, seconds * 0.35 - 0.15 - 0.45 * F64(duckling), 0.55, "#ffe066")
  }
}

fn paint_smoke(pen: Pen, chimney: Point, seconds: F64) {
  for puff in 0..5 {
    age = (seconds * 0.16 + F64(puff) / 5.0 + noise(chimney, 8)).floor_mod(1.0)
    at = chimney + Point { x: age * 0.8, y: (age * 7.0).sin() * 0.06 - age * 0.55 }
    disc(pen, at.x, at.y, 0.05 + age * 0.16, "rgb(255 255 255 / {0.5 * (1.0 - age)})")
  }
}

fn paint_duck(pen: Pen, pond: Point, lap: F64, size: F64, color: Str) {
  placed(pen, pond, lap, () => {
    pen.translate(0, -0.52)
    pen.scale(size, size)
    oval(pen, -0.03, 0.0, 0.21, 0.13, "rgb(255 255 255 / 0.25)")
    oval(pen, 0.0, 0.0, 0.14, 0.09, color)
    oval(pen, 0.2, 0.0, 0.05, 0.03, "#f08a24")
    disc(pen, 0.12, 0.0, 0.06, color)
  })
}
