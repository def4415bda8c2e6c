// Paints the wagons, the gates and the signposts.
import browser
import ../motion { Pose }
import ../rules/geometry { Point }
import ../rules/props { Prop }
import ./brush { Pen, disc, line, placed, polygon, slab }

const sign_color = "#7b3fb8"

// A signpost's arrow is repeated on its junction, with a dotted line between the two.
pub fn paint_road_arrow(pen: Pen, prop: Prop, pose: Pose) {
  :signpost(_, junction, _) = prop else return
  center = junction.center()
  for dot in 3..7 {
    at = center.toward(pose.at, F64(dot) / 8.0)
    disc(pen, at.x, at.y, 0.035, sign_color)
  }

  placed(pen, center, pose.angle, () => {
    disc(pen, 0.0, 0.0, 0.33, sign_color)
    line(pen, [(-0.18, 0.0), (0.18, 0.0)], 0.08, "#ffffff")
    line(pen, [(0.03, -0.15), (0.18, 0.0), (0.03, 0.15)], 0.08, "#ffffff")
  })
}

pub fn paint(pen: Pen, prop: Prop, pose: Pose) {
  match prop {
    :wagon(_) => paint_wagon(pen, pose)
    :gate(_, _) => paint_gate(pen, pose)
    :signpost(_, _, _) => paint_signpost(pen, pose)
  }
}

fn paint_wagon(pen: Pen, pose: Pose) {
  placed(pen, pose.at, 0.0, () => {
    slab(pen, 0.06, 0.09, 0.78, 0.7, brush.shadow, corner: 0.1)
    for axle in [-0.2, 0.2] { slab(pen, axle, 0.0, 0.28, 0.82, "#46301f", corner: 0.05) }
    slab(pen, 0.0, 0.0, 0.78, 0.66, "#9a4a2a", corner: 0.05)
    slab(pen, 0.0, 0.0, 0.67, 0.55, "#dfa92f", corner: 0.14)
    slab(pen, -0.02, -0.03, 0.56, 0.42, "#f8d457", corner: 0.16)
    for straw in 0..12 {
      Point { x, y } = brush.scattered(Point {}, straw, 0.24)
      slant = brush.noise(Point {}, straw) * 0.14 - 0.07
      line(
        pen,
        [(x - 0.08, y - slant), (x + 0.08, y + slant)],
        0.022,
        if straw % 2 == 0 { "#c98f22" } else { "#fff0a6" },
      )
    }
  })
}

fn paint_gate(pen: Pen, pose: Pose) {
  placed(
    pen,
    pose.at + brush.sunlight * 0.1,
    pose.angle,
    () => line(pen, [(0.0, 0.0), (1.36, 0.0)], 0.2, brush.shadow),
  )
  placed(pen, pose.at, pose.angle, () => {
    slab(pen, 0.7, 0.0, 1.44, 0.24, "#5b3520", corner: 0.06)
    slab(pen, 0.7, 0.0, 1.38, 0.17, "#fff6e3", corner: 0.04)
    line(
      pen,
      [(0.2, 0.07), (0.5, -0.07), (0.8, 0.07), (1.1, -0.07), (1.36, 0.07)],
      0.055,
      "#b5452c",
    )
    disc(pen, 0.0, 0.0, 0.2, "#5b3520")
    disc(pen, 0.0, 0.0, 0.15, "#b9834f")
    disc(pen, 0.0, 0.0, 0.05, "#5b3520")
  })
}

const finger: List<(F64, F64)> = [
  (-0.34, -0.13), (0.18, -0.13), (0.4, 0.0), (0.18, 0.13), (-0.34, 0.13), (-0.25, 0.0),
]

fn paint_signpost(pen: Pen, pose: Pose) {
  disc(pen, pose.at.x, pose.at.y, 0.3, "#cfc8b4")
  placed(pen, pose.at + brush.sunlight * 0.1, pose.angle, () => polygon(pen, finger, brush.shadow))
  placed(pen, pose.at, pose.angle, () => {
    polygon(pen, finger, "#ffffff")
    brush.stroke(pen, 0.06, sign_color)
    disc(pen, 0.0, 0.0, 0.06, sign_color)
  })
}
