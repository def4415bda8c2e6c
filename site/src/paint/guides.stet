// Paints what isn't really there: the arrows to click, the ghost of a move, and the place where it
// would go wrong.
import browser
import math { tau }
import ../handles
import ../motion
import ../rules/geometry { Block, Point }
import ../rules/moves { Swing }
import ../rules/props { Prop }
import ../rules/rig { Rig }
import ../rules/steering { Move }
import ./brush { Pen, disc, placed, ring }
import ./convoy
import ./pieces

const alarm = "#e0231b"

pub fn paint_arrow(pen: Pen, rig: Rig, move: Move, is_aimed: Bool = false) {
  placed(pen, handles.place_of(:arrow(move), rig), move.heading.vector().angle(), () => {
    if is_aimed { pen.scale(1.4, 1.4) }
    brush.polygon(pen, [(-0.1, -0.19), (0.17, 0.0), (-0.1, 0.19), (-0.04, 0.0)], "#ffffff")
    brush.stroke(pen, 0.12, "#ffffff")
    brush.stroke(pen, 0.05, convoy.color_of(move.end))
    brush.fill(pen, convoy.color_of(move.end))
  })
}

// The ground that the blade would sweep, where it would stop, and where the props would land.
pub fn paint_ghost(pen: Pen, swing: Swing) {
  is_refused = swing.refusal is not none
  paint_sweep(
    pen,
    swing,
    if is_refused { "rgb(224 35 27 / 0.25)" } else { "rgb(255 255 255 / 0.38)" },
  )

  for index, prop in swing.last().props {
    if prop != swing.frames[0].props[index] { paint_landing(pen, prop) }
  }

  if swing.frames.size == 1 { return }
  convoy.paint_silhouette(
    pen,
    swing.last().rig,
    if is_refused { "rgb(255 130 120 / 0.65)" } else { "rgb(255 255 255 / 0.6)" },
    edge: if is_refused { alarm } else { "#4c5866" },
  )
}

// A faint copy of a prop, in a dashed frame so that it isn't taken for another one.
fn paint_landing(pen: Pen, prop: Prop) {
  pen.save()
  pen.global_alpha = 0.5
  pieces.paint(pen, prop, motion.pose_of(prop))
  pen.global_alpha = 1
  Block { center, half } = prop.block()
  pen.set_line_dash([0.1, 0.11])
  pen.begin_path()
  pen.round_rect(
    center.x - half.x - 0.1,
    center.y - half.y - 0.1,
    2.0 * half.x + 0.2,
    2.0 * half.y + 0.2,
    0.12,
  )
  brush.stroke(pen, 0.045, "#ffffff")
  pen.restore()
}

// The lines are stroked as one path, so the places where they overlap are no darker than the rest.
fn paint_sweep(pen: Pen, swing: Swing, color: Str) {
  pen.begin_path()
  for frame in swing.frames {
    (root, tip) = (frame.rig.root(), frame.rig.tip())
    pen.move_to(root.x, root.y)
    pen.line_to(tip.x, tip.y)
  }

  brush.stroke(pen, 0.22, color)
}

// A star at the point of contact. For its first moments, a ring spreads from it to catch the eye.
pub fn paint_contact(pen: Pen, at: Point, seconds_old: F64) {
  if seconds_old < 0.6 {
    share = seconds_old / 0.6
    ring(pen, at.x, at.y, 0.3 + share, 0.14 * (1.0 - share), "rgb(224 35 27 / {1.0 - share})")
  }

  placed(pen, at, 0.2, () => {
    brush.polygon(pen, List.filled_by(16, star_point), "#ffe14d")
    brush.stroke(pen, 0.05, alarm)
    disc(pen, 0.0, 0.0, 0.08, alarm)
  })
}

fn star_point(index: Int) -> (F64, F64) {
  (angle, reach) = (F64(index) * tau / 16.0, if index % 2 == 0 { 0.36 } else { 0.19 })
  (angle.cos() * reach, angle.sin() * reach)
}
