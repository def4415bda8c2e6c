// Paints the carriers, the girder and the blade.
import browser
import ../motion { Motion, Pose }
import ../rules/rig { End, Rig, blade_length }
import ./brush { Pen, disc, line, placed, slab }

pub table color_of(end: End) -> Str {
  :front => "#e8641b"
  :rear  => "#2274d0"
}

pub fn paint_carriers(pen: Pen, motion: Motion) {
  for end in End.all { paint_carrier(pen, motion.carrier_pose(end), color_of(end)) }
  paint_girder(pen, motion.shown.rig)
}

fn paint_carrier(pen: Pen, pose: Pose, color: Str) {
  placed(
    pen,
    pose.at + brush.sunlight * 0.05,
    pose.angle,
    () => slab(pen, 0.0, 0.0, 0.86, 0.78, brush.shadow, corner: 0.16),
  )
  placed(pen, pose.at, pose.angle, () => {
    for axle in [-0.26, 0.0, 0.26] { slab(pen, axle, 0.0, 0.2, 0.84, "#2b2d33", corner: 0.06) }
    slab(pen, 0.0, 0.0, 0.84, 0.68, color, corner: 0.13)
    disc(pen, 0.0, 0.0, 0.27, "rgb(0 0 0 / 0.25)")
  })
}

// The girder wears hazard stripes, since it's the part that can't pass over anything.
fn paint_girder(pen: Pen, rig: Rig) {
  placed(pen, rig.rear.at, bearing(rig), () => {
    slab(pen, 1.5, 0.0, 2.3, 0.5, "#f6c72e", corner: 0.05)
    pen.clip()
    for stripe in 0..9 {
      x = 0.3 + F64(stripe) * 0.3
      line(pen, [(x - 0.15, 0.3), (x + 0.15, -0.3)], 0.12, "#33343a")
    }
  })
}

fn bearing(rig: Rig) -> F64 { (rig.front.at - rig.rear.at).angle() }

// Traces the blade from its root, along the x axis. It stays within the shapes that the rules test.
fn trace_blade(pen: Pen) {
  pen.begin_path()
  pen.move_to(-0.08, -0.15)
  pen.line_to(0.4, -0.15)
  pen.bezier_curve_to(1.0, -0.15, 1.6, -0.17, 4.0, -0.12)
  pen.quadratic_curve_to(blade_length + 0.1, -0.09, blade_length + 0.1, -0.01)
  pen.quadratic_curve_to(blade_length + 0.05, 0.06, 4.0, 0.12)
  pen.bezier_curve_to(2.2, 0.17, 1.2, 0.27, 0.5, 0.15)
  pen.line_to(-0.08, 0.15)
  pen.close_path()
}

// A flat shape of the blade, for its shadow and its ghosts.
pub fn paint_silhouette(pen: Pen, rig: Rig, color: Str, edge: Str = "transparent") {
  placed(pen, rig.root(), bearing(rig), () => {
    trace_blade(pen)
    brush.fill(pen, color)
    brush.stroke(pen, 0.03, edge)
  })
}

pub fn paint_blade(pen: Pen, rig: Rig) {
  placed(pen, brush.sunlight * 0.2, 0.0, () => paint_silhouette(pen, rig, brush.shadow))
  paint_silhouette(pen, rig, "#ffffff", edge: "#66727f")
  placed(pen, rig.root(), bearing(rig), () => {
    trace_blade(pen)
    pen.clip()
    brush.polygon(pen, [(0.0, 0.07), (1.4, 0.05), (6.1, 0.0), (6.1, 0.3), (0.0, 0.3)], "#dfe6ee")
    slab(pen, -0.02, 0.0, 0.14, 0.5, "#8693a1")
    for band in [5.25, 5.95] { slab(pen, band, 0.0, 0.36, 0.5, "#e23b32") }
    slab(pen, 1.0, 0.0, 0.16, 0.6, color_of(:rear))
    slab(pen, 4.0, 0.0, 0.16, 0.6, color_of(:front))
  })
}
