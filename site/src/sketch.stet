// A still picture of a plan, with its pieces where they start.
import browser
import ./motion { Motion, pose_of }
import ./paint/brush
import ./paint/buildings
import ./paint/convoy
import ./paint/guides
import ./paint/land
import ./paint/pieces
import ./rules/geometry { Point }
import ./rules/maps { Position }
import ./rules/plan { Plan }

// `contact` is a point to mark, where the rig touches something.
pub view Sketch(plan: Plan, contact: Point? = none) {
  var canvas: HTMLCanvasElement? = none

  fn repaint() {
    pen = brush.prepare(@canvas else return) else return
    land.paint(pen, plan.village, plan.props)
    buildings.paint(pen, plan.village)
    for prop in plan.props { pieces.paint_road_arrow(pen, prop, pose_of(prop)) }
    for prop in plan.props { pieces.paint(pen, prop, pose_of(prop)) }
    if plan.parking?.rig() is some(rig) {
      convoy.paint_carriers(pen, Motion(Position { rig, props: [] }))
      convoy.paint_blade(pen, rig)
    }

    if contact is some(at) { guides.paint_contact(pen, at, F64.infinity()) }
  }

  task follow_plan {
    restart on plan, contact

    repaint()
  }

  <canvas
    class="sketch"
    aria-hidden="true"
    on.mount={
      @canvas = element
      ResizeObserver(_ => repaint()).observe(element)
    }
  ></canvas>
}
