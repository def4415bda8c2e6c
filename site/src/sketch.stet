// A still picture of a plan, with its pieces where they start.
import browser
import ./motion { Motion, pose_of }
import ./paint/brush
import ./paint/buildings
import ./paint/convoy
import ./paint/land
import ./paint/pieces
import ./rules/maps { Position }
import ./rules/plan { Plan }

pub view Sketch(plan: Plan) {
  var canvas: HTMLCanvasElement? = none

  fn repaint() {
    pen = brush.prepare(@canvas else return) else return
    land.paint(pen, plan.village, plan.props)
    buildings.paint(pen, plan.village)
    for prop in plan.props { pieces.paint_road_arrow(pen, prop, pose_of(prop)) }
    for prop in plan.props { pieces.paint(pen, prop, pose_of(prop)) }
    if plan.parking?.rig() is some(rig) {
      convoy.paint_carriers(pen, Motion(Position { rig, props: [] }))
      convoy.paint_blade(pen, rig)
    }
  }

  task follow_plan {
    restart on plan

    repaint()
  }

  <canvas
    class="sketch"
    aria-hidden="true"
    on.mount={
      @canvas = element
      ResizeObserver(_ => repaint()).observe(element)
    }
  ></canvas>
}
