// A canvas with the parts of a village that never move. It's only painted when its size changes.
import browser
import ./paint/brush
import ./paint/buildings
import ./paint/land
import ./rules/props { Prop }
import ./rules/village { Village }

pub view Scenery(village: Village, props: [Prop]) {
  fn repaint(canvas: HTMLCanvasElement) {
    pen = brush.prepare(canvas) else return
    land.paint(pen, village, props)
    buildings.paint(pen, village)
  }

  <canvas
    class="scenery"
    aria-hidden="true"
    on.mount={ResizeObserver(_ => repaint(element)).observe(element)}
  ></canvas>
}
