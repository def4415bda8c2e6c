// The board: a canvas for whatever moves, laid over the scenery.
import browser
import ./paint/brush { Pen }
import ./paint/convoy
import ./paint/pieces
import ./play
import ./scenery { Scenery }
import ./wording

fn animate(canvas: HTMLCanvasElement) {
  var last_frame = await Window.next_frame()
  loop {
    now = await Window.next_frame()

    // A hidden tab gets no frames, so a long gap counts as a short one.
    play.advance_picture(min(now - last_frame, 250.0) / 1000.0)
    last_frame = now
    if brush.prepare(canvas) is some(pen) { paint(pen) }
  }
}

fn paint(pen: Pen) {
  motion = play.motion
  for index, prop in motion.shown.props {
    pieces.paint_road_arrow(pen, prop, motion.prop_poses[index])
  }

  for index, prop in motion.shown.props { pieces.paint(pen, prop, motion.prop_poses[index]) }
  convoy.paint_carriers(pen, motion)
  convoy.paint_blade(pen, motion.shown.rig)
}

pub view Board() {
  <div class="board">
    <Scenery key={play.level_index} village={play.village}/>
    <canvas
      class="action"
      role="img"
      aria-label={wording.describe(play.journey.position)}
      on.mount={await animate(element)}
    ></canvas>
  </div>
}
