// The board: a canvas for whatever moves, laid over the scenery.
import browser
import ./paint/brush { Pen }
import ./paint/convoy
import ./paint/guides
import ./paint/life
import ./paint/pieces
import ./play
import ./pointer
import ./rules/moves { Swing }
import ./rules/refusals { Refusal }
import ./scenery { Scenery }
import ./wording

live haunts = life.haunts_of(play.village)

// A longer gap between frames, in milliseconds, means that the tab was hidden or stalled.
const longest_gap = 500.0

fn animate(canvas: HTMLCanvasElement) {
  // What was left to show when the board went out of sight is skipped, since its knocks would be
  // late.
  play.skip_picture_to_end()
  var last_frame = await Window.next_frame()
  loop {
    now = await Window.next_frame()
    if now - last_frame > longest_gap { play.skip_picture_to_end() }

    // For someone who'd rather not see motion, each move is over at once and the ducks hold still.
    is_calm = Window.matches_media("(prefers-reduced-motion: reduce)")
    play.advance_picture(if is_calm { 10.0 } else { (now - last_frame) / 1000.0 })
    last_frame = now

    pen = brush.prepare(canvas) else continue
    life.paint(pen, @haunts, if is_calm { 0.0 } else { now / 1000.0 })
    paint_game(pen)
  }
}

fn paint_game(pen: Pen) {
  motion = play.motion
  for index, prop in motion.shown.props {
    pieces.paint_road_arrow(pen, prop, motion.prop_poses[index])
  }

  for index, prop in motion.shown.props { pieces.paint(pen, prop, motion.prop_poses[index]) }
  convoy.paint_carriers(pen, motion)

  // A ghost starts from where the game is, so it waits for the picture to get there.
  ghost = if motion.is_playing() { none } else { ghost_to_show() }
  if ghost is some(swing) { guides.paint_ghost(pen, swing) }
  convoy.paint_blade(pen, motion.shown.rig)
  if not motion.is_playing() {
    for move in play.offered {
      guides.paint_arrow(
        pen,
        motion.shown.rig,
        move,
        is_aimed: move == play.aim or move == play.hint,
      )
    }
  }

  if ghost?.refusal is some(refusal) { paint_refusal(pen, refusal) }
}

fn ghost_to_show() -> Swing? {
  if play.preview is none { play.setback?.swing } else { play.preview }
}

// Only a move that was really tried gets the spreading ring.
fn paint_refusal(pen: Pen, refusal: Refusal) {
  seconds_old = if play.setback is some(setback) and setback.swing.refusal == refusal {
    setback.seconds_old
  } else {
    F64.infinity()
  }

  guides.paint_contact(pen, refusal.at, seconds_old)
}

pub view Board() {
  <div class="board">
    <Scenery key={play.course?.key} village={play.village} props={play.puzzle.start.props}/>
    <canvas
      class="action"
      class.over-arrow={pointer.is_over_arrow}
      class.over-carrier={pointer.is_over_carrier}
      class.dragging={pointer.is_dragging}
      role="img"
      aria-label={wording.describe(play.journey.position)}
      on.pointerdown={pointer.press(event)}
      on.pointermove={pointer.move(event)}
      on.pointerup={pointer.release(event)}
      on.pointercancel={pointer.cancel(event)}
      on.pointerleave={pointer.hover(none)}
      on.mount={await animate(element)}
    ></canvas>
  </div>
}
