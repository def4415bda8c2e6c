// Clicking the arrows on the board, and dragging the carriers.
import ./double_click
import ./handles { Handle }
import ./play { ArrowPress, Drag }
import ./rules/geometry { Point }
import ./rules/levels

// How many squares a press on an arrow has to go before it's a drag.
const least_slide = 0.5

var hovered: Handle? = none

pub live is_dragging = play.drag is some(drag) and drag.arrow_press is none
pub live is_over_arrow = @hovered is some(:arrow(_))
pub live is_over_carrier = @hovered is some(:carrier(_))

fn point_of(event: PointerEvent) -> Point {
  Point { x: event.x, y: event.y } * (F64(levels.columns) / event.width) - Point { x: 0.5, y: 0.5 }
}

fn handle_under(event: PointerEvent) -> Handle? {
  handles.handle_at(point_of(event), play.journey.position.rig, play.offered)
}

pub fn press(event: PointerEvent) {
  // It can't be known yet whether this is a click or a drag.
  claim never uses play.drive

  if event.button != 0 or play.drag is not none or double_click.is_stray(event) { return }
  handle = handle_under(event) else return
  hover(none)
  match handle {
    :arrow(move) => {
      arrow_press = ArrowPress { move, at: point_of(event) }
      play.hold(Drag { pointer_id: event.id, end: move.end, arrow_press })
    }
    :carrier(end) => play.hold(Drag { pointer_id: event.id, end })
  }
}

pub fn move(event: PointerEvent) {
  if play.drag is some(drag) {
    if drag.pointer_id == event.id { pull(drag, point_of(event)) }
  } else if not event.touch {
    hover(handle_under(event))
  }
}

// Drives until the carrier catches up with the pointer, is refused, or reaches the hill road, where
// no move is on offer. It can't go to and fro, since each move that's made takes it nearer.
fn pull(held: Drag, point: Point) {
  if held.arrow_press is some(arrow) and (point - arrow.at).length() < least_slide { return }
  var refused = held.refused
  loop {
    rig = play.journey.position.rig
    wanted = handles.move_toward(point, held.end, rig, play.offered) else break
    if wanted == refused { break }
    play.drive(wanted)
    refused = if play.is_refused { wanted } else { none }
  }

  // Driving ends a drag, so this takes hold again, except at the hill road. There the arrival's
  // card is about to cover the board, which then might not hear the pointer lift.
  if not play.has_arrived { play.hold(Drag { ..held, refused, arrow_press: none }) }
}

pub fn release(event: PointerEvent) {
  clicked = if play.drag?.pointer_id == event.id { play.drag?.arrow_press } else { none }
  cancel(event)
  if clicked is some(arrow) { play.drive(arrow.move) }
}

pub fn cancel(event: PointerEvent) {
  claim never uses play.drive

  if play.drag?.pointer_id == event.id { play.hold(none) }
}

pub fn hover(handle: Handle?) {
  @hovered = handle
  play.aim_at(if handle is some(:arrow(wanted)) { wanted } else { none })
}
