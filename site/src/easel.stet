// The workshop's board: a picture of the draft, under a sheet that takes the pointer and the keys.
import ./double_click
import ./drafting { Hand }
import ./rules/grid { Square }
import ./rules/levels { columns, rows }
import ./sketch { Sketch }

fn square_under(event: PointerEvent) -> Square {
  size = event.width / F64(columns)
  Square {
    column: (event.x / size).floor().to_int_clamped(),
    row: (event.y / size).floor().to_int_clamped(),
  }
}

fn is_held_by(event: PointerEvent) -> Bool { drafting.hand == Hand.pointer(event.id) }

// A second finger doesn't steal a stroke.
fn press(event: PointerEvent) {
  if event.button != 0 or (drafting.hand is some(:pointer(id)) and id != event.id) { return }
  if double_click.is_stray(event) { return }
  drafting.perform(:press(:pointer(event.id), square_under(event)))
}

fn move(event: PointerEvent) {
  if is_held_by(event) or drafting.hand is none { drafting.perform(:move_to(square_under(event))) }
}

fn is_click(event: KeyEvent) -> Bool { event.key is " " | "Enter" }

// Holding the key down while the cursor moves makes a drag.
fn press_key(event: KeyEvent) {
  if not is_click(event) { return }
  event.prevent_default()
  if not event.repeat { drafting.perform(:press(:key, drafting.cursor)) }
}

pub view Easel() {
  <div class="board">
    <Sketch plan={drafting.plan} contact={drafting.status.contact()}/>
    <div
      id="sheet"
      class="sheet"
      role="application"
      aria-label="The draft. The arrow keys move the cursor, and Space uses the tool."
      tabindex="0"
      on.keydown={press_key(event)}
      on.keyup={if is_click(event) and drafting.hand == Hand.key { drafting.perform(:release) }}
      on.blur={if drafting.hand == Hand.key { drafting.let_go() }}
      on.pointerdown={press(event)}
      on.pointermove={move(event)}
      on.pointerup={if is_held_by(event) { drafting.perform(:release) }}
      on.pointercancel={if is_held_by(event) { drafting.let_go() }}
    >
      <svg viewBox="0 0 {columns} {rows}" aria-hidden="true">
        for square in drafting.choices key (square.column, square.row) {
          <Mark square={square} class="choice"/>
        }
        if drafting.anchor is some(square) { <Mark square={square} class="anchor"/> }
        <Mark square={drafting.cursor} class="cursor"/>
      </svg>
    </div>
  </div>
}

view Mark(square: Square, ...rect) {
  <rect x={square.column} y={square.row} width="1" height="1" rx="0.12" .../>
}
