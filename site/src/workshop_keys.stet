// Everything that the keyboard can do in the workshop, apart from pressing on the board.
import widgets/shortcuts { Command }
import ./commands
import ./drafting
import ./rules/grid { Heading }
import ./tools { Tool }

type Order = point(Heading) | choose(Tool) | let_go | undo | redo

live general: List<Command<Order>> = [
  Command { id: :let_go, label: "Let go", keys: "escape" },
  Command { id: :undo, label: "Undo", keys: "z" },
  Command { id: :undo, label: "Undo", keys: "mod+z" },
  Command { id: :redo, label: "Redo", keys: "y" },
  Command { id: :redo, label: "Redo", keys: "mod+shift+z" },
]

live all = @general
  + Tool.all.map(tool => Command { id: Order.choose(tool), label: tool.label, keys: tool.keys })
  + Heading.all.map(way => Command {
    id: Order.point(way),
    label: way.name,
    keys: commands.keys_for(:front, way),
  })

var listener = shortcuts.Listener()

// What the last key meant as it went down, which is all that it can mean while it's held.
var pressed: Order? = none

pub fn press(event: KeyEvent) {
  meant = @listener.press(event, @all)
  if not event.repeat { @pressed = meant }
  order = meant else return
  if order != @pressed { return }
  match order {
    :point(way) => drafting.perform(:step(way))
    :choose(tool) => drafting.choose(tool)
    :let_go => drafting.let_go()
    :undo => drafting.perform(:undo)
    :redo => drafting.perform(:redo)
  }

  // Space and Enter then go to the board, and not to whichever button was pressed last.
  if order is :point(_) | :choose(_) { Window.focus("sheet") }
}
