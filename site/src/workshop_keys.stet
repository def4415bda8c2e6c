// Everything that the keyboard can do in the workshop, apart from pressing on the board.
import widgets/shortcuts { Command }
import ./commands
import ./drafting
import ./rules/grid { Heading }
import ./tools { Tool }

pub type Order = point(Heading) | choose(Tool) | let_go | undo | redo

pub live all = commands.undo_and_redo(Order.undo, Order.redo)
  + [Command { id: Order.let_go, label: "Let go", keys: "escape" }]
  + Tool.all.map(tool => Command { id: Order.choose(tool), label: tool.label, keys: tool.keys })
  + Heading.all.map(way => Command {
    id: Order.point(way),
    label: way.name,
    keys: commands.keys_for(:front, way),
  })

pub fn obey(order: Order) {
  match order {
    :point(way) => drafting.perform(:step(way))
    :choose(tool) => drafting.choose(tool)
    :let_go => drafting.let_go()
    :undo => drafting.perform(:undo)
    :redo => drafting.perform(:redo)
  }

  // Space and Enter then go to the board, and not to whichever button was pressed last.
  if order is :point(_) | :choose(_) { Window.focus("sheet") }
}
