// Everything that the keyboard can do in the game.
import widgets/shortcuts { Command, Keys }
import ./play
import ./rules/grid { Heading }
import ./rules/rig { End }
import ./rules/steering { Move }
import ./wording

pub type Order = drive(Move) | preview(Move) | undo | redo | restart | hint

pub table keys_for(end: End, heading: Heading) -> Keys {
  :front | :north => "up"
  :front | :east  => "right"
  :front | :south => "down"
  :front | :west  => "left"
  :rear  | :north => "w"
  :rear  | :east  => "d"
  :rear  | :south => "s"
  :rear  | :west  => "a"
}

fn commands_for(move: Move) -> List<Command<Order>> {
  (label, keys) = (wording.name_of(move), keys_for(move.end, move.heading))
  [
    Command { id: :drive(move), label, keys },
    Command { id: :preview(move), label: "Preview {label}", keys: "shift+{keys}" },
  ]
}

// The game and the workshop share these. People try the last two out of habit.
pub fn undo_and_redo<T: Copy>(undo: T, redo: T) -> List<Command<T>> {
  [
    Command { id: undo, label: "Undo", keys: "z" },
    Command { id: redo, label: "Redo", keys: "y" },
    Command { id: undo, label: "Undo", keys: "mod+z" },
    Command { id: redo, label: "Redo", keys: "mod+shift+z" },
  ]
}

// These lists never change, and nor does the workshop's. They're live values because the prover
// can't tell that a constant's keys are valid, which it needs for the claims in app.stet.
live general: List<Command<Order>> = undo_and_redo(Order.undo, Order.redo) + [
  Command { id: :restart, label: "Restart", keys: "r" },
  Command { id: :hint, label: "Hint", keys: "h" },
]

// The help gives just one key for each.
pub live in_help = @general.filter(command => not command.keys.starts_with("mod+"))

live driving =
  End.all.flat_map(end => Heading.all.flat_map(heading => commands_for(Move { end, heading })))

pub live all = @driving + @general

pub fn obey(order: Order) {
  play.aim_at(none)
  match order {
    :drive(move) => play.drive(move)
    :preview(move) => play.aim_at(move)
    :undo => play.undo()
    :redo => play.redo()
    :restart => play.restart()
    :hint => play.find_hint()
  }
}
