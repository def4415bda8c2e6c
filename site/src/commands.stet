// Everything that the keyboard can do.
import widgets/shortcuts { Command, Keys }
import ./play
import ./rules/grid { Heading }
import ./rules/rig { End }
import ./rules/steering { Move }
import ./wording

pub type Order = drive(Move) | preview(Move) | undo | redo | restart | hint

pub table keys_for(end: End, heading: Heading) -> Keys {
  :front | :north => "up"
  :front | :east  => "right"
  :front | :south => "down"
  :front | :west  => "left"
  :rear  | :north => "w"
  :rear  | :east  => "d"
  :rear  | :south => "s"
  :rear  | :west  => "a"
}

fn commands_for(move: Move) -> List<Command<Order>> {
  (label, keys) = (wording.name_of(move), keys_for(move.end, move.heading))
  [
    Command { id: :drive(move), label, keys },
    Command { id: :preview(move), label: "Preview {label}", keys: "shift+{keys}" },
  ]
}

pub const general: List<Command<Order>> = [
  Command { id: :undo, label: "Undo", keys: "z" },
  Command { id: :redo, label: "Redo", keys: "y" },
  Command { id: :restart, label: "Restart", keys: "r" },
  Command { id: :hint, label: "Hint", keys: "h" },
]

// People try these out of habit.
const habitual: List<Command<Order>> = [
  Command { id: :undo, label: "Undo", keys: "mod+z" },
  Command { id: :redo, label: "Redo", keys: "mod+shift+z" },
]

live driving =
  End.all.flat_map(end => Heading.all.flat_map(heading => commands_for(Move { end, heading })))

live all = @driving + general + habitual

var listener = shortcuts.Listener()

// What the last key meant as it went down.
var pressed: Order? = none

pub fn press(event: KeyEvent) {
  meant = @listener.press(event, @all)
  if not event.repeat { @pressed = meant }
  order = meant else return

  // A held key keeps its meaning, so a preview isn't driven if Shift is let go first. It also waits
  // for the picture, so that the rig doesn't run away from the player.
  if event.repeat and (order != @pressed or play.motion.is_playing()) { return }
  play.aim_at(none)
  match order {
    :drive(move) => play.drive(move)
    :preview(move) => play.aim_at(move)
    :undo => play.undo()
    :redo => play.redo()
    :restart => play.restart()
    :hint => play.find_hint()
  }
}
