// Everything that the keyboard can do.
import widgets/shortcuts { Command, Keys }
import ./play
import ./rules/grid { Heading }
import ./rules/rig { End }
import ./rules/steering { Move }
import ./wording

pub type Order = drive(Move)

pub table keys_for(end: End, heading: Heading) -> Keys {
  :front | :north => "up"
  :front | :east  => "right"
  :front | :south => "down"
  :front | :west  => "left"
  :rear  | :north => "w"
  :rear  | :east  => "d"
  :rear  | :south => "s"
  :rear  | :west  => "a"
}

fn driving_commands(end: End) -> List<Command<Order>> {
  Heading.all.map(heading => Command {
    id: Order.drive(Move { end, heading }),
    label: wording.name_of(Move { end, heading }),
    keys: keys_for(end, heading),
  })
}

live all = End.all.flat_map(end => driving_commands(end))

var listener = shortcuts.Listener()

pub fn press(event: KeyEvent) {
  order = @listener.press(event, @all) else return

  // A held key waits for the picture, so that the rig doesn't run away from the player.
  if event.repeat and play.motion.is_playing() { return }
  match order {
    :drive(move) => play.drive(move)
  }
}
