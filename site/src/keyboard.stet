// Hands each key to the game or the workshop. All the rules for a key that's held are here.
import widgets/shortcuts
import ./commands
import ./drafting
import ./opening
import ./play
import ./workshop_keys

var listener = shortcuts.Listener()

// Where the last key went down, and what the last one that each side heard meant there.
var went_down_in_workshop = false
var last_in_game: commands.Order? = none
var last_in_workshop: workshop_keys.Order? = none

pub fn press(event: KeyEvent) {
  // A held key only works on the side where it went down.
  if not event.repeat { @went_down_in_workshop = drafting.is_open }
  if @went_down_in_workshop != drafting.is_open { return }

  if drafting.is_open {
    meant = @listener.press(event, workshop_keys.all)
    workshop_keys.obey(unless_changed(event, meant, edit @last_in_workshop) else return)
  } else if opening.awaited is none {
    meant = @listener.press(event, commands.all)
    order = unless_changed(event, meant, edit @last_in_game) else return

    // A held key waits for the picture, so that the rig doesn't run away from the player.
    if not (event.repeat and play.motion.is_playing()) { commands.obey(order) }
  }
}

// A held key can only mean what it did as it went down, so a preview isn't driven if Shift is let
// go first.
fn unless_changed<T: Copy + Equal + Owned>(event: KeyEvent, meant: T?, edit at_first: T?) -> T? {
  if not event.repeat { at_first = meant }
  if meant == at_first { meant } else { none }
}
