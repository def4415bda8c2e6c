// Sharing one of the player's villages by a link.
import browser
import widgets/dialog
import ./rules/invitation { Invitation }

var link: Text? = none
var outcome = ""

pub live is_open = @link is not none

pub action share(invitation: Invitation) {
  restart if running

  address = "{window.origin}/#{invitation.write()}"
  (@link, @outcome) = (address, "")
  @outcome = if await Clipboard.write(address) {
    "The link is copied."
  } else {
    "This browser wouldn't copy the link, so copy it from here."
  }
}

pub view Sharing() {
  if @link is some(address) {
    <dialog.Dialog class="sharing" aria-label="Share" on.close={@link = none}>
      <header>
        <h2>"Send it to a friend"</h2>
        <button class="ghost" on.click={@link = none}>"Close"</button>
      </header>
      <p role="status">{@outcome}</p>
      <label>
        "Link"
        <textarea readonly value={address}></textarea>
        <small>"It holds the name and the map, and not your score or your journey."</small>
      </label>
    </dialog.Dialog>
  }
}
