// The card that greets a blade at the hill road.
import icons { Icon }
import widgets/dialog
import ./drafting
import ./play
import ./progress
import ./rules/journey { stars_for }
import ./rules/levels
import ./stars { Stars }
import ./wind_farm { WindFarm }

// `must_wait` is true while another dialog is open, or the game is out of sight.
pub view Arrival(must_wait: Bool) {
  var is_open = false
  live moves = play.journey.move_count()
  live next = match play.venue {
    :listed(index) => progress.next_undelivered(index)
    :own(_, _, _) => progress.next_undelivered(levels.all.size - 1)
  }

  // The last move gets a moment to play out before anything covers it.
  task open_soon {
    await sleep(900ms)
    @is_open = true
  }

  if @is_open and not must_wait {
    <dialog.Dialog class="arrival" aria-label="Delivered" on.close={@is_open = false}>
      <WindFarm/>
      <h2>
        if @next is none and play.venue is :listed(_) and not play.is_trying {
          "Every blade is delivered!"
        } else {
          "Up the hill it goes!"
        }
      </h2>
      <Stars count={stars_for(@moves, play.par)}/>
      <p class="verdict">{verdict(@moves, play.par)}</p>
      <footer>
        <button on.click={play.restart()}>"Drive it again"</button>
        if play.is_trying {
          <button class="primary" autofocus on.click={drafting.open()}>
            "Back to the workshop"
          </button>
        } else if @next is some(index) {
          <button class="primary" autofocus on.click={play.visit(:listed(index))}>
            "Next village" <Icon name={icons.arrow_right}/>
          </button>
        } else {
          <button class="primary" autofocus on.click={@is_open = false}>"Done"</button>
        }
      </footer>
    </dialog.Dialog>
  }
}

fn verdict(moves: Int, par: Int) -> Text {
  if moves <= par {
    "{moves} moves. It can't be done in fewer."
  } else {
    "{moves} moves. It can be done in {par}."
  }
}
