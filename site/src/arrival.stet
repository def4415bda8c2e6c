// The card that greets a blade at the hill road.
import icons { Icon }
import widgets/dialog
import ./drafting
import ./play
import ./progress
import ./rules/journey { stars_for }
import ./rules/levels
import ./stars { Stars }
import ./wind_farm { WindFarm }

// What a card's main button leads to.
type Onward = next_village(index: Int) | nowhere | workshop

// A card lasts for as long as its blade is on the hill road. The current village and a trial each
// have their own, so the village's neither comes twice nor is lost when a trial hides it.
// `must_wait` is true while another dialog is open, or the game is out of sight.
pub view Arrivals(must_wait: Bool) {
  if play.current_has_arrived { <VillageCard must_wait={must_wait or play.is_trying}/> }
  if play.is_trying and play.has_arrived { <Card onward={:workshop} must_wait={must_wait}/> }
}

view VillageCard(must_wait: Bool) {
  live next = match play.current_venue {
    :listed(index) => progress.next_undelivered(index)
    :own(_, _, _) => progress.next_undelivered(levels.all.size - 1)
  }

  <Card
    onward={if @next is some(index) { :next_village(index) } else { :nowhere }}
    is_last_blade={@next is none and play.current_venue is :listed(_)}
    must_wait={must_wait}
  />
}

view Card(onward: Onward, must_wait: Bool, is_last_blade: Bool = false) {
  var is_open = false
  live moves = play.journey.move_count()

  // The last move gets a moment to play out before anything covers it.
  task open_soon {
    await sleep(900ms)
    @is_open = true
  }

  if @is_open and not must_wait {
    <dialog.Dialog class="arrival" aria-label="Delivered" on.close={@is_open = false}>
      <WindFarm/>
      <h2>
        if is_last_blade { "Every blade is delivered!" } else { "Up the hill it goes!" }
      </h2>
      <Stars count={stars_for(@moves, play.par)}/>
      <p class="verdict">{verdict(@moves, play.par)}</p>
      <footer>
        <button on.click={play.restart()}>"Drive it again"</button>
        match onward {
          :next_village(index) => <button
            class="primary"
            autofocus
            on.click={play.switch_and_remember(:listed(index))}
          >
            "Next village" <Icon name={icons.arrow_right}/>
          </button>
          :nowhere => <button class="primary" autofocus on.click={@is_open = false}>"Done"</button>
          :workshop => <button class="primary" autofocus on.click={drafting.perform(:open)}>
            "Back to the workshop"
          </button>
        }
      </footer>
    </dialog.Dialog>
  }
}

fn verdict(moves: Int, par: Int) -> Text {
  if moves <= par {
    "{moves} moves. It can't be done in fewer."
  } else {
    "{moves} moves. It can be done in {par}."
  }
}
