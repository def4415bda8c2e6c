// A puzzle in which the player steers both ends of a turbine blade through a village.
import browser
import icons { Icon }
import widgets/dialog
import widgets/toasts
import ./arrival { Arrivals }
import ./atlas { Atlas }
import ./board { Board }
import ./collection
import ./double_click
import ./drafting
import ./help { Help }
import ./kept_draft
import ./keyboard
import ./opening
import ./panel { Briefing, Controls }
import ./play
import ./progress
import ./rules/logbook { Logbook }
import ./rules/records { Records }
import ./sharing { Sharing }
import ./sound
import ./speaker { BrowserSpeaker, Speaker }
import ./waiting { Waiting }
import ./workshop { Workshop }

with Speaker = BrowserSpeaker {}

// A score is only recorded for a move that has just reached the hill road, and it's that journey's
// count.
claim before progress.note_delivery(_, score) {
  any Logbook.drive(book, village, _) returned swing {
    swing.refusal is none
      and book.journey.position.rig.front.at == village.hill_road?.center()
      and score == book.journey.move_count()
  }
}

// Nothing gets round that, since only driving notes a delivery, and only that adds a score.
claim never uses progress.note_delivery except [play.drive]
claim never uses Records.note_delivery except [progress.note_delivery]

// A trial earns no best.
claim before progress.note_delivery(_, _) { not play.is_trying }

// Only these write to the browser's storage, so nothing can save a score, a journey, the draft or a
// village behind the back of the other claims. Anything new that's kept has to be added here.
claim never uses Storage.set except [
  progress.note_delivery,
  progress.note_visit,
  progress.keep_route,
  progress.forget,
  kept_draft.keep,
  collection.save,
  collection.delete,
  sound.toggle,
]

// The draft is only written by a handler that has first looked for a newer one.
claim before kept_draft.keep(_) { kept_draft.newer called }

// Every sound goes by way of the one function that won't let the browser save it up.
claim never uses Speaker.play except [sound.play_if_on]

// Nothing is deleted without asking.
claim before collection.delete(_) { dialog.confirm returned true }
claim before progress.forget(_) { dialog.confirm returned true }

view Page() {
  var shows_atlas = false
  var shows_help = false
  live is_playing = not drafting.is_open and opening.awaited is none
  live is_covered = @shows_atlas or @shows_help or sharing.is_open or not @is_playing

  <div
    class="game light"
    on.pointerdown={double_click.note_press(event)}
    on.pointerup={double_click.note_lift(event)}
    on.keydown={keyboard.press(event)}
  >
    <header>
      <h1>"Long Blade, " <span>"Small Village"</span></h1>
      <button class="ghost" aria-label="Villages" on.click={@shows_atlas = true}>
        <Icon name={icons.map}/><span>"Villages"</span>
      </button>
      <WorkshopButton/>
      <button class="ghost" aria-label="How to play" on.click={@shows_help = true}>
        <Icon name={icons.circle_help}/><span>"How to play"</span>
      </button>
      <button
        class="ghost icon"
        aria-label="Sound"
        aria-pressed={not sound.is_muted}
        on.click={sound.toggle()}
      >
        <Icon name={if sound.is_muted { icons.volume_x } else { icons.volume_2 }}/>
      </button>
    </header>
    <main on.mount={double_click.shield(element)}>
      if drafting.is_open {
        <Workshop/>
      } else if opening.awaited is some(awaited) {
        <Waiting name={awaited.name} plan={awaited.plan}/>
      } else {
        <Briefing/>
        <Board/>
        <Controls/>
      }
    </main>
    <Arrivals must_wait={@is_covered}/>
    if @shows_atlas { <Atlas on.close={@shows_atlas = false}/> }
    if @shows_help { <Help on.close={@shows_help = false}/> }
    <Sharing/>
    <dialog.ConfirmDialog/>
    <toasts.ToastList/>
  </div>
}

view WorkshopButton() {
  live label = if drafting.is_open { "Back to play" } else { "Workshop" }

  <button
    class="ghost"
    aria-label={@label}
    on.click={if drafting.is_open { drafting.close() } else { drafting.perform(:open) }}
  >
    <Icon name={if drafting.is_open { icons.truck } else { icons.hammer }}/><span>{@label}</span>
  </button>
}
