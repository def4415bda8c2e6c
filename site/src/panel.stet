// The panel beside the board, with the score and the buttons.
import icons { Icon }
import ./play
import ./progress
import ./rules/grid { Heading }
import ./rules/invitation { Invitation }
import ./rules/levels
import ./rules/rig { End }
import ./rules/steering { Move }
import ./sharing
import ./wind_farm { WindFarm }
import ./wording

pub view Briefing() {
  <section class="briefing">
    match play.stage {
      :trial(_, _) => {
        <p class="eyebrow">"A trial"</p>
        <h2>"Your draft"</h2>
        <p class="advice">"Nothing is saved here. Workshop takes you back to the draft."</p>
      }
      :village(:listed(index)) => {
        <p class="eyebrow">"Village {index + 1} of {levels.all.size}"</p>
        <h2>{levels.all[index].name}</h2>
        <p class="advice">{levels.all[index].advice}</p>
      }
      :village(:own(_, name, approval)) => {
        <p class="eyebrow">"One of your villages"</p>
        <header>
          <h2>{name}</h2>
          <button class="small" on.click={sharing.share(Invitation { name, plan: approval.plan })}>
            <Icon name={icons.share_2}/>"Share"
          </button>
        </header>
      }
    }
  </section>
}

pub view Controls() {
  <section class="controls" aria-label="Controls">
    <dl class="score">
      <div><dt>"Moves"</dt><dd>{play.journey.move_count()}</dd></div>
      <div><dt>"Par"</dt><dd>{play.par}</dd></div>
      if play.course is some(course) {
        <div>
          <dt>"Your best"</dt>
          <dd>
            if progress.best_in(course) is some(best) { {best} } else { "–" }
          </dd>
        </div>
      }
    </dl>
    <p class="report" class.refused={play.is_refused} role="status">
      if play.has_arrived {
        "The blade is on the hill road."
      } else if play.report.is_empty() and play.journey.move_count() == 0 {
        "Drag either carrier along its lane, or use its arrows."
      } else {
        {play.report}
      }
    </p>
    <div class="pads">
      <Pad end={:rear} keys="W A S D"/>
      <Pad end={:front} keys="Arrow keys"/>
    </div>
    <div class="tools">
      <button disabled={not play.can_undo} on.click={play.undo()}>
        <Icon name={icons.undo_2}/>"Undo"
      </button>
      <button disabled={not play.can_redo} on.click={play.redo()}>
        <Icon name={icons.redo_2}/>"Redo"
      </button>
      <button disabled={not play.can_restart} on.click={play.restart()}>
        <Icon name={icons.rotate_ccw}/>"Restart"
      </button>
      <button disabled={play.has_arrived} on.click={play.find_hint()}>
        <Icon name={icons.lightbulb}/>"Hint"
      </button>
    </div>
    <WindFarm/>
  </section>
}

table arrow_for(heading: Heading) -> icons.Drawing {
  :north => icons.arrow_up
  :east  => icons.arrow_right
  :south => icons.arrow_down
  :west  => icons.arrow_left
}

view Pad(end: End, keys: Str) {
  <div class="pad {end.name}" role="group" aria-label="{wording.title_of(end)} carrier">
    for heading in Heading.all {
      move = Move { end, heading }
      <button
        class="plain {heading.name}"
        class.hinted={move == play.hint}
        aria-label={wording.name_of(move)}
        aria-disabled={not play.offered.has(move)}
        on.pointerenter={play.aim_at(move)}
        on.pointerleave={play.aim_at(none)}
        on.click={play.drive(move)}
      >
        <Icon name={arrow_for(heading)}/>
      </button>
    }
    <b>{wording.title_of(end)}</b>
    <small>{keys}</small>
  </div>
}
