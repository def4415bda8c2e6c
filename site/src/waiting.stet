// What takes the place of the game while a village is checked.
import ./opening
import ./rules/plan { Plan }
import ./sketch { Sketch }

pub view Waiting(name: Str, plan: Plan) {
  <section class="briefing">
    <p class="eyebrow">"One moment"</p>
    <h2>{name}</h2>
    <p class="advice">
      "A village is checked before it opens. One with many lanes can take a while."
    </p>
  </section>
  <div class="board"><Sketch plan={plan}/></div>
  <section class="controls" aria-label="Controls">
    <p class="report" role="status">"Checking…"</p>
    <button on.click={opening.cancel()}>"Cancel"</button>
  </section>
}
