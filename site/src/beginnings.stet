// The dialog in which to choose what a new draft begins as.
import widgets/dialog
import ./collection
import ./drafting
import ./rules/levels
import ./rules/plan { Plan }
import ./sketch { Sketch }

pub view Beginnings(on.close) {
  fn begin(plan: Plan) {
    drafting.perform(:begin(plan))
    on.close()
  }

  <dialog.Dialog class="atlas" aria-label="New draft" on.close={on.close()}>
    <header>
      <h2>"Begin with grass, or a copy"</h2>
      <button class="ghost" on.click={on.close()}>"Close"</button>
    </header>
    <ol>
      <Beginning name="Plain grass" plan={Plan()} on.choose={begin(value)}/>
      for index, level in levels.all key index {
        <Beginning name={level.name} plan={Plan.copy_of(level.puzzle())} on.choose={begin(value)}/>
      }
      for village in collection.all key village.id {
        <Beginning name={village.name} plan={village.plan} on.choose={begin(value)}/>
      }
    </ol>
  </dialog.Dialog>
}

view Beginning(name: Str, plan: Plan, on.choose: Plan) {
  <li>
    <button class="plain" on.click={on.choose(plan)}><Sketch plan={plan}/><b>{name}</b></button>
  </li>
}
