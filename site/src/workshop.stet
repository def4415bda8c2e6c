// The workshop, which takes the place of the game while it's open.
import icons { Icon }
import ./beginnings { Beginnings }
import ./drafting
import ./easel { Easel }
import ./tools { Tool }
import ./wording

pub view Workshop() {
  var shows_beginnings = false

  <section class="briefing">
    <p class="eyebrow">"A village of your own"</p>
    <h2>"The workshop"</h2>
    <p class="advice">{tools.advice_for(drafting.tool)}</p>
  </section>
  <Easel/>
  <section class="controls bench" aria-label="Tools">
    <p class="whereabouts" aria-live="polite">
      {wording.describe_square(drafting.plan, drafting.cursor)}
    </p>
    <div class="tools" role="group" aria-label="Ground">
      for tool in Tool.all if tool.ground is not none { <ToolButton tool={tool}/> }
    </div>
    <div class="tools" role="group" aria-label="Pieces">
      for tool in [Tool.wagon, :gate, :signpost, :rig, :hill_road] { <ToolButton tool={tool}/> }
    </div>
    <div class="tools" role="group" aria-label="Changes">
      for tool in [Tool.turn, :remove] { <ToolButton tool={tool}/> }
      <button disabled={not drafting.can_undo} on.click={drafting.perform(:undo)}>
        <Icon name={icons.undo_2}/>"Undo"
      </button>
      <button disabled={not drafting.can_redo} on.click={drafting.perform(:redo)}>
        <Icon name={icons.redo_2}/>"Redo"
      </button>
      <button on.click={@shows_beginnings = true}><Icon name={icons.file_plus}/>"New draft"</button>
    </div>
    <p
      class="report"
      class.refused={drafting.status.is_bad_news() and drafting.anchor is none}
      role="status"
    >
      if drafting.anchor is not none {
        "Now choose its second square."
      } else {
        {drafting.status.report()}
      }
      if not drafting.is_kept { " This browser couldn't save the draft." }
    </p>
    <Finish/>
  </section>
  if @shows_beginnings { <Beginnings on.close={@shows_beginnings = false}/> }
}

view Finish() {
  <form class="finish" on.submit={drafting.perform(:save)}>
    <button
      type="button"
      aria-busy={drafting.status.wants_trial()}
      on.click={drafting.perform(:try_it)}
    >
      <Icon name={icons.play}/>"Try it"
    </button>
    <button type="button" aria-busy={drafting.is_checking} on.click={drafting.perform(:check)}>
      <Icon name={icons.ruler}/>"Check"
    </button>
    <input
      aria-label="Name"
      placeholder="Name"
      autocomplete="off"
      value={drafting.typed_name}
      on.input={drafting.type_name(value)}
    />
    <button class="primary" disabled={drafting.status.approval() is none}>"Save"</button>
  </form>
}

view ToolButton(tool: Tool) {
  <button
    aria-pressed={tool == drafting.tool}
    aria-label={tool.label}
    aria-keyshortcuts={tool.keys}
    on.click={drafting.choose(tool)}
  >
    <Icon name={tool.icon}/>{tool.label}<small>{tool.keys.upper_ascii()}</small>
  </button>
}
