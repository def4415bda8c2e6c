// The dialog in which to choose a village.
import widgets/dialog
import ./drafting
import ./play
import ./progress
import ./rules/levels { Level }
import ./scenery { Scenery }
import ./stars { Stars }

pub view Atlas(on.close) {
  // Choosing the village that's under way just goes back to it, with its moves intact.
  fn choose(index: Int) {
    if play.venue != :listed(index) { play.visit(:listed(index)) }
    drafting.close()
    on.close()
  }

  <dialog.Dialog class="atlas" aria-label="Villages" on.close={on.close()}>
    <header>
      <h2>"Choose a village"</h2>
      <button class="ghost" on.click={on.close()}>"Close"</button>
    </header>
    <ol>
      for index, level in levels.all key index {
        <li>
          <Card level={level} is_current={play.venue == :listed(index)} on.choose={choose(index)}/>
        </li>
      }
    </ol>
  </dialog.Dialog>
}

view Card(level: Level, is_current: Bool, on.choose) {
  live puzzle = level.puzzle()

  <button class="plain" aria-current={is_current} autofocus={is_current} on.click={on.choose()}>
    <Scenery village={@puzzle.village} props={@puzzle.start.props}/>
    <b>{level.name}</b>
    <Stars count={progress.stars_in(level.course())}/>
  </button>
}
