// The dialog in which to choose a village.
import icons { Icon }
import widgets/dialog
import ./collection
import ./opening
import ./play
import ./progress
import ./rules/levels
import ./rules/records { Course }
import ./scenery { Scenery }
import ./sketch { Sketch }
import ./stars { Stars }

pub view Atlas(on.close) {
  <dialog.Dialog class="atlas" aria-label="Villages" on.close={on.close()}>
    <header>
      <h2>"Choose a village"</h2>
      <button class="ghost" on.click={on.close()}>"Close"</button>
    </header>
    <ol>
      for index, level in levels.all key index {
        puzzle = level.puzzle()
        <li>
          <Card
            name={level.name}
            course={level.course()}
            on.choose={
              opening.choose_venue(:listed(index))
              on.close()
            }
          >
            <Scenery village={puzzle.village} props={puzzle.start.props}/>
          </Card>
        </li>
      }
    </ol>
    <h3>"Your villages"</h3>
    if collection.all.is_empty() { <p>"You have none yet. Build one in the workshop."</p> }
    <ol class="yours" tabindex="-1">
      for village in collection.all key village.id {
        <li>
          <Card
            name={village.name}
            course={opening.course_of(village)}
            on.choose={
              opening.choose_own(village)
              on.close()
            }
          >
            <Sketch plan={village.plan}/>
          </Card>
          <button
            class="icon delete"
            aria-label="Delete {village.name}"
            on.click={opening.ask_to_delete(village)}
          >
            <Icon name={icons.trash_2}/>
          </button>
        </li>
      }
    </ol>
  </dialog.Dialog>
}

view Card(name: Str, course: Course, children: view(), on.choose) {
  live is_current = play.is_current(course)

  <button class="plain" aria-current={@is_current} autofocus={@is_current} on.click={on.choose()}>
    children()
    <b>{name}</b>
    <Stars count={progress.stars_in(course)}/>
  </button>
}
