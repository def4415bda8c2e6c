// A puzzle in which the player steers both ends of a turbine blade through a village.
import ./arrival { Arrival }
import ./board { Board }
import ./commands
import ./panel { Briefing, Controls }
import ./play

view Page() {
  <div class="game light" on.keydown={commands.press(event)}>
    <header>
      <h1>"Long Blade, " <span>"Small Village"</span></h1>
    </header>
    <main>
      <Briefing/>
      <Board/>
      <Controls/>
    </main>
    if play.has_arrived { <Arrival/> }
  </div>
}
