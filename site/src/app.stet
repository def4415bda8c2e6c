import ./rules/levels
import ./scenery { Scenery }

view Page() {
  <main>
    <h1>"Long Blade, Small Village"</h1>
    <div class="board"><Scenery village={levels.all[0].puzzle().village}/></div>
  </main>
}
