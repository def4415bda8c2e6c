// The dialog that explains the game.
import widgets/dialog
import widgets/shortcuts { KeyCaps }
import ./commands
import ./rules/journey { leeway }
import ./rules/own { most_villages }
import ./rules/solver { most_positions }

pub view Help(on.close) {
  <dialog.Dialog class="help" aria-label="How to play" on.close={on.close()}>
    <header>
      <h2>"How to play"</h2>
      <button class="ghost" on.click={on.close()}>"Close"</button>
    </header>
    <Diagram/>
    <p>
      "Get the front carrier to the hill road. Each move drives one carrier to the next white "
      "marker, and the other rolls along its lane to keep the distance. Par earns three stars, and "
      "up to {leeway} moves more earns two."
    </p>
    <ul>
      <li>
        <b>"The tip and the root"</b>
        " ride high, and pass over garden walls. The striped girder is low, and is stopped by anything but water."
      </li>
      <li>
        <b>"Houses and trees"</b>
        " stop everything. A move that would touch one is refused, and costs nothing."
      </li>
      <li>
        <b>"Hay wagons"</b>
        " roll a square away from the end that shoves them, and "
        <b>"gates"</b>
        " swing a quarter turn, if there's room."
      </li>
      <li>
        <b>"Signposts"</b>
        " give the only way out of their junction. They turn a quarter clockwise each time that an end arrives over them."
      </li>
    </ul>
    <p>
      "Drag a carrier, click its arrows, or use the arrow keys for the front and W, A, S and D for "
      "the rear. To see a move before you make it, point at its arrow, or press its key with Shift."
    </p>
    <p class="row keys">
      for command in commands.in_help key command.label {
        <span><KeyCaps keys={command.keys}/> " {command.label}"</span>
      }
    </p>
    <WorkshopHelp/>
  </dialog.Dialog>
}

view WorkshopHelp() {
  <h3>"The workshop"</h3>
  <ul class="workshop-help">
    <li>
      <b>"Build"</b>
      " a village of your own, from plain grass or a copy. Choose a tool, and click or drag on the "
      "board. A gate, a signpost or the rig takes two squares: where it stands, and then where it "
      "lies, governs or faces. The arrow keys move the cursor, and Space clicks, or drags while "
      "it's held."
    </li>
    <li>
      <b>"Try it"</b>
      " checks the draft and lets you drive it without saving anything, and Workshop brings you back."
    </li>
    <li>
      <b>"Check"</b>
      " finds the par, or says what's wrong. A village needs the rig, a hill road on a lane at the "
      "edge, a start at which the rig touches nothing, and a way through. Like a hint, it gives up "
      "after {most_positions.with_commas()} positions."
    </li>
    <li>
      <b>"Save"</b>
      " a draft that has a par, and it's listed in Villages, which holds {most_villages} of yours. "
      "They don't count toward the wind farm, and never change. To alter one, copy it with New draft."
    </li>
    <li>
      <b>"Share"</b>
      ", beside the name of one of yours, copies a link that gives a friend its name and its map."
    </li>
  </ul>
}

const part_names: List<(Int, Text)> = [
  (42, "root"), (110, "rear carrier"), (230, "girder"), (350, "front carrier"), (470, "tip"),
]

// The rig from the side, which shows what rides high and what doesn't.
view Diagram() {
  <svg
    viewBox="0 0 540 112"
    role="img"
    aria-label="The rig from the side, with its tip over a wall"
  >
    <rect width="540" height="112" rx="10" fill="#cfe7f2"/>
    <path d="M0 84 H540 V102 Q540 112 530 112 H10 Q0 112 0 102 Z" fill="#b5d28a"/>
    <rect x="452" y="60" width="36" height="24" rx="3" fill="#c9c4b6" stroke="#8b867a"/>
    <path d="M130 68 H330" stroke="#f6c72e" stroke-width="10"/>
    <path d="M130 68 H330" stroke="#33343a" stroke-width="10" stroke-dasharray="9"/>
    <Truck x={110} color="#2274d0"/>
    <Truck x={350} color="#e8641b"/>
    <path
      d="M28 26 H70 Q120 12 190 20 L516 38 Q522 41 516 43 L28 48 Z"
      fill="white"
      stroke="#66727f"
    />
    <path d="M486 36.4 L516 38 Q522 41 516 43 L486 43.3 Z" fill="#e23b32"/>
    for (x, name) in part_names key x { <text x={x} y="103" text-anchor="middle">{name}</text> }
  </svg>
}

view Truck(x: Int, color: Literal) {
  <g transform="translate({x} 0)">
    <path d="M-7 44 H7 V60 H28 V75 H-28 V60 H-7 Z" fill={color}/>
    for axle in [-18, 0, 18] { <circle cx={axle} cy="77" r="7" fill="#2b2d33"/> }
  </g>
}
