// The hill that the blades are for. Each village's blade has its own place on one of the turbines,
// and a turbine turns once it has all three.
import ./progress
import ./rules/levels

// Where each turbine's hub is, and how large it's drawn.
const sites: List<(Int, Int, F64)> = [
  (44, 52, 0.85), (114, 40, 1.0), (188, 42, 1.0), (258, 56, 0.8),
]

pub view WindFarm() {
  live delivered = levels.all.map(level => progress.best_in(level.course()) is not none)
  live count = @delivered.count(is_there => is_there)

  <svg
    class="wind-farm"
    viewBox="0 0 300 120"
    role="img"
    aria-label="{@count} of {levels.all.size} blades delivered"
  >
    <rect width="300" height="120" fill="#a9d4e8"/>
    <circle cx="280" cy="18" r="10" fill="#fff1b8"/>
    <path d="M0 96 Q50 78 110 94 T300 84 V120 H0 Z" fill="#8fbb8a"/>
    for index, (x, y, size) in sites key index {
      <g transform="translate({x} {y}) scale({size})">
        <Turbine blades={@delivered[3 * index..3 * index + 3]}/>
      </g>
    }
    <path d="M0 110 Q150 74 300 110 V120 H0 Z" fill="#7fb055"/>
    <text x="150" y="113" text-anchor="middle">
      "{@count} of {levels.all.size} blades delivered"
    </text>
  </svg>
}

view Turbine(blades: [Bool]) {
  <path d="M-1.6 0 H1.6 L3.2 72 H-3.2 Z" fill="#f4f7f9"/>
  <g class="rotor" class.turning={blades.all(is_there => is_there)}>
    for index, is_there in blades key index {
      <path
        class="blade"
        class.missing={not is_there}
        transform="rotate({index * 120})"
        d="M-1.4 0 L-1.2 -33 Q0 -36 0.8 -33 L4.4 -9 L1.4 0 Z"
      />
    }
  </g>
  <circle r="3.2" fill="#ffffff" stroke="#7d8b99" stroke-width="0.7"/>
}
