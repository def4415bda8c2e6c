// A village has only so many positions, so a test can try every move that a player ever could.
import ./grid { Axis, Heading }
import ./maps { Position, Puzzle }
import ./moves { Swing }
import ./props { Prop }
import ./rig { End }
import ./steering { Move }

// Unlike the solver's keys, these don't round, so no two positions are taken for one.
data Key { carriers: List<(u64, u64, Axis)>, props: List<Prop> }

fn key_of(position: Position) -> Key {
  carriers = End.all.map(end => position.rig.carrier(end))
  Key {
    carriers: carriers.map(carrier => (carrier.at.x.bits(), carrier.at.y.bits(), carrier.axis)),
    props: position.props,
  }
}

// Tries all eight moves from every position that can be reached, nearest first. It returns the
// route to the first swing that isn't right, such as "Fe Rn", or "" if they all are.
pub fn first_fault(puzzle: Puzzle, is_right: fn(Move, Swing) -> Bool) -> Text {
  var leads = Deque<(Position, Text)>(), seen = Set.of([key_of(puzzle.start)])
  leads.push_back((puzzle.start, ""))
  while leads.pop_front() is some((position, route)) {
    if moves.has_arrived(puzzle.village, position) { continue }
    for end in End.all {
      for heading in Heading.all {
        swing = moves.attempt(puzzle.village, position, Move { end, heading })
        longer = "{route} {end.name[..1].upper_ascii()}{heading.name[..1]}"
        if not is_right(Move { end, heading }, swing) { return longer.trim() }
        if swing.refusal is none and not seen.has(key_of(swing.last())) {
          seen.add(key_of(swing.last()))
          leads.push_back((swing.last(), longer))
        }
      }
    }
  }

  ""
}

test "a tour tries each move from each position once, and stops at the hill road" {
  // The rig has three places short of the hill road, and the wagon stays where it was last pushed.
  var tried = 0
  fault = first_fault(maps.read("R++F++Xw.."), (_, _) => {
    tried += 1
    true
  })

  expect fault == "" and tried == (2 + 3) * 8
}

test "a tour gives the shortest route to a fault" {
  puzzle = maps.read("R++F+X.H")
  expect first_fault(puzzle, (_, swing) => swing.refusal?.reason != :hits(:tip, :house)) == "Fe Fe"
}
