import ./levels
import ./moves { Swing }
import ./ruler { Stance, Thing, stays_clear }
import ./tour { first_fault }

table may_pass_over(part: Part, kind: Obstacle) -> Bool {
  :tip or :root | :wall => true
  _             | _     => false
}

fn misses_fixed_things(things: [Thing], swing: Swing) -> Bool {
  stances = swing.frames.map(frame => Stance(frame.rig))
  furthest = stances.map(stance => stance.stride(stances[0])).max() else 0.0
  every thing in things {
    every part in Part.all {
      may_pass_over(part, thing.kind)
        or stances[0].has_room(part, thing, furthest + 0.1)
        or every at in 1..stances.size { stays_clear(stances[at - 1], stances[at], part, thing) }
    }
  }
}

test "in every village, neither end of the blade ever goes a tenth of a square between poses" {
  set_time_limit(120s)
  puzzle = levels.all[each(0..levels.all.size)].puzzle()
  fault = first_fault(puzzle, (_, swing) => every at in 1..swing.frames.size {
    Stance(swing.frames[at - 1].rig).stride(Stance(swing.frames[at].rig)) < 0.1
  })

  expect fault == ""
}

test "in every village, the rig's full width misses what's fixed, even between poses" {
  set_time_limit(120s)
  puzzle = levels.all[each(0..levels.all.size)].puzzle()
  things = ruler.fixed_things(puzzle.village)

  // The same sweep comes up again for each arrangement of the props.
  var measured = Set<Text>()
  fault = first_fault(puzzle, (_, swing) => {
    sweep = "{Stance(swing.frames[0].rig)} {Stance(swing.last().rig)}"
    if measured.has(sweep) { return true }
    measured.add(sweep)
    misses_fixed_things(things, swing)
  })

  expect fault == ""
}
