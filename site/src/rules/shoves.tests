import ./building { at }
import ./driving { drive }
import ./levels
import ./moves { Swing }
import ./ruler { Stance, stays_clear, thing_for }
import ./tour { first_fault }

fn props_after(map: Str, route: Str) -> List<Prop> {
  swing = drive(map, route)
  expect swing.refusal is none
  swing.last().props
}

test "the tip pushes a wagon along the lane, a square at a time" {
  expect props_after("R++F++W+X", "Fe") == [:wagon(at(8, 1))]
  expect props_after("R++F++W+X", "Fe Fe Fw") == [:wagon(at(9, 1))]
}

test "the root pushes too" { expect props_after(".W+R++FX", "Rw") == [:wagon(at(1, 1))] }

test "a wagon can't land on a wall, a pond, a house, a tree or another wagon, or off the map" {
  behind = each("#", "~", "H", "T", "w", "")
  swing = drive("R++FX.w{behind}", "Fe")
  expect swing.refusal?.reason == :jammed(:wagon)
  expect swing.refusal?.at.x == 5.64
}

test "on a corner, the tip sweeps a wagon sideways for as long as it catches up with it" {
  map = """
    R++F...
    ...+.w.
    ...X...
    .......
    """
  expect props_after(map, "Fs") == [:wagon(at(6, 4))]
}

test "near a diagonal, a wagon rolls the way that it was pushed as the blade first touched it" {
  // By the next pose, the push is more to the east than to the north.
  route = each(
    "Fe Fs Fs Fs Rw Fn Rw Fe Fe Fe Rs Fw Fw Fe Fe Fn Re",
    "Fe Fs Fs Fs Rw Fn Rw Fe Fe Fe Rs Fw Rs Fw Fw Fw Re Fe Fe Fe Fe Fe Fn Rw",
  )
  backwater = try levels.all.first_where(level => level.name == "Backwater")
  expect props_after(backwater.map, route) == [:wagon(at(9, 5))]
}

test "the first push is found closely enough to settle a much nearer diagonal" {
  backwater = try levels.all.first_where(level => level.name == "Backwater")
  frames = drive(backwater.map, "Fe Fs Fs Fs Rw Fn Rw Fe Fe Fe Rs Fw Fw Fe Fe Fn Re").frames
  step = try frames.find_where(frame => frame.props == [:wagon(at(9, 5))])
  (wagon, before, rig) = (frames[step - 1].props[0], frames[step - 1].rig, frames[step].rig)
  (end, contact) = try touch(rig, wagon, is_overhang: true)

  push = first_push(wagon, before, rig, contact)
  measured = ruler.first_push(Stance(before), Stance(rig), end, thing_for(wagon))
  expect push.x.is_near(measured.x, 1e-6) and push.y.is_near(measured.y, 1e-6)
}

test "the girder doesn't shove" {
  map = """
    R++F
    ..w+
    ...X
    """
  expect drive(map, "Fs").refusal?.reason == :hits(:girder, :wagon)
}

const gateway = """
  ......o.
  R++F++GX
  """

test "a gate swings a quarter turn away from the tip" {
  expect props_after(gateway, "Fe Fe Fe Fe") == [:gate(at(7, 1), :east)]
  expect props_after(".o......\nXG++F++R", "Fw") == [:gate(at(2, 1), :west)]
}

test "a gate needs room to land, and room to swing" {
  expect drive(gateway.replace("o.", "o#"), "Fe").refusal?.reason == :jammed(:gate)
  expect drive("......o..\nR++F++GWX", "Fe").refusal?.reason == :jammed(:gate)
}

test "a gate that's pushed end on doesn't swing" {
  expect drive("........\nR++FX.go\n........", "Fe").refusal?.reason == :jammed(:gate)
}

test "a signpost turns clockwise once each time that an end arrives over it" {
  map = "+R++F+Xs\n......^."
  expect props_after(map, "Fe") == [:signpost(at(8, 1), at(7, 2), :east)]
  expect props_after(map, "Fe Fe") == [:signpost(at(8, 1), at(7, 2), :east)]
  expect props_after(map, "Fe Fw Fe") == [:signpost(at(8, 1), at(7, 2), :south)]
}

// The props after a swing whose every step is cut into pieces, or none if one wouldn't give way.
fn replayed(village: Village, swing: Swing, pieces: Int) -> List<Prop>? {
  var props = swing.frames[0].props, before = swing.frames[0].rig
  for index in 1..swing.frames.size {
    for piece in 1..=pieces {
      pose = swing.frames[index - 1].rig.partway_to(
        swing.frames[index].rig,
        F64(piece) / F64(pieces),
      ) else swing.frames[index].rig
      props = shove_all(village, props, before, pose) catch _ { return none }
      before = pose
    }
  }

  props
}

test "in every village, the props land in the same places with poses seven times as close" {
  set_time_limit(120s)
  puzzle = levels.all[each(0..levels.all.size)].puzzle()
  fault = first_fault(puzzle, (_, swing) => {
    swing.refusal is not none or replayed(puzzle.village, swing, 7) == swing.last().props
  })

  expect fault == ""
}

// Whether a step does to a prop what the rules say, going by the ruler alone.
fn is_fair_to_prop(from: Stance, to: Stance, before: Prop, after: Prop) -> Bool {
  (thing, landed) = (thing_for(before), thing_for(after))
  if not [Part.girder, :front_carrier, :rear_carrier].all(
    part => stays_clear(from, to, part, landed)
  ) {
    return false
  }

  // A pose can leave no gap and no overlap, and then rounding picks this step or the next.
  ends = [Part.tip, :root]
  if after == before {
    return ends.all(end => stays_clear(from, to, end, thing.shaved()))
      or (thing.kind == :signpost and ends.any(end => not from.has_room(end, thing, 1e-8)))
  }

  end = ends.first_where(part => not to.has_room(part, thing, 1e-8)) else return false
  if not from.has_room(end, thing, -1e-8) { return false }
  if before is :signpost(post, junction, heading) {
    return after == :signpost(post, junction, heading.clockwise)
  }

  push = ruler.first_push(from, to, end, thing)
  ways = Heading.all.sorted_by(way => -(push.x * F64(way.columns) + push.y * F64(way.rows)))
  to.has_room(end, landed, 0.0) and match before {
    :gate(post, heading) => after == :gate(post, ways.filter(way => way.axis != heading.axis)[0])
    :wagon(square) => after == :wagon(square.next(ways[0]))
    else => false
  }
}

test "in every village, a prop moves just when an end touches it, and straight away from that end" {
  set_time_limit(120s)
  puzzle = levels.all[each(0..levels.all.size)].puzzle()
  fault = first_fault(puzzle, (_, swing) => every step in 1..swing.frames.size {
    (before, after) = (swing.frames[step - 1], swing.frames[step])
    every index, prop in before.props {
      is_fair_to_prop(Stance(before.rig), Stance(after.rig), prop, after.props[index])
    }
  })

  expect fault == ""
}
