// Checks with the ruler that nothing is refused for a contact that wouldn't happen.
import ./grid { Heading, Square }
import ./levels
import ./maps { Position }
import ./props { Prop }
import ./ruler { Spot, Stance, Thing, thing_for }
import ./steering { Move }
import ./tour { first_fault }
import ./village { Village }

// The rig has stopped short of a thing. This is the stance, just ahead, in which a part touches it.
fn meeting(village: Village, last: Position, move: Move, part: Part, thing: Thing) -> Stance? {
  ahead = steering.next_leg(village, last.props, last.rig, move).map(pose => Stance(pose))
  try ahead.first_where(
    stance => stance.stride(Stance(last.rig)) < 0.2 and stance.gap(part, thing) < 1e-8
  )
}

fn is_shown_between(last: Position, part: Part, thing: Thing, at: Point) -> Bool {
  speck = Thing { ..thing, west: at.x, east: at.x, north: at.y, south: at.y }
  thing.distance(Spot { x: at.x, y: at.y }) < 1e-9 and Stance(last.rig).gap(part, speck) < 0.1
}

fn is_taken(village: Village, props: [Prop], square: Square) -> Bool {
  village.ground_at(square) is not some(:grass | :lane) or props.any(prop => prop.is_on(square))
}

fn is_jammed(village: Village, last: Position, move: Move, end: Part, prop: Prop) -> Bool {
  stance = meeting(village, last, move, end, thing_for(prop)) else return false
  push = ruler.first_push(Stance(last.rig), stance, end, thing_for(prop))
  across: Heading = if push.x > 0.0 { :east } else { :west }
  down: Heading = if push.y > 0.0 { :south } else { :north }
  match prop {
    :wagon(square) => is_taken(
      village,
      last.props,
      square.next(if push.x.abs() > push.y.abs() { across } else { down }),
    )
    :gate(post, heading) => {
      (way, leverage) = if heading.axis == :down { (across, push.x) } else { (down, push.y) }
      leverage.abs() <= 0.3 * push.x.hypot(push.y)
        or is_taken(village, last.props, post.next(way))
        or is_taken(village, last.props, post.next(way).next(heading))
        or stance.gap(end, thing_for(:gate(post, way))) <= 0.0
    }
    :signpost(_, _, _) => false
  }
}

test "in every village, each hit and each jam is real, and is shown on the thing and beside the rig" {
  set_time_limit(120s)
  puzzle = levels.all[each(0..levels.all.size)].puzzle()
  fixed = ruler.fixed_things(puzzle.village)
  var contacts = 0
  fault = first_fault(puzzle, (move, swing) => {
    refusal = swing.refusal else return true
    last = swing.last()
    if refusal.reason is :hits(_, _) | :jammed(_) { contacts += 1 }
    match refusal.reason {
      :hits(part, kind) => (fixed + last.props.map(thing_for)).any(
        thing => thing.kind == kind
          and is_shown_between(last, part, thing, refusal.at)
          and meeting(puzzle.village, last, move, part, thing) is not none
      )
      :jammed(kind) => any prop in last.props {
        any end in [Part.tip, :root] {
          thing_for(prop).kind == kind
            and is_shown_between(last, end, thing_for(prop), refusal.at)
            and is_jammed(puzzle.village, last, move, end, prop)
        }
      }
      else => true
    }
  })

  expect fault == ""
  expect contacts > 0
}

// Whether the rig can get as far as this stance, where at most it's touching things.
fn is_within_reach(stance: Stance, fixed: [Thing], props: [Prop]) -> Bool {
  every part in Part.all {
    is_end = part is :tip | :root
    (every thing in fixed {
      (is_end and thing.kind == :wall) or stance.has_room(part, thing, -1e-3)
    })
      and every prop in props {
        (is_end and prop is :signpost(_, _, _)) or stance.has_room(part, thing_for(prop), -1e-3)
      }
  }
}

test "in every village, the point that's shown is the first that the rig would touch" {
  set_time_limit(120s)
  puzzle = levels.all[each(0..levels.all.size)].puzzle()
  fixed = ruler.fixed_things(puzzle.village)
  fault = first_fault(puzzle, (move, swing) => {
    refusal = swing.refusal else return true
    (parts, kind): (List<Part>, Obstacle) = match refusal.reason {
      :hits(part, kind) => ([part], kind)
      :jammed(kind) => ([:tip, :root], kind)
      else => return true
    }

    (last, at) = (swing.last(), refusal.at)
    speck = Thing { kind, west: at.x, east: at.x, north: at.y, south: at.y }
    any part in parts {
      any thing in fixed + last.props.map(thing_for) {
        thing.kind == kind
          and is_shown_between(last, part, thing, at)
          and meeting(puzzle.village, last, move, part, thing) is some(beyond)
          and {
            stance = ruler.first_touch(Stance(last.rig), beyond, part, thing)
            stance.gap(part, speck) < 1e-3 and is_within_reach(stance, fixed, last.props)
          }
      }
    }
  })

  expect fault == ""
}
