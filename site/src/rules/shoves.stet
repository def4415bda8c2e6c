// What the rig does to the props as it moves from one pose to the next.
import ./geometry { Contact, Point }
import ./grid { Heading, Square }
import ./props { Prop }
import ./refusals { Obstacle, Refusal }
import ./rig { Part, Rig }
import ./village { Village }

// A gate only swings if at least this share of the push is across it, and not along it.
const least_leverage = 0.3

// This many halvings of a step find the moment of a touch to within a billionth of a square.
pub const halvings = 27

// Every prop stands on grass or a lane, and no two share a square.
pub spec fn are_well_placed(village: Village, props: [Prop]) -> Bool {
  every index, prop in props {
    every square: Square {
      if prop.is_on(square) {
        (village.has(:grass, square) or village.has(:lane, square))
          and every other in 0..props.size { other == index or not props[other].is_on(square) }
      }
    }
  }
}

spec fn is_under_an_end(rig: Rig, prop: Prop) -> Bool {
  rig.shape_of(:tip).contact(prop.block()) is not none
    or rig.shape_of(:root).contact(prop.block()) is not none
}

spec fn is_clear_of_low_parts(rig: Rig, prop: Prop) -> Bool {
  every part: Part {
    part is :tip | :root or rig.shape_of(part).contact(prop.block()) is none
  }
}

// A prop that no end touches stays put. Otherwise a wagon goes one square, and a gate a quarter
// turn on its post, both to where no end touches them. A signpost only turns as an end arrives.
spec fn gives_way(before: Rig, rig: Rig, prop: Prop, after: Prop) -> Bool {
  if not is_under_an_end(rig, prop) { return after == prop }
  match prop {
    :wagon(from) => after is :wagon(to)
      and (to.column - from.column).abs() + (to.row - from.row).abs() == 1
      and not is_under_an_end(rig, after)
    :gate(post, heading) => after is :gate(hinge, turned)
      and hinge == post
      and turned.axis != heading.axis
      and not is_under_an_end(rig, after)
    :signpost(post, junction, heading) => if is_under_an_end(before, prop) {
      after == prop
    } else {
      after == :signpost(post, junction, heading.clockwise)
    }
  }
}

// What one step of a swing may do to the props.
pub spec fn are_fairly_shoved(before: Rig, rig: Rig, props: [Prop], after: [Prop]) -> Bool {
  after.size == props.size and every index in 0..props.size {
    gives_way(before, rig, props[index], after[index]) and is_clear_of_low_parts(rig, after[index])
  }
}

// An end meets a wagon or a gate that's said to be jammed, or a low part meets a prop, at the point
// that's shown.
pub spec fn is_in_the_way(prop: Prop, before: Rig, rig: Rig, refusal: Refusal) -> Bool {
  match refusal.reason {
    :jammed(kind) =>
      is_a(kind, prop) and kind != :signpost and is_met_by_an_end(rig, prop, refusal.at)
    :hits(part, kind) => part is not :tip | :root and any landed: Prop {
      gives_way(before, rig, prop, landed)
        and is_a(kind, landed)
        and rig.shape_of(part).meets(landed.block(), refusal.at)
    }
    else => false
  }
}

spec fn is_met_by_an_end(rig: Rig, prop: Prop, at: Point) -> Bool {
  rig.shape_of(:tip).meets(prop.block(), at) or rig.shape_of(:root).meets(prop.block(), at)
}

spec fn is_a(kind: Obstacle, prop: Prop) -> Bool {
  (kind, prop) is (:wagon, :wagon(_)) | (:gate, :gate(_, _)) | (:signpost, :signpost(_, _, _))
}

// The props once the rig has gone from `before` to `rig`. It fails if one of them won't give way.
pub fn shove_all(village: Village, props: [Prop], before: Rig, rig: Rig) -> List<Prop> {
  claim if succeeds { are_fairly_shoved(before, rig, props, result) }
  claim if succeeds and are_well_placed(village, props) { are_well_placed(village, result) }
  claim if fails refusal {
    any prop in props { is_in_the_way(prop, before, rig, refusal) }
  }

  var shoved: List<Prop> = props
  for index in 0..props.size {
    invariant if are_well_placed(village, props) { are_well_placed(village, shoved) }
    invariant shoved.size == props.size
    invariant every later in index..props.size { shoved[later] == props[later] }
    invariant every done in 0..index {
      gives_way(before, rig, props[done], shoved[done]) and is_clear_of_low_parts(rig, shoved[done])
    }

    if touch(rig, shoved[index], is_overhang: true) is some((_, contact)) {
      shoved[index] = shove(village, shoved, shoved[index], contact, before, rig)
    }

    if touch(rig, shoved[index], is_overhang: false) is some((part, contact)) {
      fail Refusal { reason: :hits(part, kind_of(shoved[index])), at: contact.at }
    }
  }

  shoved
}

pub spec fn are_untouched(props: [Prop], rig: Rig) -> Bool {
  every prop in props {
    not is_under_an_end(rig, prop) and is_clear_of_low_parts(rig, prop)
  }
}

// Fails if any part of the rig touches a prop.
pub fn check_untouched(props: [Prop], rig: Rig) {
  claim if succeeds { are_untouched(props, rig) }

  for prop in props {
    found = touch(rig, prop, is_overhang: true) else touch(rig, prop, is_overhang: false)
    if found is some((part, contact)) {
      fail Refusal { reason: :hits(part, kind_of(prop)), at: contact.at }
    }
  }
}

fn shove(
  village: Village,
  props: [Prop],
  prop: Prop,
  contact: Contact,
  before: Rig,
  rig: Rig,
) -> Prop {
  claim if succeeds and is_under_an_end(rig, prop) { gives_way(before, rig, prop, result) }
  claim if fails refusal and is_met_by_an_end(rig, prop, contact.at) {
    is_in_the_way(prop, before, rig, refusal)
  }

  // A prop only ever takes up a square that it had already, or that was free.
  claim if succeeds {
    every square: Square {
      if result.is_on(square) { prop.is_on(square) or is_free(village, props, square) }
    }
  }

  moved = match prop {
    :wagon(square) => rolled_wagon(village, props, square, first_push(prop, before, rig, contact))
    :gate(post, heading) =>
      swung_gate(village, props, post, heading, first_push(prop, before, rig, contact))
    :signpost(post, junction, heading) => {
      // The blade flicks the arm as it arrives, and can then stay over the post.
      is_arriving = touch(before, prop, is_overhang: true) is none
      return :signpost(post, junction, if is_arriving { heading.clockwise } else { heading })
    }
  }

  if moved is some(landed) and touch(rig, landed, is_overhang: true) is none { return landed }
  fail Refusal { reason: :jammed(kind_of(prop)), at: contact.at }
}

// The way that an end pushes a prop as they first touch. By the next pose, where `contact` was
// found, it has gone on a little, so the push there would depend on how the poses are spaced.
fn first_push(prop: Prop, before: Rig, rig: Rig, contact: Contact) -> Point {
  var apart = 0.0, touching = 1.0, push = contact.push
  for _ in 0..halvings {
    share = (apart + touching) / 2.0
    pose = before.partway_to(rig, share) else panic("both ends are in reach between two poses")
    if touch(pose, prop, is_overhang: true) is some((_, earlier)) {
      (touching, push) = (share, earlier.push)
    } else {
      apart = share
    }
  }

  push
}

// A wagon rolls one square, in the heading that's nearest to the push.
fn rolled_wagon(village: Village, props: [Prop], square: Square, push: Point) -> Prop? {
  landing = square.next(Heading.nearest_to(push))
  if is_free(village, props, landing) { :wagon(landing) } else { none }
}

// A gate makes a quarter turn away from the blade, through the square that's diagonal to its post.
fn swung_gate(
  village: Village,
  props: [Prop],
  post: Square,
  heading: Heading,
  push: Point,
) -> Prop? {
  leverage = push.dot(heading.clockwise.vector())
  if leverage.abs() <= least_leverage * push.length() { return none }
  turned = if leverage > 0.0 { heading.clockwise } else { heading.counterclockwise() }
  has_room = is_free(village, props, post.next(turned))
    and is_free(village, props, post.next(turned).next(heading))
  if has_room { :gate(post, turned) } else { none }
}

fn is_free(village: Village, props: [Prop], square: Square) -> Bool {
  ground = village.ground_at(square) else return false
  ground.holds_props and not props.any(prop => prop.is_on(square))
}

// The first of the overhanging parts, or of the low ones, that touches a prop.
fn touch(rig: Rig, prop: Prop, is_overhang: Bool = true) -> (Part, Contact)? {
  claim if is_overhang { (result is not none) == is_under_an_end(rig, prop) }
  claim if not is_overhang and result is none { is_clear_of_low_parts(rig, prop) }
  claim if result is some((part, contact)) {
    (part is :tip | :root) == is_overhang and rig.shape_of(part).meets(prop.block(), contact.at)
  }

  block = prop.block()
  for part in Part.all {
    if part.is_overhang == is_overhang and rig.shape_of(part).contact(block) is some(contact) {
      return (part, contact)
    }
  }

  none
}

table kind_of(prop: Prop) -> Obstacle {
  :wagon(_)          => :wagon
  :gate(_, _)        => :gate
  :signpost(_, _, _) => :signpost
}
