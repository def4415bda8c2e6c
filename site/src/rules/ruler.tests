// Measures the rig against the things around it. On purpose, it has its own copy of every size, and
// uses none of the rules' geometry, so that a slip there can't hide itself.
import ./grid { Square }
import ./props { Prop }
import ./refusals { Obstacle }
import ./rig { Part, Rig }
import ./village { Ground, Village }

pub data Spot { x: F64, y: F64 }

pub fn Spot.distance(self, other: Spot) -> F64 { (@x - other.x).hypot(@y - other.y) }

// Where the two carriers are.
pub data Stance { front: Spot, rear: Spot }

pub fn Stance.new(rig: Rig) -> Stance {
  Stance {
    front: Spot { x: rig.front.at.x, y: rig.front.at.y },
    rear: Spot { x: rig.rear.at.x, y: rig.rear.at.y },
  }
}

// The spot on the blade's center line that's this many squares from its root.
fn Stance.along(self, squares: F64) -> Spot {
  share = (squares - 1.0) / 3.0
  Spot { x: @rear.x + (@front.x - @rear.x) * share, y: @rear.y + (@front.y - @rear.y) * share }
}

// The blade is straight, so no spot on it goes further than both of its ends.
pub fn Stance.stride(self, other: Stance) -> F64 {
  max(@along(0.0).distance(other.along(0.0)), @along(6.0).distance(other.along(6.0)))
}

// A stance that the rig really passes through, with both carriers on their lanes and three apart.
pub fn Stance.halfway(self, other: Stance) -> Stance {
  (front, rear) = (middle(@front, other.front), middle(@rear, other.rear))
  if @front.distance(other.front) > @rear.distance(other.rear) {
    Stance { front, rear: three_from(front, rear, is_across: @rear.y == other.rear.y) }
  } else {
    Stance { front: three_from(rear, front, is_across: @front.y == other.front.y), rear }
  }
}

fn middle(first: Spot, second: Spot) -> Spot {
  Spot { x: (first.x + second.x) / 2.0, y: (first.y + second.y) / 2.0 }
}

fn three_from(anchor: Spot, guess: Spot, is_across: Bool = true) -> Spot {
  (across, down) = (guess.x - anchor.x, guess.y - anchor.y)
  if is_across {
    Spot { ..guess, x: anchor.x + (9.0 - down * down).sqrt().copysign(across) }
  } else {
    Spot { ..guess, y: anchor.y + (9.0 - across * across).sqrt().copysign(down) }
  }
}

// Where a part starts and stops, in squares from the root, and its radius.
table extent_of(part: Part) -> (F64, F64, F64) {
  :root          => (0.0, 1.0, 0.2)
  :rear_carrier  => (1.0, 1.0, 0.4)
  :girder        => (1.0, 4.0, 0.24)
  :front_carrier => (4.0, 4.0, 0.4)
  :tip           => (4.0, 6.0, 0.14)
}

pub data Thing { kind: Obstacle, west: F64, east: F64, north: F64, south: F64 }

fn thing_on(square: Square, kind: Obstacle, width: F64) -> Thing {
  (x, y, half) = (F64(square.column), F64(square.row), width / 2.0)
  Thing { kind, west: x - half, east: x + half, north: y - half, south: y + half }
}

pub table fixed_thing(ground: Ground, square: Square) -> Thing? {
  :house | _ => thing_on(square, :house, 1.0)
  :tree  | _ => thing_on(square, :tree, 0.8)
  :wall  | _ => thing_on(square, :wall, 0.88)
  _      | _ => none
}

pub fn fixed_things(village: Village) -> List<Thing> {
  Ground.all.flat_map(
    ground => village.squares_of(ground).filter_map(square => fixed_thing(ground, square))
  )
}

pub fn thing_for(prop: Prop) -> Thing {
  match prop {
    :wagon(square) => thing_on(square, :wagon, 0.72)
    :signpost(post, _, _) => thing_on(post, :signpost, 0.6)
    :gate(post, heading) => {
      (x, y, hinge) = (F64(post.column), F64(post.row), thing_on(post, :gate, 0.16))
      match heading {
        :north => Thing { ..hinge, north: y - 1.4, south: y + 0.12 }
        :east => Thing { ..hinge, west: x - 0.12, east: x + 1.4 }
        :south => Thing { ..hinge, north: y - 0.12, south: y + 1.4 }
        :west => Thing { ..hinge, west: x - 1.4, east: x + 0.12 }
      }
    }
  }
}

// The thing, less a hundred-thousandth of a square on each side.
pub fn Thing.shaved(self) -> Thing {
  Thing {
    ..self,
    west: @west + 1e-5,
    east: @east - 1e-5,
    north: @north + 1e-5,
    south: @south - 1e-5,
  }
}

// The shortest way from a spot to the thing.
fn Thing.offset_from(self, spot: Spot) -> Spot {
  Spot { x: spot.x.clamp(@west, @east) - spot.x, y: spot.y.clamp(@north, @south) - spot.y }
}

pub fn Thing.distance(self, spot: Spot) -> F64 {
  Spot { x, y } = @offset_from(spot)
  (x * x + y * y).sqrt()
}

// The distance to a box falls and then rises along a line, so a third can be ruled out at a time.
fn Stance.nearest_spot(self, part: Part, thing: Thing) -> Spot {
  var (low, high, _) = extent_of(part)
  while high - low > 1e-9 {
    third = (high - low) / 3.0
    if thing.distance(@along(low + third)) < thing.distance(@along(high - third)) {
      high -= third
    } else {
      low += third
    }
  }

  @along(low)
}

// The room between a part and a thing, which is negative if they overlap.
pub fn Stance.gap(self, part: Part, thing: Thing) -> F64 {
  thing.distance(@nearest_spot(part, thing)) - extent_of(part).2
}

// Whether the gap is more than `room`. Most things are too far off to need measuring with care.
pub fn Stance.has_room(self, part: Part, thing: Thing, room: F64) -> Bool {
  (from, to, radius) = extent_of(part)
  var squares = from
  while squares <= to {
    spare = thing.distance(@along(squares)) - radius - room
    if spare < 0.02 { return @gap(part, thing) > room }
    squares += spare
  }

  true
}

// Whether a part misses a thing at every moment between two stances. It halves the way until the
// gap is wider than the stride, which has a tenth added because the path is curved.
pub fn stays_clear(from: Stance, to: Stance, part: Part, thing: Thing) -> Bool {
  if from.has_room(part, thing, 1.1 * from.stride(to)) { return true }
  if from.stride(to) < 1e-6 or not to.has_room(part, thing, 0.0) { return false }
  halfway = from.halfway(to)
  stays_clear(from, halfway, part, thing) and stays_clear(halfway, to, part, thing)
}

// The stance in which a part first touches a thing, on the way from one stance to another.
pub fn first_touch(from: Stance, to: Stance, part: Part, thing: Thing) -> Stance {
  if from.stride(to) < 1e-7 { return to }
  halfway = from.halfway(to)
  if halfway.gap(part, thing) > 0.0 {
    first_touch(halfway, to, part, thing)
  } else {
    first_touch(from, halfway, part, thing)
  }
}

// The way from a part's center line to a thing, as they first touch between two stances.
pub fn first_push(from: Stance, to: Stance, part: Part, thing: Thing) -> Spot {
  thing.offset_from(first_touch(from, to, part, thing).nearest_spot(part, thing))
}

test "the ruler sees a graze between two stances that are both clear" {
  // At a slope of 3 in 4, the tip is at (1.6, 3), and it's heading down and to the left.
  stances = [1.78, 1.82].map(down => Stance {
    front: Spot { x: 0.0, y: down },
    rear: Spot { x: -(9.0 - down * down).sqrt(), y: 0.0 },
  })

  reach = each(0.139, 0.141)
  (west, north) = (1.6 + 0.9578 * reach, 3.0 + 0.2873 * reach)
  house = Thing { kind: :house, west, east: west + 1.0, north, south: north + 1.0 }

  expect stances.all(stance => stance.gap(:tip, house) > 0.0)
  expect stays_clear(stances[0], stances[1], :tip, house) == (reach > 0.14)
}
