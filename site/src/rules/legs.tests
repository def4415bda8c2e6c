// Lanes follow the grid, so a leg of a move has only so many shapes, whatever the map. This tries
// each of them against every kind of thing, on every square that the blade could reach.
import ./geometry { Block }
import ./grid { Heading, Square }
import ./props { Prop }
import ./rig { End, Part, Rig }
import ./ruler { Stance, Thing, fixed_thing, stays_clear, thing_for }
import ./steering { Move }
import ./village { Ground, Village }

const side = 40

fn covered_with(ground: Ground) -> Village {
  Village {
    rows: List.filled(side, List.filled(side, ground)),
    hill_road: Square { column: 0, row: 0 },
  }
}

// Where the carriers are, in hundredths of a square from the marker that's nearest to the front.
fn shape_of(rig: Rig) -> List<Int> {
  origin = Square.around(rig.front.at).center()
  [rig.front.at - origin, rig.rear.at - origin].flat_map(
    at => [at.x, at.y].map(length => (length * 100.0).round().to_int_clamped())
  )
}

// The poses of each leg, from the one that it starts in. With lanes everywhere the driver can go
// any way, and a signpost sends the follower down each lane in turn.
fn all_legs() -> List<List<Rig>> {
  lanes = covered_with(:lane)
  start = Rig.parked(Square { column: 23, row: 20 }, Square { column: 20, row: 20 })
    else panic("they're a span apart")
  var legs = List<List<Rig>>(), leads = Deque<Rig>(), seen = Set.of([shape_of(start)])
  leads.push_back(start)
  while leads.pop_front() is some(rig) {
    for move in steering.moves_on_offer(lanes, rig) {
      signs: List<List<Prop>> = if rig.carrier(move.end.other).marker() is some(junction) {
        Heading.all.map(way => [:signpost(junction, junction, way)])
      } else {
        [[]]
      }

      for sign in signs {
        poses = steering.next_leg(lanes, sign, rig, move) catch _ { continue }
        last = poses[poses.size - 1]
        if not seen.has(shape_of(last)) { leads.push_back(last) }
        seen.add(shape_of(last))
        legs.push([rig] + poses)
      }
    }
  }

  legs
}

// Everything that could stand on a square, as the rules see it and as the ruler does.
fn things_on(square: Square) -> List<(Block, Thing)> {
  movable: List<Prop> = [Prop.wagon(square), :signpost(square, square, :north)]
    + Heading.all.map(way => Prop.gate(square, way))
  Ground.all.filter_map(ground => (ground.block_at(square), try fixed_thing(ground, square)))
    + movable.map(prop => (prop.block(), thing_for(prop)))
}

test "on any map, poses are under a tenth of a square apart" {
  // A leg starts in one of 4 straight stances, with 16 ways on, or 32 slanted ones, with 8.
  legs = all_legs()
  expect legs.size == 4 * 16 + 32 * 8
  for leg in legs {
    expect every at in 1..leg.size { Stance(leg[at - 1]).stride(Stance(leg[at])) < 0.1 }
  }
}

test "on any map, whatever a part would touch between two poses is touched in a pose of that leg" {
  set_time_limit(120s)
  var grazes = List<Text>()
  for leg in all_legs() {
    stances = leg.map(rig => Stance(rig))
    furthest = stances.map(stance => stance.stride(stances[0])).max() else 0.0
    middle = Square.around(leg[0].front.at)
    for column in middle.column - 8..=middle.column + 8 {
      for row in middle.row - 8..=middle.row + 8 {
        for (block, thing) in things_on(Square { column, row }) {
          for part in Part.all {
            is_safe = stances[0].has_room(part, thing, furthest + 0.1)
              or leg.any(rig => rig.shape_of(part).contact(block) is not none)
              or every at in 1..leg.size {
                stays_clear(stances[at - 1], stances[at], part, thing.shaved())
              }

            if not is_safe {
              grazes.push("{part} {thing} from {stances[0]} to {stances[leg.size - 1]}")
            }
          }
        }
      }
    }
  }

  expect grazes == []
}
