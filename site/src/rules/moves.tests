import random
import ./driving { drive, places }
import ./geometry { Bar, Point }
import ./grid { Square }
import ./levels

test "the tip stops at a house, and the refusal says where" {
  swing = drive("R++FX.H", "Fe")
  expect swing.refusal == Refusal { reason: :hits(:tip, :house), at: Point { x: 5.5 } }
  expect 5.3 < swing.last().rig.tip().x < 5.36
}

test "the tip passes over a wall, but not over a tree" {
  expect drive("R++FX##", "Fe").refusal is none
  expect drive("R++FX#T", "Fe").refusal?.reason == :hits(:tip, :tree)
}

test "a house that's clear of both ends of a swing still stops it on the way" {
  // The tip goes from (4.49, 3.33) to (3, 5), and clips the house in between.
  map = """
    R++F..
    ...+..
    ...+..
    ...+..
    ...X..
    ....H.
    """
  expect places(drive(map.replace("H", "."), "Fs Fs Fs")) == "3,3 3,0"
  expect drive(map, "Fs Fs").refusal is none
  refusal = drive(map, "Fs Fs Fs").refusal else panic("the swing went through the house")
  expect refusal.reason == :hits(:tip, :house)

  // The tip follows an ellipse, which crosses y = 4.38 at x = 3.96.
  expect refusal.at.y == 4.5 and refusal.at.x.is_near(3.96, 0.05)
}

test "the root swings out on a corner, over a wall or into a house" {
  map = """
    ...H.
    .R++F
    ....+
    ....+
    ....X
    """
  expect drive(map.replace("H", "#"), "Fs Fs Fs").refusal is none
  expect drive(map, "Fs Fs Fs").refusal?.reason == :hits(:root, :house)
}

test "the girder cuts a corner, over a pond but not over a wall" {
  map = """
    R++F
    ..#+
    ...X
    """
  expect drive(map.replace("#", "~"), "Fs Fs").refusal is none
  expect drive(map, "Fs").refusal?.reason == :hits(:girder, :wall)
}

fn refusal_in(village: Str, route: Str) -> Refusal? {
  level = try levels.all.first_where(level => level.name == village)
  drive(level.map, route).refusal
}

test "of two things that are met within one step, the first is shown" {
  // The tip would reach a house a moment later.
  refusal = try refusal_in("The Last Straw", "Fe Fe Fe Fe Fe Fe Fe Fe Fe Fe Rn")
  expect refusal.reason == :hits(:girder, :wagon)
  expect refusal.at.x.is_near(11.64, 1e-9) and refusal.at.y.is_near(5.36, 1e-9)
}

test "a tip that swings against a long house is shown where its very end touches" {
  // With the front 0.216 east of its junction, the tip is at (11.36, 8.995).
  refusal = try refusal_in("Fingerpost Cross", "Fe Fe Fs Fs Fs Re Fn Re Fe Fe Fe Rn Fe")
  expect refusal.at.x == 11.5 and refusal.at.y.is_near(8.995, 0.001)
}

// A village with a bit of everything, and room enough to get into odd positions.
const busy = """
  ..............
  .HH...#...T...
  ......+.......
  .R++F++++v+...
  ....+.+.s+..H.
  .w..+.+..+....
  ....+++W++++X.
  ......+..Go...
  ..H...+..+....
  ......++++.w..
  ..~~.........H
  """

fn is_on_a_lane(village: Village, point: Point) -> Bool {
  is_lane = [(point.x.floor(), point.y.floor()), (point.x.ceil(), point.y.ceil())].all(
    ((x, y)) => village.has(:lane, Square.around(Point { x, y }))
  )
  is_lane and (point.x == point.x.round() or point.y == point.y.round())
}

// How far a point is from the nearest house, worked out without the geometry that's being tested.
fn gap_to(houses: [Square], point: Point) -> F64 {
  var gap = F64.infinity()
  for house in houses {
    across = max((point.x - F64(house.column)).abs() - 0.5, 0.0)
    down = max((point.y - F64(house.row)).abs() - 0.5, 0.0)
    gap = min(gap, across.hypot(down))
  }

  gap
}

fn check_swing(village: Village, swing: Swing) {
  houses = village.squares_of(:house)
  for index in 1..swing.frames.size {
    (before, rig) = (swing.frames[index - 1].rig, swing.frames[index].rig)
    expect is_on_a_lane(village, rig.front.at) and is_on_a_lane(village, rig.rear.at)
    expect (rig.tip() - before.tip()).length() < 0.1
    expect (rig.root() - before.root()).length() < 0.1

    // Halfway between two poses is where the rules are most likely to miss something.
    (tip, root) = (before.tip().toward(rig.tip(), 0.5), before.root().toward(rig.root(), 0.5))
    for step in 0..=30 {
      expect gap_to(houses, root.toward(tip, F64(step) / 30.0)) > 0.09
    }
  }

  if swing.refusal is some(refusal) and refusal.reason is :hits(_, :house) {
    expect gap_to(houses, refusal.at) < 1e-9
    rig = swing.last().rig
    expect Bar { from: rig.root(), to: rig.tip(), radius: 0.0 }.nearest_to(refusal.at)
        .squared_distance(refusal.at)
      < 0.25
  }
}

test "on any route, the carriers stay on the lanes, move in small steps and keep off the houses" (
  seed: u32,
) {
  puzzle = maps.read(busy)
  var position = puzzle.start, dice = random.new(seed)
  for _ in 0..120 {
    offered = steering.moves_on_offer(puzzle.village, position.rig)
    move = offered[dice.below(offered.size)]
    swing = attempt(puzzle.village, position, move)
    check_swing(puzzle.village, swing)
    if swing.refusal is not none { continue }

    (from, to) = (position.rig.carrier(move.end), swing.last().rig.carrier(move.end))
    expect to.marker() is not none
    expect 0.0 < (to.at - from.at).dot(move.heading.vector()) <= 1.0
    position = swing.last()
  }
}
