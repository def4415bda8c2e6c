import random
import ./building { at, bare_lane, copy_of, mile, open_field, painted, plus, rig_at, wagon }
import ./levels

const gate = Piece.prop(:gate(at(10, 5), :south))
const signpost = Piece.prop(:signpost(at(12, 5), at(13, 6), :east))

fn furnished() -> Plan {
  plus(painted(mile(), at(8, 4), :pond), [wagon(8, 6), gate, signpost])
}

fn misfit(piece: Piece) -> Misfit? {
  var plan = furnished()
  plan.place(piece) catch reason {
    expect plan == furnished()
    return reason
  }

  expect plan.pieces().has(piece)
  none
}

test misfit {
  wagon(1, 1)                                   => none
  wagon(3, 6)                                   => none
  wagon(13, 6)                                  => none
  wagon(18, 6)                                  => none
  wagon(8, 4)                                   => :wagon_ground
  wagon(19, 6)                                  => :wagon_ground
  wagon(8, 6)                                   => :square_taken
  wagon(10, 5)                                  => :square_taken
  wagon(10, 6)                                  => :square_taken
  wagon(12, 5)                                  => :square_taken
  :prop(:gate(at(13, 7), :north))               => none
  :prop(:gate(at(1, 1), :east))                 => none
  :prop(:gate(at(1, 1), :west))                 => :gate_ground
  :prop(:gate(at(8, 5), :north))                => :gate_ground
  :prop(:gate(at(7, 6), :north))                => :post_ground
  :prop(:gate(at(10, 7), :north))               => :square_taken
  :prop(:signpost(at(9, 7), at(10, 6), :north)) => none
  :prop(:signpost(at(7, 6), at(6, 6), :east))   => :post_ground
  :prop(:signpost(at(7, 5), at(6, 5), :east))   => :junction_ground
  :prop(:signpost(at(7, 4), at(7, 6), :east))   => :junction_apart
  :prop(:signpost(at(7, 5), at(9, 6), :east))   => :junction_apart
  :prop(:signpost(at(13, 7), at(13, 6), :west)) => :junction_taken
  :prop(:signpost(at(10, 5), at(9, 6), :west))  => :square_taken
  rig_at(4, 6, :west)                           => none
  rig_at(14, 6, :east)                          => none
  rig_at(3, 6, :west)                           => :rig_ground
  rig_at(3, 6, :south)                          => :rig_ground
  rig_at(15, 6, :east)                          => :hill_road_under_rig
  :hill_road(at(1, 6))                          => none
  :hill_road(at(17, 6))                         => :hill_road_ground
  :hill_road(at(18, 5))                         => :hill_road_ground
}

test "the hill road can't go under a rig at the edge, and there's only ever one of each" {
  plan = plus(mile(), [rig_at(1, 6, :east)])
  expect plan.misfit_of(:hill_road(at(1, 6))) == :hill_road_under_rig
  expect plan.pieces() == [rig_at(1, 6, :east), :hill_road(at(18, 6))]
}

fn lost_to(square: Square, ground: Ground) -> List<Piece> {
  left = painted(furnished(), square, ground).pieces()
  furnished().pieces().filter(piece => not left.has(piece))
}

test lost_to {
  at(8, 6), :grass  => []
  at(8, 6), :pond   => [wagon(8, 6)]
  at(10, 6), :grass => []
  at(10, 6), :wall  => [gate]
  at(10, 5), :lane  => [gate]
  at(12, 5), :lane  => [signpost]
  at(13, 6), :grass => [signpost]
  at(4, 6), :lane   => []
  at(4, 6), :grass  => [rig_at(2, 6, :east)]
  at(6, 6), :house  => []
  at(18, 6), :tree  => [:hill_road(at(18, 6))]
}

test "a plan is the same in whatever order its pieces were placed" (seed: u8) {
  var pieces = plus(furnished(), [wagon(13, 6), wagon(1, 1), wagon(9, 6)]).pieces()
  first = plus(bare_lane(), pieces)
  var dice = random.new(seed)
  dice.shuffle(edit pieces)
  expect plus(bare_lane(), pieces) == first
}

test "a copy of each of the twelve has its ground, its rig, and its props in their order" {
  index = each(0..levels.all.size)
  (plan, puzzle) = (copy_of(index), levels.all[index].puzzle())
  expect plan.village == puzzle.village and plan.props == puzzle.start.props
  expect plan.parking?.rig() == puzzle.start.rig
}

// What turning the piece on a square puts in its place.
fn turned(take plan: Plan, square: Square) -> List<Piece> {
  before = plan.pieces()
  plan.turn_at(square)
  expect plan.pieces().size == before.size
  plan.pieces().filter(piece => not before.has(piece))
}

test "a gate turns clockwise to the next square that has room" {
  expect turned(furnished(), each(at(10, 5), at(10, 6))) == [:prop(:gate(at(10, 5), :west))]
  hemmed = painted(plus(furnished(), [wagon(9, 5)]), at(10, 4), :pond)
  expect turned(hemmed, at(10, 5)) == [:prop(:gate(at(10, 5), :east))]
  expect turned(painted(hemmed, at(11, 5), :tree), at(10, 5)) fails Misfit.no_room_to_turn
}

test "a signpost turns from its post or its junction, and a wagon or the hill road doesn't turn" {
  expect turned(furnished(), each(at(12, 5), at(13, 6)))
    == [:prop(:signpost(at(12, 5), at(13, 6), :south))]
  expect turned(furnished(), each(at(8, 6), at(18, 6), at(1, 1))) fails Misfit.nothing_to_turn
}

test "the rig turns on its rear carrier if there's room, and otherwise end for end" {
  expect turned(open_field(), at(4, 6)) == [rig_at(2, 6, :south)]
  expect turned(mile(), at(4, 6)) == [rig_at(5, 6, :west)]
}

test "removing takes one piece at a time, from the top" {
  var plan = plus(mile(), [wagon(3, 6), :prop(:signpost(at(3, 5), at(3, 6), :east))])
  for left in [3, 2, 1] {
    plan.remove_at(at(3, 6))
    expect plan.pieces().size == left and (plan.parking is none) == (left < 3)
  }

  expect plan.remove_at(at(3, 6)) fails Misfit.nothing_to_remove
}
