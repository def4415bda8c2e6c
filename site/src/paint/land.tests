import ../rules/building { at, copy_of, mile, muddle, open_field, painted, plus, wagon }
import ../rules/plan { Plan }

fn road_and_sign(plan: Plan) -> (Heading, Square) {
  exit = plan.village.hill_road else panic("it has a hill road")
  (way_out(plan.village, exit), place_for_sign(plan.village, exit, plan.props))
}

test road_and_sign {
  copy_of(0)                                  => (:south, at(14, 12))
  mile()                                      => (:east, at(18, 5))
  plus(mile(), [:hill_road(at(1, 6))])        => (:west, at(1, 5))
  plus(mile(), [wagon(18, 5)])                => (:east, at(18, 7))
  plus(open_field(), [:hill_road(at(9, 12))]) => (:south, at(9, 12))
  painted(open_field(), at(18, 2), :tree)     => (:east, at(18, 1))
  painted(open_field(), at(17, 1), :grass)    => (:north, at(17, 1))
}

test "the hill road always leads off the board, and its sign covers nothing else" (seed: u16) {
  plan = muddle(seed)
  exit = plan.village.hill_road else return
  (way, sign) = road_and_sign(plan)
  expect plan.village.ground_at(exit.next(way)) is none
  if sign != exit {
    expect plan.village.has(:grass, sign) and not plan.props.any(prop => prop.is_on(sign))
  }
}
