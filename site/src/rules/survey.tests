import random
import ./building {
  at, bare_lane, copy_of, crowded_field, mile, muddle, open_field, painted, plus, rig_at, wagon,
}
import ./grid { Heading }
import ./levels
import ./moves
import ./plan { Piece }
import ./steering

fn outcome(plan: Plan) -> Text {
  match check(plan) {
    :passed(approval) => "par {approval.par}"
    :failed(:touching(Refusal { reason: :hits(part, thing), at: point })) =>
      "{part.name} {thing.name} {(point.x + 1.0).round_to(2)},{(point.y + 1.0).round_to(2)}"
    :failed(flaw) => "{flaw}"
  }
}

const gate = Piece.prop(:gate(at(10, 5), :south))

fn signpost(way: Heading) -> Piece { :prop(:signpost(at(10, 5), at(10, 6), way)) }

test outcome {
  bare_lane()                                    => "neither"
  plus(bare_lane(), [:hill_road(at(18, 6))])     => "no_rig"
  plus(bare_lane(), [rig_at(2, 6, :east), wagon(7, 6)]) => "no_hill_road"
  mile()                                         => "par 13"
  plus(mile(), [wagon(7, 6)])                    => "tip wagon 6.64,6"
  plus(mile(), [wagon(1, 6)])                    => "root wagon 1.36,6"
  plus(mile(), [wagon(3, 6)])                    => "girder wagon 2.64,6"
  plus(mile(), [:prop(:gate(at(6, 5), :south))]) => "tip gate 5.92,6"
  painted(mile(), at(7, 6), :house)              => "tip house 6.5,6"
  painted(mile(), at(1, 6), :tree)               => "root tree 1.4,6"
  painted(mile(), at(1, 6), :wall)               => "par 13"
  plus(mile(), [wagon(10, 6)])                   => "no_way"
  plus(mile(), [gate])                           => "par 13"
  painted(plus(mile(), [gate]), at(11, 5), :tree) => "no_way"
  plus(mile(), [signpost(:east)])                => "par 13"
  plus(mile(), [signpost(:north)])               => "no_way"
  plus(mile(), [rig_at(5, 6, :west)])            => "no_way"
  plus(mile(), [rig_at(14, 6, :east)])           => "par 1"
}

test "the front carrier delivers the blade whichever way the rig faces" {
  var plan = Plan()
  for column in 1..=18 { plan.paint(at(column, 12), :lane) }
  expect outcome(plus(plan, [rig_at(5, 12, :east), :hill_road(at(4, 12))])) == "par 4"
}

test "an end that starts over a signpost would turn it, and so touches it" {
  plan = plus(painted(mile(), at(1, 6), :grass), [:prop(:signpost(at(1, 6), at(2, 6), :east))])
  expect outcome(plan) == "root signpost 1.3,6"
}

test "an unchanged copy of each of the twelve checks at that village's par" {
  set_time_limit(120s)
  index = each(0..levels.all.size)
  expect outcome(copy_of(index)) == "par {levels.all[index].par}"
}

test "one more tree makes Haywain End much harder, and one wagon fewer makes it easier" {
  expect outcome(painted(copy_of(1), at(5, 5), :tree)) == "par 28"
  var plan = copy_of(1)
  plan.remove(wagon(6, 5))
  expect outcome(plan) == "par 14"
}

test "an open field has a par, but with three wagons in it the search gives up" {
  set_time_limit(120s)
  expect outcome(open_field()) == "par 18"
  expect outcome(crowded_field()) == "gave_up"
}

// The twelve are toured in full, but a player's village may be like none of them.
test "no move panics, in any muddle that starts clear" (seed: u16) {
  set_time_limit(120s)
  plan = muddle(seed)
  parking = plan.parking else return
  var position = Position { rig: parking.rig(), props: plan.props }, dice = random.new(seed)
  clearance.check_clear(plan.village, position.rig) catch _ { return }
  shoves.check_untouched(position.props, position.rig) catch _ { return }
  for _ in 0..60 {
    swings = steering.moves_on_offer(plan.village, position.rig)
      .map(move => moves.attempt(plan.village, position, move))
      .filter(swing => swing.refusal is none)
    if swings.is_empty() { return }
    position = swings[dice.below(swings.size)].last()
    expect position.props.size == plan.props.size
  }
}
