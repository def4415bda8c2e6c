import ../rules/building { at }
import ../rules/levels
import ../rules/plan { Plan }

test "the roofs cover every square that's built on, once, and no other" {
  expect_roofs(levels.all[each(0..levels.all.size)].puzzle().village)
}

test "so they do in a town, and none is larger than a church" (gaps: List<(u8, u8)>) {
  var plan = Plan()
  for square in Plan().village.squares_of(:grass) { plan.paint(square, :house) }
  for (column, row) in gaps {
    plan.paint(at(1 + Int(column) % 18, 1 + Int(row) % 12), :grass)
  }

  expect_roofs(plan.village)
  expect houses_of(plan.village).all(house => house.half.x * house.half.y <= 2.0)
}

fn expect_roofs(village: Village) {
  houses = houses_of(village)
  for square in squares_in(Square { column: 0, row: 0 }, levels.columns, levels.rows) {
    roofs = houses.count(house => house.nearest_to(square.center()) == square.center())
    expect roofs == if village.has(:house, square) { 1 } else { 0 }
  }
}
