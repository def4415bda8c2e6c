import ../rules/levels

test "the roofs cover every square that's built on, once, and no other" {
  village = levels.all[each(0..levels.all.size)].puzzle().village
  houses = houses_of(village)
  for square in squares_in(Square { column: 0, row: 0 }, levels.columns, levels.rows) {
    roofs = houses.count(house => house.nearest_to(square.center()) == square.center())
    expect roofs == if village.has(:house, square) { 1 } else { 0 }
  }
}
