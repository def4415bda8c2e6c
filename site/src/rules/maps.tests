fn at(column: Int, row: Int) -> Square { Square { column, row } }

test "a map gives the ground, the rig and the props" {
  puzzle = read("""
    H#~T.o.s.
    R++F+G+v+
    .w.....X.
    """)

  expect (puzzle.village.width(), puzzle.village.height()) == (9, 3)
  expect puzzle.village.rows[0][..5] == [:house, :wall, :pond, :tree, :grass]
  expect puzzle.village.squares_of(:lane).size == 10
  expect puzzle.village.ground_at(at(-1, 0)) is none
  expect puzzle.village.hill_road == at(7, 2)
  expect puzzle.start.rig.front.marker() == at(3, 1)
  expect puzzle.start.rig.rear.marker() == at(0, 1)
  expect puzzle.start.props
    == [:gate(at(5, 0), :south), :signpost(at(7, 0), at(7, 1), :south), :wagon(at(1, 2))]
}

expect read("R++FX\n..") fails BadMap.ragged
expect read("R++FX?") fails BadMap.unknown_symbol
expect read("R++F+") fails BadMap.missing("X")
expect read("R++FGXo") fails BadMap.missing("o")
expect read("R+F+X") fails BadMap.carriers_not_a_span_apart
