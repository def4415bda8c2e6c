import ./building { at }

test "a map gives the ground, the rig and the props" {
  puzzle = read("""
    H#~T.o.s.
    R++F+G+v+
    .w.....X.
    """)

  expect (puzzle.village.width(), puzzle.village.height()) == (9, 3)
  expect puzzle.village.rows[0][..5] == [:house, :wall, :pond, :tree, :grass]
  expect puzzle.village.squares_of(:lane).size == 10
  expect puzzle.village.ground_at(at(0, 1)) is none
  expect puzzle.village.hill_road == at(8, 3)
  expect puzzle.start.rig.front.marker() == at(4, 2)
  expect puzzle.start.rig.rear.marker() == at(1, 2)
  expect puzzle.start.props
    == [:gate(at(6, 1), :south), :signpost(at(8, 1), at(8, 2), :south), :wagon(at(2, 3))]
}

expect read("R++FX\n..") fails BadMap.ragged
expect read("R++FX?") fails BadMap.unknown_symbol
expect read("R++F+") fails BadMap.missing("X")
expect read("R++FGXo") fails BadMap.missing("o")
expect read("R+F+X") fails BadMap.carriers_not_a_span_apart
