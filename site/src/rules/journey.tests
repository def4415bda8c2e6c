test "a move that shoves a wagon and then meets a house is taken back whole" {
  puzzle = maps.read("""
    R++F...
    ...+...
    ...+.w.
    ...X...
    ....H..
    """)
  var journey = Journey(puzzle.start)
  _ = journey.drive(puzzle.village, Move { end: :front, heading: :south })
  before = journey
  swing = journey.drive(puzzle.village, Move { end: :rear, heading: :east })

  expect swing.refusal?.reason == :hits(:tip, :house)
  expect swing.last().props != before.position.props
  expect journey == before and journey.move_count() == 1
}
