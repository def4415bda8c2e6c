import ./rules/driving { drive }

const map = "R++F++W+X"

test "a move is played through its frames, knocks its wagon once, and comes to rest" {
  swing = drive(map, "Fe")
  var motion = Motion(swing.frames[0])
  motion.play(swing.frames)
  var knocked = motion.advance(0.05)
  expect 3.0 < motion.shown.rig.front.at.x < 4.0 and motion.is_playing()

  for _ in 0..60 { knocked.append(motion.advance(1.0 / 60.0)) }
  expect motion.shown == swing.last() and not motion.is_playing()
  expect knocked == swing.last().props
  expect motion.prop_poses[0].at.x.is_near(7.0, 0.001)
}

test "an undo plays the move backward, and a restart jumps" {
  village = maps.read(map).village
  (first, second) = (drive(map, "Fe"), drive(map, "Fe Fe"))
  expect frames_between(village, first.frames[0], first.last()) == first.frames
  expect frames_between(village, first.last(), first.frames[0]) == first.frames.reversed()
  expect frames_between(village, second.last(), first.frames[0]) == [first.frames[0]]
}
