import ./building { at }

test "a line joins its ends by the fewest squares, each beside the last" (ends: (i8, i8, i8, i8)) {
  (from, to) = (at(ends.0, ends.1), at(ends.2, ends.3))
  line = squares_between(from, to)
  expect line.first() == from and line.last() == to
  expect line.size == 1 + (to.column - from.column).abs() + (to.row - from.row).abs()
  expect every index in 1..line.size {
    Heading.all.any(way => line[index - 1].next(way) == line[index])
  }
}

expect squares_between(at(1, 1), at(5, 2))
  == [at(1, 1), at(2, 1), at(3, 1), at(3, 2), at(4, 2), at(5, 2)]

type Act = stroke(List<(u8, Ground)>) | undo | redo

test "strokes, undos and redos agree with a plain list of plans" (acts: List<Act>) {
  var draft = Draft(Plan()), plans: List<Plan> = [Plan()], now = 0
  for act in acts {
    match act {
      :stroke(dabs) => {
        var plan = plans[now], has_changed = false
        for (place, ground) in dabs {
          square = at(1 + Int(place) % 3, 1)
          draft.paint(square, square, ground)
          if not plan.village.has(ground, square) { has_changed = true }
          plan.paint(square, ground)
        }

        draft.end_stroke()
        if has_changed {
          now += 1
          plans.truncate(now)
          plans.push(plan)
        }
      }
      :undo => {
        draft.undo()
        now = max(now - 1, 0)
      }
      :redo => {
        draft.redo()
        now = min(now + 1, plans.size - 1)
      }
    }

    expect draft.plan == plans[now]
    expect draft.can_undo() == (now > 0) and draft.can_redo() == (now < plans.size - 1)
  }
}
