import ./building { at, mile, painted }
import ./driving { moves_in }
import ./plan { Plan }

fn approved(plan: Plan) -> Approval {
  :passed(approval) = survey.check(plan) else panic("the plan should pass")
  approval
}

fn mile_after(move_count: Int) -> Trial {
  var trial = Trial(approved(mile()), none)
  for move in moves_in("Fe ".repeat(move_count)) { _ = trial.logbook.drive(mile().village, move) }
  trial
}

fn is_fresh(trial: Trial) -> Bool {
  trial.logbook.journey.move_count() == 0 and not trial.logbook.can_undo()
}

test "a trial of the same map carries on, unless it stands at the hill road" {
  var last = mile_after(13)
  expect is_fresh(Trial(approved(mile()), last))

  _ = last.logbook.undo()
  next = Trial(approved(mile()), last)
  expect next.logbook.journey.move_count() == 12 and next.logbook.can_redo()
}

test "a trial of another map begins afresh, even if the last one's moves would fit it" {
  changed = painted(mile(), at(1, 1), :tree)
  next = Trial(approved(changed), mile_after(3))
  expect is_fresh(next) and next.approval.plan == changed
}
