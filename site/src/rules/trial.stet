// A drive through the workshop's draft. It has no key, so there's nowhere to save any of it.
import ./logbook { Logbook }
import ./moves
import ./survey { Approval }

pub data Trial { approval: Approval, logbook: Logbook }

// Carries on with the last trial, unless that was of another map or stands at the hill road.
pub fn Trial.new(approval: Approval, last: Trial?) -> Trial {
  claim if last is some(earlier)
      and earlier.approval.plan == approval.plan
      and not earlier.is_over() {
    identical(result, earlier)
  } else {
    identical(result.approval, approval)
      and identical(result.logbook, Logbook(approval.puzzle.start))
  }

  // Whatever was tried before, it's this map that's driven, and no other map's moves show in it.
  claim result.approval.plan == approval.plan
  claim if result.logbook.journey.move_count() > 0 { last?.approval.plan == approval.plan }

  if last is some(earlier) and earlier.approval.plan == approval.plan and not earlier.is_over() {
    return earlier
  }

  Trial { approval, logbook: Logbook(approval.puzzle.start) }
}

fn Trial.is_over(self) -> Bool {
  moves.has_arrived(@approval.puzzle.village, @logbook.journey.position)
}
