// Checks a plan: whether it makes a puzzle that can be played, and what its par is.
import ./clearance
import ./maps { Position, Puzzle }
import ./plan { Plan }
import ./refusals { Refusal }
import ./shoves
import ./solver
import ./steering { Move }

// A plan that has passed. Other files can't make one of these, so no par comes from anywhere else.
pub type Approval { pub readonly plan: Plan, pub readonly puzzle: Puzzle, pub readonly par: Int }
  // It starts clear, it can be finished, and its par is the fewest moves.
  claim clearance.is_clear(@puzzle.village, @puzzle.start.rig)
  claim shoves.are_untouched(@puzzle.start.props, @puzzle.start.rig)
  claim solver.is_par(@puzzle, @par)
  // The puzzle is the plan's.
  claim identical(@puzzle.village, @plan.village) and identical(@puzzle.start.props, @plan.props)
  claim @plan.parking is some(parking) and identical(@puzzle.start.rig, parking.rig())

pub type Flaw = no_rig | no_hill_road | neither | touching(Refusal) | no_way | gave_up

pub type Finding = passed(Approval) | failed(Flaw)

// This can take many seconds, so a page calls it in a worker.
pub fn check(plan: Plan) -> Finding {
  claim if result is :passed(approval) { identical(approval.plan, plan) }

  // It only says that there's no way through if there really is none.
  claim if result is :failed(:no_way) {
    plan.parking is some(parking) and every route: List<Move> {
      not solver.delivers(
        Puzzle { village: plan.village, start: Position { rig: parking.rig(), props: plan.props } },
        route,
      )
    }
  }

  village = plan.village
  parking =
    plan.parking else return :failed(if village.hill_road is none { :neither } else { :no_rig })
  if village.hill_road is none { return :failed(:no_hill_road) }

  start = Position { rig: parking.rig(), props: plan.props }
  clearance.check_clear(village, start.rig) catch touch { return :failed(:touching(touch)) }
  shoves.check_untouched(start.props, start.rig) catch touch { return :failed(:touching(touch)) }

  puzzle = Puzzle { village, start }
  match solver.solve(puzzle) {
    :route(route) => :passed(Approval { plan, puzzle, par: route.size })
    :no_way => :failed(:no_way)
    :gave_up => :failed(:gave_up)
  }
}
