// Checks a plan: whether it makes a puzzle that can be played, and what its par is.
import ./clearance
import ./maps { Position, Puzzle }
import ./plan { Plan }
import ./refusals { Refusal }
import ./shoves
import ./solver

// A plan that has passed. Other files can't make one of these, so no par comes from anywhere else.
pub type Approval { pub readonly plan: Plan, pub readonly puzzle: Puzzle, pub readonly par: Int }

pub type Flaw = no_rig | no_hill_road | neither | touching(Refusal) | no_way | gave_up

pub type Finding = passed(Approval) | failed(Flaw)

// This can take many seconds, so a page calls it in a worker.
pub fn check(plan: Plan) -> Finding {
  village = plan.village
  parking =
    plan.parking else return :failed(if village.hill_road is none { :neither } else { :no_rig })
  if village.hill_road is none { return :failed(:no_hill_road) }

  start = Position { rig: parking.rig(), props: plan.props }
  clearance.check_clear(village, start.rig) catch touch { return :failed(:touching(touch)) }
  shoves.check_untouched(start.props, start.rig) catch touch { return :failed(:touching(touch)) }

  match solver.solve(village, start) {
    :route(route) => :passed(Approval { plan, puzzle: Puzzle { village, start }, par: route.size })
    :no_way => :failed(:no_way)
    :gave_up => :failed(:gave_up)
  }
}
