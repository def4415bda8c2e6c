// A village that can be driven: one of the twelve, or one of the player's that has passed the
// check.
import ./levels
import ./maps { Puzzle }
import ./own { Name }
import ./records { Course }
import ./survey { Approval }

pub type Venue = listed(index: Int) | own(id: Text, name: Name, approval: Approval)

pub fn Venue.puzzle(self) -> Puzzle {
  match self {
    :listed(index) => levels.all[index].puzzle()
    :own(_, _, approval) => approval.puzzle
  }
}

pub fn Venue.course(self) -> Course {
  match self {
    :listed(index) => levels.all[index].course()
    :own(id, _, approval) => Course { key: own.key_for(id, approval.plan), par: approval.par }
  }
}
