// A village that can be driven.
import ./levels
import ./maps { Puzzle }
import ./records { Course }

pub type Venue = listed(index: Int)

pub fn Venue.puzzle(self) -> Puzzle {
  match self {
    :listed(index) => levels.all[index].puzzle()
  }
}

pub fn Venue.course(self) -> Course {
  match self {
    :listed(index) => levels.all[index].course()
  }
}
