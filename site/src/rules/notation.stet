// A route as text, such as "Fe Rn". This is what's saved, so the words can't change.
import ./grid { Heading }
import ./rig { End }
import ./steering { Move }

table word_for(end: End, heading: Heading) -> Str {
  :front | :north => "Fn"
  :front | :east  => "Fe"
  :front | :south => "Fs"
  :front | :west  => "Fw"
  :rear  | :north => "Rn"
  :rear  | :east  => "Re"
  :rear  | :south => "Rs"
  :rear  | :west  => "Rw"
}

fn move_for(word: Str) -> Move? {
  for end in End.all {
    for heading in Heading.all {
      if word == word_for(end, heading) { return Move { end, heading } }
    }
  }

  none
}

pub fn write(route: [Move]) -> Text {
  route.map(move => word_for(move.end, move.heading)).join(" ")
}

// This is none if any word isn't a move.
pub fn read(text: Str) -> List<Move>? {
  var route = List<Move>()
  for word in text.words() { route.push(try move_for(word)) }
  route
}
