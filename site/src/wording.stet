// The sentences that tell the player what has happened.
import ./collection { NotSaved }
import ./rules/geometry { Point }
import ./rules/grid { Square }
import ./rules/invitation { BadLink }
import ./rules/maps { Position }
import ./rules/moves { Swing }
import ./rules/own
import ./rules/plan { Misfit, Piece, Plan }
import ./rules/props { Prop }
import ./rules/refusals { Obstacle, Reason }
import ./rules/rig { End, Part }
import ./rules/solver { Verdict }
import ./rules/steering { Move }
import ./rules/survey { Finding, Flaw }

pub table title_of(end: End) -> Str {
  :front => "Front"
  :rear  => "Rear"
}

pub const not_kept = "This browser couldn't save the journey."

pub const deleted = "This village has been deleted, so nothing is kept."

pub fn name_of(move: Move) -> Text { "{title_of(move.end)} {move.heading.name}" }

pub fn report_on(swing: Swing) -> Text {
  if swing.refusal is some(refusal) { return excuse_for(refusal.reason) }
  var news = List<Text>()
  for index, prop in swing.last().props {
    if prop != swing.frames[0].props[index] { news.push(news_of(prop)) }
  }

  news.join(" ")
}

fn news_of(prop: Prop) -> Text {
  match prop {
    :wagon(_) => "A hay wagon trundles off."
    :gate(_, heading) => "A gate swings {heading.name}."
    :signpost(_, _, heading) => "A signpost now points {heading.name}."
  }
}

fn excuse_for(reason: Reason) -> Text {
  match reason {
    :no_lane(end) => "The {end.name} carrier has no lane that way."
    :against_sign(end) => "The signpost won't let the {end.name} carrier go that way."
    :cannot_follow(end) => "The {end.name} carrier has no lane to roll along."
    :fork(end) => "The {end.name} carrier is at a fork. Steer it yourself."
    :hits(part, obstacle) => "The {part.name.replace("_", " ")} would hit a {obstacle.name}."
    :jammed(:gate) => "That gate can't swing that way."
    :jammed(obstacle) => "That {obstacle.name} has no free square to land on."
  }
}

const gave_up = "gave up after {solver.most_positions.with_commas()} positions"

pub fn advice_on(verdict: Verdict) -> Text {
  if verdict is :gave_up {
    return "The hint {gave_up}. There may still be a way through."
  }

  :route(route) = verdict else return "There's no way through from here. Undo, or restart."
  move = route.first() else return ""
  "Drive the {move.end.name} carrier {move.heading.name}. The hill road is {route.size.with_noun("move", "moves")} away."
}

// The picture in words, for someone who can't see it. Columns and rows count from 1.
pub fn describe(position: Position) -> Text {
  (front, rear) = (position.rig.front.at, position.rig.rear.at)
  "The front carrier is at {place(front)}, and the rear one is at {place(rear)}."
}

fn place(at: Point) -> Text {
  "column {(at.x + 1.0).round_to(1)}, row {(at.y + 1.0).round_to(1)}"
}

pub fn describe_square(plan: Plan, square: Square) -> Text {
  ground = plan.village.ground_at(square) else return "Off the board"
  things = [ground.name.replace("wall", "walled garden")]
    + plan.pieces_at(square).map(piece => describe_piece(piece, square))
  "Column {square.column + 1}, row {square.row + 1}: {things.join(", ")}"
}

fn describe_piece(piece: Piece, square: Square) -> Text {
  match piece {
    :prop(:wagon(_)) => "wagon"
    :prop(:gate(post, way)) => if square == post {
      "post of a gate lying {way.name}"
    } else {
      "gate"
    }
    :prop(:signpost(post, _, way)) => if square == post {
      "signpost pointing {way.name}"
    } else {
      "signed {way.name}"
    }
    :rig(parking) => "rig facing {parking.heading.name}"
    :hill_road(_) => "hill road"
  }
}

// There's no finding if the browser couldn't load the worker that does the check.
pub fn report_on_check(finding: Finding?) -> Text {
  match finding {
    some(:passed(approval)) => "Par is {approval.par}."
    some(:failed(:neither)) => "The rig and the hill road are missing."
    some(:failed(:no_rig)) => "The rig is missing."
    some(:failed(:no_hill_road)) => "The hill road is missing."
    some(:failed(:touching(touch))) => {
      :hits(part, obstacle) = touch.reason else panic("a rig that's at rest can only touch things")
      "At its start, the {part.name.replace("_", " ")} touches a {obstacle.name}."
    }
    some(:failed(:no_way)) => "There's no way through to the hill road."
    some(:failed(:gave_up)) => "The search {gave_up}, so the par isn't known."
    none => "The check couldn't start. Are you offline?"
  }
}

pub const bad_name = "Give it a name of 1 to {own.longest_name} characters."

pub fn excuse_for_not_saving(reason: NotSaved) -> Text {
  match reason {
    :too_many => "You already have {own.most_villages} villages. Delete one to make room."
    :no_room => "This browser couldn't save the village. Its storage is full or turned off."
  }
}

pub table excuse_for_link(fault: BadLink) -> Str {
  :cut_short  => "That link is no good. It's been cut short."
  :unreadable => "That link is no good. It can't be read."
}

pub table excuse_for_misfit(misfit: Misfit) -> Str {
  :wagon_ground        => "A wagon has to stand on grass or a lane."
  :post_ground         => "A post has to stand on grass."
  :gate_ground         => "A gate has to lie across grass or a lane."
  :gate_apart          => "A gate lies across a square that's beside its post."
  :junction_ground     => "A signpost has to govern a lane."
  :junction_apart      => "A signpost governs a square that touches it at a side or a corner."
  :rig_ground          => "The rig needs four lane squares in a line."
  :hill_road_ground    => "The hill road has to be on a lane at the board's edge."
  :square_taken        => "A wagon, a gate or a signpost is there already."
  :junction_taken      => "Another signpost governs that square."
  :hill_road_under_rig => "The hill road can't be under the rig."
  :no_room_to_turn     => "That gate has no room to turn."
  :nothing_to_turn     => "There's no gate, signpost or rig there to turn."
  :nothing_to_remove   => "There's no piece there. To clear the ground, paint it with grass."
}
