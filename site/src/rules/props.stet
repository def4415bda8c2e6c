// The things that the blade's ends can move. Each stands on whole squares, which its type makes
// sure of, since a Square can only hold whole numbers.
import ./geometry { Block, Point }
import ./grid { Heading, Square }

pub type Prop =
  | wagon(square: Square)
  // A gate hangs on its post, and lies across the next square.
  | gate(post: Square, heading: Heading)
  // A carrier can only leave a signpost's junction by the lane that it points to.
  | signpost(post: Square, junction: Square, heading: Heading)

pub fn Prop.is_on(self, square: Square) -> Bool {
  match self {
    :wagon(here) => square == here
    :gate(post, heading) => square == post or square == post.next(heading)
    :signpost(post, _, _) => square == post
  }
}

pub fn Prop.block(self) -> Block {
  match self {
    :wagon(square) => Block.square(square.center(), 0.36)
    :signpost(post, _, _) => Block.square(post.center(), 0.3)
    :gate(post, heading) => Block {
      center: post.center() + heading.vector() * 0.64,
      half: if heading.axis == :across {
        Point { x: 0.76, y: 0.08 }
      } else {
        Point { x: 0.08, y: 0.76 }
      },
    }
  }
}

// The way that a signpost sends carriers from this square, if there is one.
pub fn signed_way(props: [Prop], square: Square) -> Heading? {
  claim if result is some(way) {
    any prop in props {
      prop is :signpost(_, junction, heading) and junction == square and heading == way
    }
  } else {
    every prop in props {
      if prop is :signpost(_, junction, _) { junction != square }
    }
  }

  for prop in props {
    if prop is :signpost(_, junction, heading) and junction == square { return heading }
  }

  none
}
