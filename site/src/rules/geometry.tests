const unit_block = Block.square(Point {}, 0.5)

fn bar(from_x: F64, from_y: F64, to_x: F64, to_y: F64) -> Bar {
  Bar { from: Point { x: from_x, y: from_y }, to: Point { x: to_x, y: to_y }, radius: 0.25 }
}

test "the end of a bar touches the face of a block" {
  expect bar(-3.0, 0.25, -0.875, 0.25).contact(unit_block) is none
  expect bar(-3.0, 0.25, -0.75, 0.25).contact(unit_block)
    == Contact { at: Point { x: -0.5, y: 0.25 }, push: Point { x: 0.25 } }
}

test "the side of a bar touches the corner of a block" {
  expect bar(1.5, 0.0, 0.0, 1.5).contact(unit_block) is none
  expect bar(1.25, 0.0, 0.0, 1.25).contact(unit_block)?.at == Point { x: 0.5, y: 0.5 }
}

test "a bar that goes right through a block touches it, though its ends are far off" {
  expect bar(-4.0, 0.0, 4.0, 0.0).contact(unit_block)?.at == Point { x: -0.5 }
}

type Tenths = Int where -25 <= it <= 25

test "a contact agrees with measuring from 1,000 points along the bar" (
  from: (Tenths, Tenths),
  to: (Tenths, Tenths),
) {
  tried = bar(F64(from.0) / 10.0, F64(from.1) / 10.0, F64(to.0) / 10.0, F64(to.1) / 10.0)
  var gap = F64.infinity()
  for step in 0..=1000 {
    point = tried.from + (tried.to - tried.from) * (F64(step) / 1000.0)
    gap = min(gap, max(point.x.abs() - 0.5, 0.0).hypot(max(point.y.abs() - 0.5, 0.0)))
  }

  if tried.contact(unit_block) is some(contact) {
    expect gap < 0.255
    expect max(contact.at.x.abs(), contact.at.y.abs()) < 0.500001
    expect contact.push.length().is_near(gap, 0.005)
  } else {
    expect gap > 0.249999
  }
}
