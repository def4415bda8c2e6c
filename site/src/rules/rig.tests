fn eastbound() -> Rig {
  Rig.parked(Square { column: 5, row: 0 }, Square { column: 2, row: 0 }) else panic("not a span")
}

fn southbound_at(x: F64, y: F64) -> Carrier { Carrier { at: Point { x, y }, axis: :down } }

test "the tip overhangs by two squares, and the root by one" {
  expect eastbound().tip() == Point { x: 7.0 }
  expect eastbound().root() == Point { x: 1.0 }
}

test "carriers can only be parked a span apart" {
  expect Rig.parked(Square { column: 4, row: 0 }, Square { column: 2, row: 0 }) is none
}

test "when the front turns a corner, the rear is drawn along its own lane" {
  rig = eastbound().led_by(:front, southbound_at(5.0, 1.8), :east) else panic("out of reach")
  expect rig.rear.at.x.is_near(2.6, 1e-12) and rig.rear.at.y == 0.0
  expect rig.rear.marker() is none
}

test "a carrier can't follow from a lane that's more than a span away" {
  expect eastbound().led_by(:front, southbound_at(5.0, 3.0), :east)?.rear.at == Point { x: 5.0 }
  expect eastbound().led_by(:front, southbound_at(5.0, 3.1), :east) is none
}
