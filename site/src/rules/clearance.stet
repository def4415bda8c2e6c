// Whether the rig is clear of the things that never move.
import ./geometry { Bar, Block }
import ./grid { Square }
import ./refusals { Obstacle, Refusal }
import ./rig { Part, Rig }
import ./village { Ground, Village }

// No part of the rig touches a house or a tree, and only its ends touch a wall.
pub spec fn is_clear(village: Village, rig: Rig) -> Bool {
  every part: Part { misses_all(village, part, rig.shape_of(part)) }
}

spec fn misses_all(village: Village, part: Part, bar: Bar) -> Bool {
  every square: Square { misses(village, part, bar, square) }
}

spec fn misses(village: Village, part: Part, bar: Bar, square: Square) -> Bool {
  (if village.has(:house, square) { bar.contact(Block.square(square.center(), 0.5)) is none })
    and (if village.has(:tree, square) { bar.contact(Block.square(square.center(), 0.4)) is none })
    and if village.has(:wall, square) and part is not :tip | :root {
      bar.contact(Block.square(square.center(), 0.44)) is none
    }
}

// The part that's named meets a thing of the kind that's named, at the point that's shown, and that
// thing should stop it.
pub spec fn is_a_real_hit(village: Village, rig: Rig, refusal: Refusal) -> Bool {
  refusal.reason is :hits(part, _) and is_hit_by(village, part, rig.shape_of(part), refusal)
}

spec fn is_hit_by(village: Village, part: Part, bar: Bar, refusal: Refusal) -> Bool {
  refusal.reason is :hits(named, obstacle) and named == part and any square: Square {
    village.ground_at(square) is some(ground)
      and (ground, obstacle) is (:house, :house) | (:tree, :tree) | (:wall, :wall)
      and not misses(village, part, bar, square)
      and bar.meets(ground.block_at(square), refusal.at)
  }
}

// Fails if the rig touches anything that's fixed, apart from low things under its ends.
pub fn check_clear(village: Village, rig: Rig) {
  claim if succeeds { is_clear(village, rig) }
  claim if fails refusal { is_a_real_hit(village, rig, refusal) }

  for index, part in Part.all {
    invariant every done in Part.all[..index] { misses_all(village, done, rig.shape_of(done)) }

    check_part(village, part, rig.shape_of(part))
  }
}

fn check_part(village: Village, part: Part, bar: Bar) {
  claim if succeeds { misses_all(village, part, bar) }
  claim if fails refusal { is_hit_by(village, part, bar, refusal) }

  for row in 0..village.height() {
    invariant every square: Square { square.row >= row or misses(village, part, bar, square) }

    if not bar.is_wide_of_row(F64(row)) { check_row(village, part, bar, row) }
  }
}

fn check_row(village: Village, part: Part, bar: Bar, row: Int) {
  require 0 <= row < village.rows.size
  claim if fails refusal { is_hit_by(village, part, bar, refusal) }
  claim if succeeds {
    every square: Square { square.row != row or misses(village, part, bar, square) }
  }

  for column, ground in village.rows[row] {
    obstacle = obstacle_on(ground) else continue
    if part.is_overhang and ground.height == :low { continue }
    if bar.contact(ground.block_at(Square { column, row })) is some(contact) {
      fail Refusal { reason: :hits(part, obstacle), at: contact.at }
    }
  }
}

table obstacle_on(ground: Ground) -> Obstacle? {
  :house => :house
  :tree  => :tree
  :wall  => :wall
  else   => none
}
