// The villages that the player has saved.
import json { Json }
import unicode
import ./plan { Plan }
import ./plan_text
import ./survey { Approval }

pub const most_villages = 50
pub const longest_name = 30

pub type Name = Text where 1 <= it.char_count() <= longest_name

pub fn name_from(typed: Str) -> Name? { Name.of(unicode.trim(typed)) }

type Par = Int where it >= 1

// `id` is new at each save, and `place` is greater than that of any village that was there then.
// Saved text can say anything, so `noted_par` is only good for the stars in the list of villages.
pub data OwnVillage { id: Text, name: Name, plan: Plan, noted_par: Par, place: Int }

// The key has the id, so a map that's deleted and saved again starts afresh. It has the map too, so
// one that's been changed in storage doesn't inherit a best or a journey.
pub fn key_for(id: Str, plan: Plan) -> Text { "yours/{plan_text.write(plan)}/{id}" }

pub fn OwnVillage.key(self) -> Text { key_for(@id, @plan) }

data Saved { name: Name, map: Text, par: Par, place: Int }
Saved is Json { is_saved = true }

pub fn OwnVillage.write(self) -> Text {
  json.encode(Saved { name: @name, map: plan_text.write(@plan), par: @noted_par, place: @place })
}

pub fn OwnVillage.read(id: Str, text: Str) -> OwnVillage? {
  Saved { name, map, par, place } = take try json.try_decode<Saved>(text)
  OwnVillage { id, name, plan: try plan_text.read(map), noted_par: par, place }
}

pub type Admission = already(OwnVillage) | fresh(OwnVillage) | full

// What saving a village among these comes to. `id` is for it to use if it's new.
pub fn admit(villages: [OwnVillage], id: Str, name: Name, approval: Approval) -> Admission {
  spec is_there = any village in villages { village.plan == approval.plan }
  claim match result {
    :already(village) => is_there and village.plan == approval.plan
    :fresh(village) => not is_there and villages.size < 50 and village.plan == approval.plan
    :full => not is_there and villages.size >= 50
  }

  if villages.first_where(village => village.plan == approval.plan) is some(same) {
    return :already(same)
  }

  if villages.size >= most_villages { return :full }
  last = villages.map(village => village.place).max() else 0

  // Only text that's been made by hand can have used up the numbers.
  place = last.checked_add(1) else last
  :fresh(OwnVillage { id, name, plan: approval.plan, noted_par: approval.par, place })
}
