// The player's own villages, kept in the browser. Each has a key to itself, so neither damage to
// one nor a save from another tab can cost any other.
import page
import storage
import ./rules/own { Name, OwnVillage }
import ./rules/survey { Approval }
import ./rules/venue { Venue }

const prefix = "long-blade-village/"

// Oldest first.
pub var all = read_all()

live other_tabs = storage.watch(prefix, on.outside_change: @all = read_all())

fn read_all() -> List<OwnVillage> {
  Storage.keys(:local).filter_map(read_one).sorted_by(village => village.place)
}

fn read_one(key: Str) -> OwnVillage? {
  OwnVillage.read(try key.strip_prefix(prefix), try Storage.get(:local, key))
}

pub type NotSaved = too_many | no_room

// Returns the village that has this map, which is an older one if there was one.
pub fn save(name: Name, approval: Approval) -> OwnVillage {
  claim before Storage.set(_, key, _) { key.starts_with(prefix) }

  // This tab may not have heard of another's save.
  @all = read_all()
  village = match own.admit(@all, page.uuid(), name, approval) {
    :already(older) => return older
    :fresh(added) => added
    :full => fail NotSaved.too_many
  }

  if not Storage.set(:local, "{prefix}{village.id}", village.write()) { fail NotSaved.no_room }
  @all.push(village)
  village
}

pub fn delete(village: OwnVillage) {
  claim before Storage.set(_, key, _) { key.starts_with(prefix) }

  _ = Storage.set(:local, "{prefix}{village.id}", none)
  @all = read_all()
}

// Another tab may have deleted the village that's open in this one.
pub fn is_deleted(venue: Venue) -> Bool {
  venue is :own(id, _, _) and Storage.get(:local, "{prefix}{id}") is none
}
