import ./building { at, mile, muddle, painted }
import ./levels
import ./survey

test name_from {
  "  Wards  Hazard\u{a0}" => "Wards  Hazard"
  "Ŵ & <b>#1?"            => "Ŵ & <b>#1?"
  ""                      => none
  " \t\u{3000}"           => none
}

test "a name is counted in characters, and not in bytes" {
  letter = each("a", "Ŵ", "🚜")
  expect name_from(" {letter.repeat(30)} ") == letter.repeat(30)
  expect name_from(letter.repeat(31)) is none
}

test "a village reads back the same" (name: Name, seed: u8, noted_par: Par, place: Int) {
  village = OwnVillage { id: "a", name, plan: muddle(seed), noted_par, place }
  expect OwnVillage.read("a", village.write()) == village
}

test "a village with a damaged part isn't read" {
  text = OwnVillage { id: "a", name: "Mile", plan: mile(), noted_par: 13, place: 1 }.write()
  expect text == "\{\"name\":\"Mile\",\"map\":\"{plan_text.write(mile())}\",\"par\":13,\"place\":1}"
  (part, damage) = each(("Mile", ""), ("-end", ""), ("Rbfe", "Rbfs"), ("13", "-13"), ("}", ""))
  expect OwnVillage.read("a", text.replace(part, damage)) is none
}

test "no village of yours has the key of one of the twelve, or of another id or map" (id: Text) {
  key = key_for(id, mile())
  expect levels.all.all(level => level.course().key != key)
  expect key != key_for("{id}2", mile()) and key != key_for(id, painted(mile(), at(1, 1), :tree))
}

test "the same map is found under its old name, even among fifty, and one more is refused" {
  :passed(approval) = survey.check(mile()) else panic("the mile has a par")
  var villages = List.filled_by(49, index => OwnVillage {
    id: "{index}",
    name: "Muddle",
    plan: muddle(index),
    noted_par: 1,
    place: 100 - index,
  })

  :fresh(added) = admit(villages, "new", "Mile", approval) else panic("there's room for it")
  expect added == OwnVillage { id: "new", name: "Mile", plan: mile(), noted_par: 13, place: 101 }
  expect admit(villages + [added], "newer", "Other", approval) == :already(added)
  villages.push(OwnVillage { ..added, plan: muddle(49) })
  expect admit(villages, "newer", "Mile", approval) == :full
}
