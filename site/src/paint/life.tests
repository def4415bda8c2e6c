import ../rules/building { copy_of }
import ../rules/levels
import ../rules/maps

fn ducks_in(water: Str) -> Text {
  haunts_of(maps.read("{water}\nR++FX..").village).ponds.map(at => "{at.x},{at.y}").join(" ")
}

test ducks_in {
  "~~~....\n~~~...."          => "1,0.5"
  "~~...~~\n~~...~~"          => "0.5,0.5 5.5,0.5"
  "~~~~~~~\n~.....~"          => ""
  "~~~~~~~\n~~....~\n~~~~~~~" => "0.5,0.5"
}

expect haunts_of(copy_of(each(0..levels.all.size)).village).ponds.size == 1
