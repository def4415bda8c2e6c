import test_tabs { css }
import ./player { choose, open_game, score, steer }

with test_tabs

test "one unreadable score costs neither the others nor the current village" {
  tab = open_game()
  scores = `{"Little Budging":13,"Haywain End":16.5,"Backwater":22}`
  tab.store(:local, "long-blade", "\{\"fewest_moves\":{scores},\"last_visited\":\"Backwater\"}")
  tab.reload()
  expect tab.is_visible("Backwater") and score(tab) == ["0", "22", "22"]
  expect tab.name_of(css(".wind-farm")) == "2 of 12 blades delivered"

  steer(tab, "Fe")
  tab.reload()
  expect score(tab)[2] == "22"

  // Choosing a village writes the scores out again.
  choose(tab, "Haywain End")
  tab.reload()
  expect tab.is_visible("Haywain End") and score(tab) == ["0", "16", "–"]
  choose(tab, "Little Budging")
  expect score(tab) == ["0", "13", "13"]
  expect tab.name_of(css(".wind-farm")) == "2 of 12 blades delivered"
}

// JSON that's no use as a score, as a table of scores or as a village's name.
const junk: List<Text> = [
  "16.5", "1e999", "99999999999999999999", `"16"`, `"\ud800"`, "true", "null", "[16]",
  `{"a":1,"a":2}`, "{"[".repeat(300)}{"]".repeat(300)}",
]

type Part = first_score | second_score | third_score | all_scores | village

fn saved_text(damaged: Part, damage: Str) -> Text {
  first = if damaged == :first_score { damage } else { "13" }
  second = if damaged == :second_score { damage } else { "21" }
  third = if damaged == :third_score { damage } else { "28" }
  listed = "\{\"Little Budging\":{first},\"Haywain End\":{second},\"Backwater\":{third}}"
  scores = if damaged == :all_scores { damage } else { listed[..] }
  village = if damaged == :village { damage } else { `"Backwater"` }
  "\{\"fewest_moves\":{scores},\"last_visited\":{village}}"
}

// The village that opens, its best, and how many blades are on the turbines.
table left_by(damaged: Part) -> (Str, Str, Int) {
  :first_score or :second_score => ("Backwater", "28", 2)
  :third_score                  => ("Backwater", "–", 2)
  :all_scores                   => ("Backwater", "–", 0)
  :village                      => ("Little Budging", "13", 3)
}

test "whichever part of the saved text is damaged, and however, only that part is lost" {
  set_time_limit(120s)
  tab = open_game()
  var costly = List<Text>()
  for part in Part.all {
    (village, best, blades) = left_by(part)
    for index, damage in junk {
      tab.store(:local, "long-blade", saved_text(part, damage))
      tab.reload()
      is_right = tab.is_visible(village)
        and score(tab)[2] == best
        and tab.name_of(css(".wind-farm")) == "{blades} of 12 blades delivered"
      if not is_right { costly.push("{part.name} {index}") }
    }
  }

  expect costly == []
}

test "a score that's saved twice costs no other" {
  tab = open_game()
  scores = `{"Haywain End":21,"Little Budging":13,"Haywain End":21}`
  tab.store(:local, "long-blade", "\{\"fewest_moves\":{scores}}")
  tab.reload()
  expect score(tab) == ["0", "13", "13"]
}
