import test_tabs { css }
import ./player { choose, open_game, score, steer }

with test_tabs

test "one unreadable score costs neither the others nor the current village" {
  tab = open_game()
  scores = `{"Little Budging":13,"Haywain End":16.5,"Backwater":22}`
  tab.store(:local, "long-blade", "\{\"fewest_moves\":{scores},\"last_visited\":\"Backwater\"}")
  tab.reload()
  expect tab.is_visible("Backwater") and score(tab) == ["0", "22", "22"]
  expect tab.name_of(css(".wind-farm")) == "2 of 12 blades delivered"

  steer(tab, "Fe")
  tab.reload()
  expect score(tab)[2] == "22"

  // Choosing a village writes the scores out again.
  choose(tab, "Haywain End")
  tab.reload()
  expect tab.is_visible("Haywain End") and score(tab) == ["0", "16", "–"]
  choose(tab, "Little Budging")
  expect score(tab) == ["0", "13", "13"]
  expect tab.name_of(css(".wind-farm")) == "2 of 12 blades delivered"
}
