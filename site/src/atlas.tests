import test_tabs { css, role, wait }
import ./player { choose, open_game, score, steer, store_bests }

with test_tabs

test "any village can be chosen, and choosing the current one keeps its moves" {
  tab = open_game()
  steer(tab, "Fe Fe")
  choose(tab, "Little Budging")
  expect score(tab)[0] == "2" and tab.count(role(:dialog)) == 0

  choose(tab, "The Last Straw")
  expect tab.is_visible("Village 12 of 12") and score(tab) == ["0", "32", "–"]
}

test "the keys don't drive while the villages are on show" {
  tab = open_game()
  tab.click("Villages")
  tab.press("right")
  tab.press("escape")
  expect score(tab)[0] == "0"
  tab.press("right")
  expect score(tab)[0] == "1"
}

test "the stars and the turbines show what has been delivered" {
  tab = open_game()
  store_bests(tab, [
    ("Little Budging", 13), ("Haywain End", 21), ("Backwater", 28), ("Fingerpost Cross", 19),
  ])
  tab.reload()
  expect tab.name_of(css(".wind-farm")) == "4 of 12 blades delivered"
  expect tab.count(css(".rotor.turning")) == 1 and tab.count(css(".blade.missing")) == 8

  tab.click("Villages")
  wait(100ms)
  stars = List.filled_by(5, index => tab.count(css(".atlas li:nth-child({index + 1}) .earned")))
  expect stars == [3, 2, 1, 0, 3]
}
