import test_tabs { css, role, wait }
import ./player { first_route, open_game, report, score, steer }

with test_tabs

test "a delivery at par earns three stars, and leads on to a fresh village" {
  tab = open_game()
  steer(tab, first_route)
  expect report(tab) == "The blade is on the hill road."
  tab.press("up")
  expect score(tab) == ["13", "13", "13"]

  wait(1s)
  expect tab.texts(css(".verdict")) == ["13 moves. It can't be done in fewer."]
  expect tab.name_of(css(".arrival .stars")) == "3 of 3 stars"
  tab.click("Next village")
  expect tab.is_visible("Haywain End") and score(tab) == ["0", "16", "–"]
  expect tab.is_disabled("Undo") and tab.count(role(:dialog)) == 0

  tab.reload()
  expect tab.is_visible("Haywain End")
}

test "a slower delivery earns fewer stars, and the best score outlasts it and a reload" {
  tab = open_game()
  steer(tab, first_route)
  wait(1s)
  tab.click("Drive it again")
  steer(tab, "Fw Fe {first_route}")
  wait(1s)
  expect tab.texts(css(".verdict")) == ["15 moves. It can be done in 13."]
  expect tab.name_of(css(".arrival .stars")) == "2 of 3 stars"

  tab.reload()
  expect score(tab) == ["0", "13", "13"]
}

test "undoing the last move before the card opens calls it off" {
  tab = open_game()
  steer(tab, first_route)
  tab.press("z")
  wait(2s)
  expect tab.count(role(:dialog)) == 0
  tab.press("y")
  wait(1s)
  expect tab.count(role(:dialog)) == 1
}

test "saved text that makes no sense is passed over" {
  tab = open_game()
  tab.store(:local, "long-blade", each("[[", `{"last_visited":"Atlantis"}`))
  tab.reload()
  expect tab.is_visible("Little Budging") and score(tab) == ["0", "13", "–"]
}
