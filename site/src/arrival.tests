import test_tabs { css, role, wait }
import ./builder { check, open_saved, open_workshop, stroke, try_it }
import ./commands
import ./player {
  choose, first_route, open_game, report, rig_place, score, steer, store_bests, store_twelve_bests,
}
import ./rules/building { mile }
import ./rules/driving { moves_in }
import ./rules/routes

with test_tabs

test "a delivery at par earns three stars, and leads on to a fresh village" {
  tab = open_game()
  steer(tab, first_route)
  expect report(tab) == "The blade is on the hill road."
  tab.press("up")
  expect score(tab) == ["13", "13", "13"]

  wait(1s)
  expect tab.texts(css(".verdict")) == ["13 moves. It can't be done in fewer."]
  expect tab.name_of(css(".arrival .stars")) == "3 of 3 stars"
  tab.click("Next village")
  expect tab.is_visible("Haywain End") and score(tab) == ["0", "16", "–"]
  expect tab.is_disabled("Undo") and tab.count(role(:dialog)) == 0

  tab.reload()
  expect tab.is_visible("Haywain End")
}

test "a slower delivery earns fewer stars, and the best score outlasts it and a reload" {
  tab = open_game()
  steer(tab, first_route)
  wait(1s)
  tab.click("Drive it again")
  steer(tab, "Fw Fe {first_route}")
  wait(1s)
  expect tab.texts(css(".verdict")) == ["15 moves. It can be done in 13."]
  expect tab.name_of(css(".arrival .stars")) == "2 of 3 stars"

  tab.reload()
  expect score(tab) == ["0", "13", "13"]
}

test "two tabs that play at once keep each other's scores" {
  (first, second) = (open_game(), open_game())
  choose(second, "Haywain End")
  steer(first, "Fw Fe")
  steer(second, routes.shortest[1])
  steer(first, first_route)

  first.reload()
  expect first.is_visible("Haywain End") and score(first) == ["0", "16", "16"]
  choose(first, "Little Budging")
  expect score(first) == ["0", "13", "15"]
}

test "undoing the last move before the card opens calls it off" {
  tab = open_game()
  steer(tab, first_route)
  tab.press("z")
  wait(2s)
  expect tab.count(role(:dialog)) == 0
  tab.press("y")
  wait(1s)
  expect tab.count(role(:dialog)) == 1
}

test "saved text that makes no sense is passed over" {
  tab = open_game()
  tab.store(:local, "long-blade", each("[[", `{"last_visited":"Atlantis"}`))
  tab.reload()
  expect tab.is_visible("Little Budging") and score(tab) == ["0", "13", "–"]
}

test "a saved best that can't have been driven isn't shown, and a delivery replaces it" {
  tab = open_game()
  store_bests(tab, [("Little Budging", each(-4, 12)), ("Haywain End", 16)])
  tab.reload()
  expect score(tab) == ["0", "13", "–"]
  expect tab.name_of(css(".wind-farm")) == "1 of 12 blades delivered"

  steer(tab, "Fw Fe {first_route}")
  tab.reload()
  expect score(tab) == ["0", "13", "15"]
  expect tab.name_of(css(".wind-farm")) == "2 of 12 blades delivered"
}

test "all twelve villages can be driven at par from the keyboard, and then every turbine turns" {
  set_time_limit(6m)
  tab = open_game()
  tab.set_frame_rate(2)
  for route in routes.shortest {
    for move in moves_in(route) { tab.press(commands.keys_for(move.end, move.heading)) }
    wait(1s)
    expect tab.name_of(css(".arrival .stars")) == "3 of 3 stars"
    expect tab.is_visible("Every blade is delivered!") == (route == routes.shortest[11])
    tab.press("enter")
  }

  expect tab.count(role(:dialog)) == 0 and tab.count(css(".rotor.turning")) == 4
}

test "the next village is the first that still needs a blade" {
  tab = open_game()
  store_bests(tab, [("Haywain End", 30)])
  tab.reload()
  steer(tab, first_route)
  wait(1s)
  tab.click("Next village")
  expect tab.is_visible("Backwater")
}

test "the card waits until Villages is closed, and doesn't come if another village is chosen" {
  tab = open_game()
  steer(tab, first_route)
  tab.click("Villages")
  wait(3s)
  expect tab.count(css("dialog")) == 1 and tab.count(css("dialog.atlas")) == 1
  expect tab.name_of(css(".atlas li:nth-child(1) .stars")) == "3 of 3 stars"

  if each(true, false) {
    tab.click("Close")
    expect tab.texts(css(".verdict")) == ["13 moves. It can't be done in fewer."]
  } else {
    tab.click(css(".atlas b", text: "Backwater"))
    wait(3s)
    expect tab.is_visible("Backwater") and tab.count(css("dialog")) == 0
  }
}

type Exit = button | escape | same_village

test "whichever dialog is open, for however long, the card comes after it, and only once" {
  set_time_limit(180s)
  (opener, exit) = each(
    ("Villages", Exit.button),
    ("Villages", :escape),
    ("Villages", :same_village),
    ("How to play", :button),
    ("How to play", :escape),
  )
  tab = open_game()
  steer(tab, first_route)
  for time_open in [100ms, 2s] {
    always(
      () => tab.count(css("dialog")) <= 1,
      () => {
        tab.click(opener)
        wait(time_open)
        expect tab.name_of(css("dialog")) == opener
        match exit {
          :button => tab.click("Close")
          :escape => tab.press("escape")
          :same_village => tab.click(css(".atlas b", text: "Little Budging"))
        }

        wait(1s)
      },
    )

    expect tab.name_of(css("dialog")) == "Delivered" and tab.is_focused("Next village")
    tab.press("escape")
    tab.click(opener)
    tab.click("Close")
    wait(1s)
    expect tab.count(css("dialog")) == 0

    // Arrive again.
    for key in ["z", "y"] { tab.press(key) }
  }
}

test "with all twelve delivered, the card of one of your own takes no credit, and leads nowhere" {
  tab = open_saved(mile(), "Mile")
  store_twelve_bests(tab)
  steer(tab, "Fe ".repeat(13))
  wait(1s)
  expect tab.texts(css(".arrival h2")) == ["Up the hill it goes!"]
  expect tab.name_of(css(".arrival .wind-farm")) == "12 of 12 blades delivered"
  expect tab.texts(css(".arrival button")) == ["Drive it again", "Done"]
}

test "no card comes for a front carrier that rolls across the hill road, until it backs onto it" {
  set_time_limit(120s)
  tab = open_workshop()
  stroke(tab, "Lane", [(5, 1), (5, 12), (18, 12)])
  stroke(tab, "Rig", [(5, 9), (5, 12)])
  stroke(tab, "Hill road", [(6, 12)])
  expect check(tab) == "Par is 1."
  try_it(tab)
  steer(tab, "Rs")
  wait(2s)
  expect rig_place(tab).starts_with("The front carrier is at column 7.2, row 12,")
  expect tab.count(css("dialog")) == 0

  steer(tab, "Fw Fw")
  wait(1s)
  expect tab.texts(css(".verdict")) == ["3 moves. It can be done in 1."]
}

test "the README's keys deliver Little Budging, and the card says what it shows" {
  tab = open_game()
  for key in "right right right down down down down s right right d down down".words() {
    tab.press(key)
  }

  wait(1s)
  expect tab.texts(css(".arrival h2")) == ["Up the hill it goes!"]
  expect tab.texts(css(".verdict")) == ["13 moves. It can't be done in fewer."]
  expect tab.name_of(css(".arrival .stars")) == "3 of 3 stars" and tab.is_focused("Next village")
}
