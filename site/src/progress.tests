import random
import test_tabs { BrowserTab, css, wait }
import ./player {
  choose, color_on, first_route, open_game, report, rig_place, score, steer, store_bests,
}
import ./rules/driving
import ./rules/levels
import ./wording

with test_tabs

// The tests of the saved text's form spell it out, and the others use store_bests.
test "scores are read in the form in which they've been saved, with a current village or without" {
  (text, village, best) = each(
    (`{"fewest_moves":{"Backwater":25},"last_visited":"Backwater"}`, "Backwater", "25"),
    (`{"fewest_moves":{"Little Budging":14}}`, "Little Budging", "14"),
  )
  tab = open_game()
  tab.store(:local, "long-blade", text)
  tab.reload()
  expect tab.is_visible(village) and score(tab)[2] == best
}

fn text_with(scores: Str, village: Str = `"Backwater"`) -> Text {
  `{"fewest_moves":` + scores + `,"last_visited":` + village + "}"
}

test "one unreadable score costs neither the others nor the current village" {
  tab = open_game()
  scores = `{"Little Budging":13,"Haywain End":16.5,"Backwater":22}`
  tab.store(:local, "long-blade", text_with(scores))
  tab.reload()
  expect tab.is_visible("Backwater") and score(tab) == ["0", "22", "22"]
  expect tab.name_of(css(".wind-farm")) == "2 of 12 blades delivered"

  steer(tab, "Fe")
  tab.reload()
  expect score(tab)[2] == "22"

  // Choosing a village writes the scores out again.
  choose(tab, "Haywain End")
  tab.reload()
  expect tab.is_visible("Haywain End") and score(tab) == ["0", "16", "–"]
  choose(tab, "Little Budging")
  expect score(tab) == ["0", "13", "13"]
  expect tab.name_of(css(".wind-farm")) == "2 of 12 blades delivered"
}

// JSON that's no use as a score, as a table of scores or as a village's name.
const junk: List<Text> = [
  "16.5", "1e999", "99999999999999999999", `"16"`, `"\ud800"`, "true", "null", "[16]",
  `{"a":1,"a":2}`, "{"[".repeat(300)}{"]".repeat(300)}",
]

type Part = first_score | second_score | third_score | all_scores | village

fn saved_text(damaged: Part, damage: Str) -> Text {
  listed = `{"Little Budging":13,"Haywain End":21,"Backwater":28}`
  match damaged {
    :first_score => text_with(listed.replace("13", damage))
    :second_score => text_with(listed.replace("21", damage))
    :third_score => text_with(listed.replace("28", damage))
    :all_scores => text_with(damage)
    :village => text_with(listed, village: damage)
  }
}

// The village that opens, its best, and how many blades are on the turbines.
table left_by(damaged: Part) -> (Str, Str, Int) {
  :first_score or :second_score => ("Backwater", "28", 2)
  :third_score                  => ("Backwater", "–", 2)
  :all_scores                   => ("Backwater", "–", 0)
  :village                      => ("Little Budging", "13", 3)
}

test "whichever part of the saved text is damaged, and however, only that part is lost" {
  set_time_limit(120s)
  tab = open_game()
  var costly = List<Text>()
  for part in Part.all {
    (village, best, blades) = left_by(part)
    for index, damage in junk {
      tab.store(:local, "long-blade", saved_text(part, damage))
      tab.reload()
      is_right = tab.is_visible(village)
        and score(tab)[2] == best
        and tab.name_of(css(".wind-farm")) == "{blades} of 12 blades delivered"
      if not is_right { costly.push("{part.name} {index}") }
    }
  }

  expect costly == []
}

test "a score that's saved twice costs no other" {
  tab = open_game()
  text = `{"fewest_moves":{"Haywain End":21,"Little Budging":13,"Haywain End":21}}`
  tab.store(:local, "long-blade", text)
  tab.reload()
  expect score(tab) == ["0", "13", "13"]
}

test "a journey outlasts a reload, wagons and all, and can be undone or finished" {
  set_time_limit(120s)
  tab = open_game()
  choose(tab, "Haywain End")
  (start, wagons_at_start) = (rig_place(tab), wagons_in(tab))
  steer(tab, "Fe Fe Fn Fn Fn")
  wagons_as_left = wagons_in(tab)
  expect wagons_as_left != wagons_at_start

  // The first frame shows it, so nothing was replayed.
  tab.reload()
  wait(200ms)
  expect score(tab) == ["5", "16", "–"] and tab.is_disabled("Redo")
  expect rig_place(tab)
    == "The front carrier is at column 7, row 6, and the rear one is at column 7, row 9."
  expect color_on(tab, ".action", 7.0, 6.0) == "#e8641b"
  expect wagons_painted(tab) == wagons_as_left

  if each(true, false) {
    for count in reverse 0..5 {
      tab.click("Undo")
      expect score(tab)[0] == "{count}"
    }

    expect rig_place(tab) == start and wagons_in(tab) == wagons_at_start
    expect tab.is_disabled("Undo")
  } else {
    steer(tab, "Re Fn Fn Rn Fe Fe Fe Fe Re Fn Fn")
    wait(1s)
    expect score(tab) == ["16", "16", "16"]
    expect tab.name_of(css(".arrival .stars")) == "3 of 3 stars"
  }
}

// The squares at the top of Haywain End's first lane that have a wagon painted on them.
fn wagons_painted(tab: BrowserTab) -> List<(F64, F64)> {
  [(5.0, 5.0), (6.0, 5.0), (6.0, 4.0), (7.0, 4.0), (7.0, 3.0), (6.0, 3.0)].filter(
    ((x, y)) => color_on(tab, ".action", x - 0.365, y) == "#9a4a2a"
  )
}

fn wagons_in(tab: BrowserTab) -> List<(F64, F64)> {
  tab.hover(css("h1"))
  wait(3s)
  wagons_painted(tab)
}

test "each village keeps its own journey, and a restart clears only that one" {
  tab = open_game()
  steer(tab, "Fe Fe Fe Fs")
  choose(tab, "Backwater")
  expect score(tab)[0] == "0"
  steer(tab, "Fe")
  choose(tab, "Little Budging")
  expect score(tab)[0] == "4"
  expect rig_place(tab).starts_with("The front carrier is at column 9, row 5,")
  wait(200ms)
  expect color_on(tab, ".action", 9.0, 5.0) == "#e8641b"

  tab.click("Restart")
  tab.reload()
  expect score(tab)[0] == "0" and tab.is_disabled("Undo")
  choose(tab, "Backwater")
  expect score(tab)[0] == "1"
}

test "a finished journey isn't kept, unless its last move is undone" {
  tab = open_game()
  steer(tab, first_route)
  tab.reload()
  wait(2s)
  expect score(tab) == ["0", "13", "13"] and tab.count(css("dialog")) == 0

  steer(tab, first_route)
  tab.press("z")
  tab.reload()
  expect score(tab) == ["12", "13", "13"]
}

test "a saved journey that's unreadable, refused or finished is passed over, and costs nothing else" {
  set_time_limit(120s)
  tab = open_game()
  store_bests(tab, [("Backwater", 25)])
  tab.store(:local, "long-blade-journey/Backwater", "Fe")
  for text in ["Fe Fe Fe Fe", first_route, "{first_route} Fn", "Fe Fe banana", "[[", ""] {
    tab.store(:local, "long-blade-journey/Little Budging", text)
    tab.reload()
    wait(1s)
    expect tab.is_visible("Little Budging") and score(tab) == ["0", "13", "–"]
    expect tab.is_disabled("Undo") and tab.count(css("dialog")) == 0
  }

  choose(tab, "Backwater")
  expect score(tab) == ["1", "22", "25"]
}

test "a journey that can't be saved goes on, and the player is told" {
  tab = open_game()
  tab.set_storage_full(true)
  steer(tab, "Fe Fe Fe Fs Fs Fs Fs")
  expect score(tab)[0] == "7"
  expect report(tab) == "A hay wagon trundles off. This browser couldn't save the journey."

  tab.set_storage_full(false)
  steer(tab, "Rs")
  expect not report(tab).contains("couldn't save")
  tab.reload()
  expect score(tab)[0] == "8"
}

test "of two tabs, the last to change a journey decides what's kept, and neither board moves" {
  set_time_limit(120s)
  (first, second) = (open_game(), open_game())
  steer(first, "Fe Fe Fe")
  expect score(second)[0] == "0"
  steer(second, "Fw")
  expect score(first)[0] == "3"

  // A refused move, a redo with nothing to redo, a preview and a hint change no journey.
  for key in ["right", "y", "shift+left", "h"] { first.press(key) }
  choose(first, "Backwater")
  steer(first, "Fe")
  expect second.is_visible("Little Budging") and score(second)[0] == "1"
  steer(second, "Fw")

  first.reload()
  expect first.is_visible("Backwater") and score(first)[0] == "1"
  choose(first, "Little Budging")
  expect score(first)[0] == "2" and rig_place(first) == rig_place(second)
}

// A plain model of a tab in one of the first two villages: its routes, oldest first, and which of
// them is on the board.
data Model { village: Int, routes: List<Text>, now: Int }

fn opened(village: Int, kept: Str) -> Model {
  words = kept.words().list()
  routes = List.filled_by(words.size + 1, count => words[..count].join(" "))
  Model { village, routes, now: words.size }
}

type Act = east | west | undo | redo | restart | reload | other_village

test "whatever two tabs do in turn, each shows what a plain list of routes says" {
  set_time_limit(240s)
  var dice = random.new(each(1, 2))
  tabs = [open_game(), open_game()]
  var models = [opened(0, ""), opened(0, "")], kept: List<Text> = ["", ""], last_visited = 0
  for _ in 0..60 {
    which = dice.below(2)
    tab = tabs[which]
    edit model = models[which]
    before = copy model.routes[model.now]
    act = Act.all[dice.below(Act.all.size)]
    var next: Text? = none
    match act {
      :east | :west => {
        word = if act == :east { "Fe" } else { "Fw" }
        steer(tab, word)
        longer = "{before} {word}"
        if driving.drive(levels.all[model.village].map, longer).refusal is none { next = longer }
      }
      :restart => {
        tab.press("r")
        if before != "" { next = "" }
      }
      :undo => {
        tab.press("z")
        model.now = max(model.now - 1, 0)
      }
      :redo => {
        tab.press("y")
        model.now = min(model.now + 1, model.routes.size - 1)
      }
      :reload => tab.reload()
      :other_village => {
        last_visited = 1 - model.village
        choose(tab, levels.all[last_visited].name)
      }
    }

    if next is some(route) {
      model.now += 1
      model.routes.truncate(model.now)
      model.routes.push(route)
    }

    if act is :reload | :other_village {
      model = opened(last_visited, kept[last_visited])
    } else if model.routes[model.now] != before {
      kept[model.village] = model.routes[model.now]
    }

    for index, shown in tabs { expect_to_show(shown, models[index]) }
  }
}

fn expect_to_show(tab: BrowserTab, model: Model) {
  (level, route) = (levels.all[model.village], model.routes[model.now])
  expect score(tab) == ["{driving.moves_in(route).size}", "{level.par}", "–"]
  expect rig_place(tab) == wording.describe(driving.drive(level.map, route).last())
  expect tab.is_enabled("Undo") == (model.now > 0)
}
