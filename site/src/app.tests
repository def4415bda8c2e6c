import test_tabs { css, open_blank_tab, wait }
import ./player { choose, color_on, open_game, report, rig_place, score, steer }

with test_tabs

test "the first village is painted as its map says" {
  tab = open_game()
  wait(300ms)
  expect color_on(tab, ".scenery", 9.0, 6.0) == "#fffdf4"  // A road marker.
  expect color_on(tab, ".scenery", 9.0, 6.5) == "#ecdcb0"  // The lane.
  expect color_on(tab, ".action", 7.9, 4.0) == "#e23b32"   // The blade's red tip.
  expect color_on(tab, ".action", 8.6, 4.0) == ""
}

test "the buttons and the keys drive both carriers, and each move counts once" {
  tab = open_game()
  expect score(tab) == ["0", "13", "–"]
  expect tab.is_disabled("Front north") and tab.is_enabled("Front east")
  steer(tab, "Fe Re")
  tab.press("d")
  tab.press("down")
  expect score(tab) == ["4", "13", "–"]
  expect rig_place(tab)
    == "The front carrier is at column 9, row 5, and the rear one is at column 6.2, row 4."

  // The front is at (9, 5) and the rear at (6.17, 4), so the tip is at (10.89, 5.67).
  wait(2s)
  expect color_on(tab, ".action", 10.79, 5.63) == "#e23b32"
  expect color_on(tab, ".action", 9.0, 5.0) == "#e8641b"
  expect color_on(tab, ".action", 6.17, 4.0) == "#2274d0"
}

test "a move into the church is refused, costs nothing, and shows the point of contact" {
  tab = open_game()
  steer(tab, "Fe Fe Fe")
  before = rig_place(tab)
  steer(tab, "Fe")
  expect report(tab) == "The tip would hit a house."
  expect score(tab)[0] == "3" and rig_place(tab) == before

  // The church's west wall is at column 11.5.
  wait(2s)
  expect color_on(tab, ".action", 11.5, 4.0) == "#e0231b"
  tab.press("up")
  expect report(tab) == "The front carrier has no lane that way."
}

test "the point of contact is shown even if another move was being previewed" {
  tab = open_game()
  for key in ["right", "right", "right", "shift+down"] { tab.press(key) }
  tab.press_in("Front east", "enter")
  wait(2s)
  expect report(tab) == "The tip would hit a house."
  expect color_on(tab, ".action", 11.5, 4.0) == "#e0231b"
}

test "a wagon that's shoved is drawn on its new square" {
  tab = open_game()
  steer(tab, "Fe Fe Fe Fs Fs Fs Fs")
  expect report(tab) == "A hay wagon trundles off."
  wait(2s)
  expect color_on(tab, ".action", 8.635, 11.0) == "#9a4a2a"
  expect color_on(tab, ".action", 8.635, 10.0) == ""
}

test "a key that's held goes no faster than the picture" {
  tab = open_game()
  tab.key_down("right")
  tab.key_repeat("right")
  expect score(tab)[0] == "1"
  wait(1s)
  tab.key_repeat("right")
  expect score(tab)[0] == "2"
}

test "the point of contact goes at the next move" {
  tab = open_game()
  steer(tab, "Fe Fe Fe Fe Fw")
  tab.hover(css("h1"))
  wait(2s)
  expect report(tab) == "" and color_on(tab, ".action", 11.5, 4.0) == ""
}

test "pointing at a button, or pressing its key with Shift, previews the move without making it" {
  tab = open_game()
  if each(true, false) { tab.hover("Front east") } else { tab.press("shift+right") }
  wait(300ms)
  expect color_on(tab, ".action", 8.8, 4.0) == "#ffffff"
  expect score(tab)[0] == "0"

  tab.hover("Front north")
  wait(300ms)
  expect color_on(tab, ".action", 8.8, 4.0) == ""
}

test "a preview that's held doesn't become a move when Shift is let go first" {
  tab = open_game()
  tab.key_down("shift")
  tab.key_down("right")
  tab.key_up("shift")
  tab.key_repeat("right")
  tab.key_up("right")
  expect score(tab)[0] == "0"
}

test "undo takes back a move and its shove, and redo makes them again" {
  tab = open_game()
  expect tab.is_disabled("Undo") and tab.is_disabled("Redo") and tab.is_disabled("Restart")
  steer(tab, "Fe Fe Fe Fe Fs Fs Fs Fs")
  tab.click("Undo")
  wait(2s)
  expect score(tab)[0] == "6" and color_on(tab, ".action", 8.635, 10.0) == "#9a4a2a"

  tab.press("y")
  wait(2s)
  expect score(tab)[0] == "7" and color_on(tab, ".action", 8.635, 11.0) == "#9a4a2a"
}

test "a refused move leaves nothing to undo, and a restart can be undone" {
  tab = open_game()
  start = rig_place(tab)
  steer(tab, "Fe Fe Fe Fe")
  tab.press("z")
  expect score(tab)[0] == "2" and report(tab) == ""

  tab.press("r")
  tab.press("r")
  expect score(tab)[0] == "0" and rig_place(tab) == start
  tab.click("Undo")
  expect score(tab)[0] == "2"
}

test "with reduced motion, a move is drawn at once" {
  tab = open_game()
  tab.set_reduced_motion(true)
  steer(tab, "Fe")
  wait(110ms)
  expect color_on(tab, ".action", 8.95, 4.0) == "#e23b32"
}

test "the sound stays off after a reload" {
  tab = open_game()
  expect tab.attribute("Sound", "aria-pressed") == "true"
  tab.click("Sound")
  tab.reload()
  expect tab.attribute("Sound", "aria-pressed") == "false"
}

test "the first screen says what to do, and the help opens and closes" {
  tab = open_game()
  expect report(tab) == "Drag either carrier along its lane, or use its arrows."
  tab.click("How to play")
  expect tab.texts(css(".help .keys > span")) == ["Z Undo", "Y Redo", "R Restart", "H Hint"]
  tab.click("Close")
  expect tab.count(css("dialog")) == 0
}

test "the board and the buttons fit a phone, a tablet and a laptop without scrolling" {
  (width, height) = each((375, 740), (844, 390), (820, 1180), (1024, 640), (1920, 1080))
  tab = open_game()
  tab.resize(width, height)
  expect not tab.overflows_horizontally(css("html"))
  for part in [css(".board"), css(".tools")] {
    box = tab.bounding_box(part)
    expect box.y + box.height <= F64(height)
  }
}

test "a board that's 300 pixels wide shows the hill road, in its bottom row" {
  tab = open_blank_tab()
  tab.resize(316, 700)
  tab.visit("/")
  wait(300ms)
  expect tab.bounding_box(css(".board")).width == 300.0
  expect color_on(tab, ".scenery", 13.0, 12.35) == "#59616b"
}

test "a gate is drawn across the lane, and then along the verge" {
  tab = open_game()
  choose(tab, "Swinging Sodbury")
  wait(300ms)

  // The first gate's post is at (10, 8).
  expect color_on(tab, ".action", 10.0, 9.0) != "" and color_on(tab, ".action", 11.0, 8.0) == ""
  steer(tab, "Fe Fe Fe")
  expect report(tab) == "A gate swings east."
  steer(tab, "Fw Fw")
  wait(2s)
  expect color_on(tab, ".action", 10.0, 9.0) == "" and color_on(tab, ".action", 11.0, 8.0) != ""
}

test "the arrow on a junction points the way that its signpost does" {
  tab = open_game()
  choose(tab, "Fingerpost Cross")
  wait(300ms)

  // The junction is at (12, 8). An arrow's barbs are on the half that it points to.
  (white, purple) = ("#ffffff", "#7b3fb8")
  expect color_on(tab, ".action", 11.895, 7.895) == white
  expect color_on(tab, ".action", 12.105, 8.105) == purple

  steer(tab, "Fe Fe Fe Fe Fe Fe Fe Fe")
  expect report(tab) == "The signpost won't let the front carrier go that way."
  steer(tab, "Re Re")
  expect report(tab) == "A signpost now points east."
  wait(2s)
  expect color_on(tab, ".action", 12.105, 8.105) == white
}

test "random clicks and keys never break the page" {
  set_time_limit(120s)
  open_game().run_random_steps(60)
}

test "the scenery is painted afresh for another village" {
  tab = open_game()
  wait(300ms)
  expect color_on(tab, ".scenery", 4.0, 9.0) != "#fffdf4"
  choose(tab, "Haywain End")
  wait(300ms)
  expect color_on(tab, ".scenery", 4.0, 9.0) == "#fffdf4"  // A road marker.
}

test "a preview shows the square that a wagon would land on" {
  tab = open_game()
  steer(tab, "Fe Fe Fe Fs Fs Fs")
  tab.hover(css("h1"))
  wait(2s)
  expect color_on(tab, ".action", 9.0, 11.0) == ""
  tab.hover("Front south")
  wait(300ms)
  expect color_on(tab, ".action", 9.0, 11.0) != ""
}
