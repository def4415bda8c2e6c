import test_tabs { BrowserTab, css, open_tab, wait }
import ./builder {
  draft_in, everything_kept, link_to, load_afresh, notice, open_draft, open_saved, own_names,
  reload, title,
}
import ./player { choose, open_game, report, score, steer }
import ./rules/building { at, bare_lane, mile, painted, plus, wagon }

with test_tabs

const odd_name = "Ŵ & <b>#1?"

// Either pastes a link into the page that's open, or loads the page afresh from it.
fn follow(tab: BrowserTab, address: Str, is_afresh: Bool) {
  if is_afresh { load_afresh(tab, address) } else { tab.visit(address) }
  wait(1s)
}

test "a link gives a friend the name and the map, and no score, and is only followed once" {
  set_time_limit(120s)
  tab = open_saved(mile(), odd_name)
  steer(tab, "Fe ".repeat(13))
  tab.click("Share")
  wait(2s)
  shown = tab.value(css(".sharing textarea"))
  expect tab.copied() == shown and tab.is_visible("The link is copied.")
  expect tab.count(css("dialog")) == 1 and shown.starts_with("http")

  address = "/#{shown.cut('#').1 else ""}"
  friend = open_tab(address, browser: "friend")
  friend.set_frame_rate(10)
  wait(1s)
  expect title(friend) == odd_name and score(friend) == ["0", "13", "–"]
  expect friend.address() == "/"

  steer(friend, "Fe")
  follow(friend, address, each(true, false))
  expect own_names(friend) == [odd_name] and score(friend) == ["1", "13", "–"]
  choose(friend, "Backwater")
  reload(friend)
  expect title(friend) == "Backwater"
}

test "a link that's cut short, can't be read or fails the check says why, and changes nothing" {
  set_time_limit(120s)
  is_afresh = each(true, false)
  tab = open_game()
  choose(tab, "Backwater")
  steer(tab, "Fe")
  before = everything_kept(tab)
  whole = link_to("Mile", mile())
  tries: List<(Text, Text)> = [
    (whole[..whole.size - 10], "That link is no good. It's been cut short."),
    (whole.replace("Rbfe", "Rbfs"), "That link is no good. It can't be read."),
    ("/#%E0%A4%", "That link is no good. It can't be read."),
    (link_to("Mile", bare_lane()), "Mile can't be opened. The rig and the hill road are missing."),
    (
      link_to("Mile", plus(mile(), [wagon(7, 6)])),
      "Mile can't be opened. At its start, the tip touches",
    ),
    (link_to("Mile", plus(mile(), [wagon(10, 6)])), "Mile can't be opened. There's no way through"),
  ]
  for (address, reason) in tries {
    follow(tab, address, is_afresh)
    expect notice(tab).starts_with(reason)
    expect title(tab) == "Backwater" and score(tab)[0] == "1" and everything_kept(tab) == before
    reload(tab)
    expect notice(tab) == ""
  }
}

test "a link that fails leaves one of your own villages open, and one that passes takes over" {
  tab = open_saved(painted(mile(), at(1, 1), :tree), "Mine")
  steer(tab, "Fe")
  before = everything_kept(tab)
  follow(tab, link_to("Mile", plus(mile(), [wagon(10, 6)])), true)
  expect title(tab) == "Mine" and score(tab)[0] == "1" and everything_kept(tab) == before

  follow(tab, link_to("Mile", mile()), true)
  expect title(tab) == "Mile" and own_names(tab) == ["Mine", "Mile"]
  reload(tab)
  expect title(tab) == "Mile"
}

test "a link leaves the draft alone, and one that can't be saved or is called off adds nothing" {
  tab = open_draft(bare_lane())
  tab.visit(link_to("Mile", mile()))
  expect title(tab) == "Mile" and report(tab) == "Checking…"
  tab.click("Cancel")
  wait(1s)
  expect title(tab) == "Little Budging" and own_names(tab) == []

  tab.set_storage_full(true)
  follow(tab, link_to("Mile", mile()), false)
  expect notice(tab).starts_with("Mile can't be opened. This browser couldn't save the village.")
  expect title(tab) == "Little Budging"

  tab.set_storage_full(false)
  follow(tab, link_to("Mile", mile()), false)
  expect title(tab) == "Mile" and draft_in(tab) == bare_lane()
}
