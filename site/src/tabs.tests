// The one draft that all tabs share.
import random
import test_tabs { BrowserTab, css, wait }
import ./builder {
  build_mile, check, draft_in, open_draft, open_workshop, reload, stroke, title, try_it,
}
import ./player { color_on, open_game, point_to, report, score, steer }
import ./rules/building { at, bare_lane, mile, painted, plus, rig_at }
import ./rules/plan { Plan }
import ./rules/plan_text

with test_tabs

fn color_of(tab: BrowserTab, canvas: Str, column: Int, row: Int) -> Text {
  wait(200ms)
  color_on(tab, canvas, F64(column), F64(row))
}

test "a tab that was opened earlier edits the newest draft, and the other tab shows its edit" {
  set_time_limit(120s)
  (first, second) = (open_workshop(), open_game())
  build_mile(first)
  expect check(first) == "Par is 13."
  grass = color_of(first, ".sketch", 3, 3)

  second.click("Workshop")
  expect color_of(second, ".sketch", 10, 6) == "#fffdf4"  // A road marker.
  stroke(second, "Tree", [(3, 3)])
  tree = color_of(second, ".sketch", 3, 3)
  expect tree != grass and color_of(first, ".sketch", 3, 3) == tree
  expect first.is_disabled("Save") and first.is_disabled("Undo")

  for tab in [first, second] {
    tab.reload()
    tab.click("Workshop")
    expect draft_in(tab) == painted(mile(), at(3, 3), :tree) and check(tab) == "Par is 13."
  }
}

test "a trial goes on with its own map when another tab changes the draft" {
  set_time_limit(120s)
  (trying, building) = (open_draft(mile()), open_workshop())
  try_it(trying)
  steer(trying, "Fe Fe")
  grass = color_of(trying, ".scenery", 3, 3)
  stroke(building, "Tree", [(3, 3)])
  expect score(trying) == ["2", "13"] and color_of(trying, ".scenery", 3, 3) == grass
  steer(trying, "Fe")
  expect score(trying) == ["3", "13"]

  trying.click("Workshop")
  expect color_of(trying, ".sketch", 3, 3) == color_of(building, ".sketch", 3, 3)
  try_it(trying)
  expect title(trying) == "Your draft" and score(trying) == ["0", "13"]
  expect color_of(trying, ".scenery", 3, 3) != grass
}

// Writes the draft as another tab would.
fn change_elsewhere(tab: BrowserTab, plan: Plan, is_heard: Bool) {
  tab.store(:local, "long-blade-draft", plan_text.write(plan), is_heard: is_heard)
}

test "another tab's change stops a check, and calls off a trial that's waiting for it" {
  tab = open_draft(mile())
  tab.click(each("Check", "Try it"))
  expect report(tab) == "Checking…"
  change_elsewhere(tab, bare_lane(), is_heard: each(true, false))
  wait(1s)
  expect title(tab) == "The workshop" and tab.is_disabled("Save")
  expect report(tab) == "Check finds the par, and then you can save."
}

test "another tab's change ends a stroke, and drops a piece that's half placed" {
  tab = open_draft(mile())
  tool = each("Pond", "Gate")
  tab.click(tool)
  point_to(tab, 9.0, 2.0)
  tab.pointer_down()
  if tool == "Gate" { point_to(tab, 9.0, 3.0) }
  change_elsewhere(tab, bare_lane(), is_heard: each(true, false))
  if tool == "Pond" { point_to(tab, 9.0, 3.0) }
  tab.pointer_up()
  expect draft_in(tab) == bare_lane() and tab.is_disabled("Undo")
}

test "a tab that missed a change shows it on coming back into view" {
  tab = open_draft(mile())
  tab.hide()
  change_elsewhere(tab, Plan(), is_heard: false)
  expect tab.is_visible("Column 9, row 6: lane")
  tab.show()
  expect tab.is_visible("Column 9, row 6: grass")
}

test "a new draft that's undone brings back the newest one" {
  tab = open_draft(mile())
  tab.click("New draft")
  change_elsewhere(tab, bare_lane(), is_heard: each(true, false))
  tab.click(css(".atlas b", text: "Plain grass"))
  expect draft_in(tab) == Plan()
  tab.click("Undo")
  expect draft_in(tab) == bare_lane()
}

test "a draft that the browser can't keep, or has lost, goes on in its tab with its steps" {
  tab = open_draft(bare_lane())
  trouble = each("full", "cleared", "damaged")
  tab.set_storage_full(trouble == "full")
  stroke(tab, "Rig", [(2, 6), (5, 6)])
  stroke(tab, "Hill road", [(18, 6)])
  if trouble == "cleared" { tab.store(:local, "long-blade-draft", none) }
  if trouble == "damaged" { tab.store(:local, "long-blade-draft", "[[") }
  expect check(tab).starts_with("Par is 13.")
  tab.click("Undo")
  expect check(tab).starts_with("The hill road is missing.")
}

// A plain model of a tab: the plans that it can undo and redo to, which of them it's at, and
// whether it has the par. A tab that `is_behind` has missed a change, as a frozen one would.
data Model { plans: List<Plan>, now: Int = 0, has_par: Bool = false, is_behind: Bool = false }

type Act = paint | move_rig | undo | redo | check | try_it | save | reload | unheard_edit

const pond_color = "#d5cf9a"

fn with_pond_toggled(plan: Plan, column: Int) -> Plan {
  painted(plan, at(column, 1), if plan.village.has(:pond, at(column, 1)) { :grass } else { :pond })
}

// Every draft here is the mile, with the rig a little way along it.
fn rear_column(plan: Plan) -> Int { 1 + (plan.parking?.rear.column else panic("it has a rig")) }
fn par_of(plan: Plan) -> Int { 15 - rear_column(plan) }

fn with_rig_moved(plan: Plan) -> Plan {
  plus(plan, [rig_at(2 + (rear_column(plan) - 1) % 3, 6, :east)])
}

test "whatever two tabs do in turn, each edit, check, trial and save is of the newest draft" {
  set_time_limit(240s)
  var dice = random.new(each(1, 2, 3))
  tabs = [open_draft(mile()), open_workshop()]
  var newest = mile(), models = [Model { plans: [mile()] }, Model { plans: [mile()] }]
  for _ in 0..40 {
    (which, column, act) = (dice.below(2), 1 + dice.below(3), Act.all[dice.below(Act.all.size)])
    tab = tabs[which]
    if act == :unheard_edit {
      // The new tree makes it a draft that neither tab has seen.
      newest = with_rig_moved(newest)
      newest.paint(newest.village.squares_of(:grass).last() else panic("there's room"), :tree)
      change_elsewhere(tab, newest, is_heard: false)
      for edit model in models { model.is_behind = true }
      continue
    }

    if act == :save and not models[which].has_par { continue }
    var model = if models[which].is_behind { Model { plans: [newest] } } else { models[which] }
    take_step(tab, act, column, edit model)
    if model.plans[model.now] != newest {
      (newest, model.has_par) = (model.plans[model.now], false)
      models[1 - which] = Model { plans: [newest] }
    }

    models[which] = model
    expect draft_in(tab) == newest
    wait(200ms)
    for index, shown in tabs {
      if not models[index].is_behind { expect_to_show(shown, models[index]) }
    }
  }
}

// Takes the step in the tab and in its model.
fn take_step(tab: BrowserTab, act: Act, column: Int, edit model: Model) {
  plan = copy model.plans[model.now]
  match act {
    :paint => {
      stroke(tab, if plan.village.has(:pond, at(column, 1)) { "Grass" } else { "Pond" }, [
        (column, 1),
      ])
      model.add(with_pond_toggled(plan, column))
    }
    :move_rig => {
      moved = with_rig_moved(plan)
      stroke(tab, "Rig", [(rear_column(moved), 6), (rear_column(moved) + 1, 6)])
      model.add(moved)
    }
    :undo => {
      tab.press_in("Lane", "z")
      model.now = max(model.now - 1, 0)
    }
    :redo => {
      tab.press_in("Lane", "y")
      model.now = min(model.now + 1, model.plans.size - 1)
    }
    :check => {
      expect check(tab) == "Par is {par_of(plan)}."
      model.has_par = true
    }
    :try_it => {
      try_it(tab)
      expect score(tab) == ["0", "{par_of(plan)}"]
      model.has_par = true
    }
    :save => {
      tab.type("Name", "Mile")
      tab.click("Save")
      expect title(tab) == if model.has_par { "Mile" } else { "The workshop" }
      if model.has_par { expect score(tab)[1] == "{par_of(plan)}" }
    }
    :reload => {
      reload(tab)
      model = Model { plans: [plan] }
    }
    :unheard_edit => panic("no tab takes this step")
  }

  if title(tab) != "The workshop" { tab.click("Workshop") }
}

fn Model.add(edit self, plan: Plan) {
  @now += 1
  @plans.truncate(@now)
  @plans.push(plan)
}

fn expect_to_show(tab: BrowserTab, model: Model) {
  for column in 1..=3 {
    has_pond = model.plans[model.now].village.has(:pond, at(column, 1))
    expect (color_on(tab, ".sketch", F64(column), 1.44) == pond_color) == has_pond
  }

  expect tab.is_enabled("Undo") == (model.now > 0)
  expect tab.is_enabled("Redo") == (model.now < model.plans.size - 1)
  expect tab.is_enabled("Save") == model.has_par
}

test "an edit that another tab undoes leaves a trial to carry on" {
  (trying, building) = (open_draft(mile()), open_workshop())
  try_it(trying)
  steer(trying, "Fe Fe")
  stroke(building, "Tree", [(3, 3)])
  building.click("Undo")
  trying.click("Workshop")
  try_it(trying)
  expect title(trying) == "Your draft" and score(trying) == ["2", "13"]
}
