// Opening a village. Saved text or a link can say anything, so any but the twelve has to pass the
// check before it can be driven.
import router
import worker
import widgets/dialog
import widgets/toasts
import ./collection
import ./drafting
import ./play
import ./progress
import ./rules/invitation { Invitation }
import ./rules/own { Name, OwnVillage }
import ./rules/records { Course }
import ./rules/survey { Approval }
import ./rules/venue { Venue }
import ./wording

// The plans that have passed since the page was loaded.
var approvals: List<Approval> = []

// The village that's to open once it has passed. As the page loads, it's the one that was last
// open, if that's one of the player's.
data Wanted { village: OwnVillage, is_chosen: Bool }

var wanted: Wanted? = collection.all
  .first_where(village => progress.was_last_visited(course_of(village)))
  .map(village => Wanted { village, is_chosen: false })

// The link that's being checked. It takes over from any other village if it passes.
var invited: Invitation? = none

// The name and the plan to show meanwhile. A trial that's begun since doesn't have to wait.
pub live awaited = if play.is_trying {
  none
} else if @invited is none {
  @wanted.map(it => Invitation { name: it.village.name, plan: it.village.plan })
} else {
  @invited
}

fn approval_of(village: OwnVillage) -> Approval? {
  @approvals.first_where(approval => approval.plan == village.plan)
}

// Its par is only as it was noted, until the village has been opened.
pub fn course_of(village: OwnVillage) -> Course {
  Course { key: village.key(), par: approval_of(village)?.par else village.noted_par }
}

// Choosing the village that's under way just goes back to it, with its moves intact.
pub fn visit(venue: Venue) {
  (@wanted, @invited) = (none, none)
  drafting.close()
  if play.is_current(venue.course()) {
    play.remember_current()
  } else {
    play.switch_and_remember(venue)
  }
}

pub fn visit_own(village: OwnVillage) {
  if approval_of(village) is some(approval) {
    visit(:own(village.id, village.name, approval))
  } else {
    (@wanted, @invited) = (Wanted { village, is_chosen: true }, none)
    drafting.close()
  }
}

pub fn save_and_visit(name: Name, approval: Approval) {
  village = collection.save(name, approval)
  if approval_of(village) is none { @approvals.push(approval) }
  visit_own(village)
}

pub action ask_to_delete(village: OwnVillage) {
  skip if running

  is_sure = await dialog.confirm(
    "Delete {village.name}?",
    detail: "Its best score and its journey go too.",
    accept: "Delete",
    is_destructive: true,
  )
  if not is_sure { return }

  collection.delete(village)
  progress.forget(course_of(village))
  if play.current_venue is :own(id, _, _) and id == village.id {
    play.switch_and_remember(:listed(0))
  }

  if @wanted?.village.id == village.id { stop_waiting() }
}

pub fn cancel() {
  if @invited is none { stop_waiting() } else { @invited = none }
}

// Goes back to the village that's on the board.
fn stop_waiting() {
  @wanted = none
  play.remember_current()
}

task check_wanted {
  restart on @wanted

  Wanted { village, is_chosen } = @wanted else return
  play.put_down()
  finding = await worker.run(() => survey.check(village.plan))
  some(:passed(approval)) = finding else {
    turn_away(village.name, wording.report_on_check(finding))
    return stop_waiting()
  }

  @approvals.push(approval)
  @wanted = none
  venue = Venue.own(village.id, village.name, approval)
  if is_chosen { play.switch_and_remember(venue) } else { play.switch_to(venue) }
}

task take_link {
  restart on router.fragment()

  text = router.fragment()
  if text.is_empty() { return }

  // A reload then has no link to follow.
  router.replace("/")
  @invited = Invitation.read(text) catch fault { return warn(wording.excuse_for_link(fault)) }
  drafting.close()
}

task check_link {
  restart on @invited

  Invitation { name, plan } = @invited else return
  play.put_down()
  finding = await worker.run(() => survey.check(plan))
  @invited = none
  some(:passed(approval)) = finding else return turn_away(name, wording.report_on_check(finding))
  save_and_visit(name, approval) catch reason {
    turn_away(name, wording.excuse_for_not_saving(reason))
  }
}

fn turn_away(name: Str, reason: Str) { warn("{name} can't be opened. {reason}") }

// The game's status line may be out of sight, and its next move would wipe the news.
fn warn(news: Str) { toasts.show(news, kind: :error, duration: 0s) }
