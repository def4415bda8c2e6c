// Opening a village. Saved text can say anything, so one of the player's own has to pass the check
// before it can be driven.
import worker
import widgets/dialog
import widgets/toasts
import ./collection
import ./drafting
import ./play
import ./progress
import ./rules/own { Name, OwnVillage }
import ./rules/records { Course }
import ./rules/survey { Approval }
import ./rules/venue { Venue }
import ./wording

// The plans that have passed since the page was loaded.
var approvals: List<Approval> = []

// The village that's to open once it has passed. As the page loads, it's the one that was last
// open, if that's one of the player's.
pub data Wanted { village: OwnVillage, is_chosen: Bool }

pub var wanted: Wanted? = collection.all
  .first_where(village => progress.was_last_visited(course_of(village)))
  .map(village => Wanted { village, is_chosen: false })

pub live is_waiting = @wanted is not none

fn approval_of(village: OwnVillage) -> Approval? {
  @approvals.first_where(approval => approval.plan == village.plan)
}

// Its par is only as it was noted, until the village has been opened.
pub fn course_of(village: OwnVillage) -> Course {
  Course { key: village.key(), par: approval_of(village)?.par else village.noted_par }
}

// Choosing the village that's under way just goes back to it, with its moves intact.
pub fn visit(venue: Venue) {
  @wanted = none
  drafting.close()
  if venue.course() == play.course { progress.note_visit(play.course) } else { play.visit(venue) }
}

pub fn visit_own(village: OwnVillage) {
  if approval_of(village) is some(approval) {
    visit(:own(village.id, village.name, approval))
  } else {
    @wanted = Wanted { village, is_chosen: true }
    drafting.close()
  }
}

pub fn save_and_visit(name: Name, approval: Approval) {
  village = collection.save(name, approval)
  if approval_of(village) is none { @approvals.push(approval) }
  visit_own(village)
}

pub action ask_to_delete(village: OwnVillage) {
  skip if running

  is_sure = await dialog.confirm(
    "Delete {village.name}?",
    detail: "Its best score and its journey go too.",
    accept: "Delete",
    is_destructive: true,
  )
  if not is_sure { return }

  collection.delete(village)
  progress.forget(course_of(village))
  if play.venue is :own(id, _, _) and id == village.id { play.visit(:listed(0)) }
  if @wanted?.village.id == village.id { stop_waiting() }
}

// Goes back to the village that's on the board.
pub fn stop_waiting() {
  @wanted = none
  progress.note_visit(play.course)
}

task check_wanted {
  restart on @wanted

  Wanted { village, is_chosen } = @wanted else return
  play.put_down()
  finding = await worker.run(() => survey.check(village.plan))
  some(:passed(approval)) = finding else {
    toasts.show(
      "{village.name} can't be opened. {wording.report_on_check(finding)}",
      kind: :error,
      duration: 0s,
    )
    return stop_waiting()
  }

  @approvals.push(approval)
  @wanted = none
  venue = Venue.own(village.id, village.name, approval)
  if is_chosen { play.visit(venue) } else { play.show(venue) }
}
