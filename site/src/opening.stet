// Opening a village. Saved text or a link can say anything, so any but the twelve has to pass the
// check before it can be driven.
import router
import worker
import widgets/dialog
import widgets/toasts
import ./collection
import ./drafting
import ./play
import ./progress
import ./rules/invitation { Invitation }
import ./rules/own { Name, OwnVillage }
import ./rules/plan { Plan }
import ./rules/records { Course }
import ./rules/survey { Approval }
import ./rules/venue { Venue }
import ./wording

// The plans that have passed since the page was loaded.
var approvals: List<Approval> = []

// A village that's to open once it has passed the check.
pub data Candidate { name: Name, plan: Plan, origin: Origin }

// One of the player's has either just been chosen, or is being reopened as the page loads.
pub type Origin = link | chosen(id: Text) | reopened(id: Text)

// One of the player's and one from a link can be checked at once. The link's is in front, and takes
// over if it passes.
var own_candidate: Candidate? = collection.all
  .first_where(village => progress.was_last_visited(course_of(village)))
  .map(village => Candidate {
    name: village.name,
    plan: village.plan,
    origin: :reopened(village.id),
  })

var link_candidate: Candidate? = none

// What's shown in place of the game meanwhile. A trial that's begun since doesn't have to wait.
pub live awaited = if play.is_trying {
  none
} else if @link_candidate is none {
  @own_candidate
} else {
  @link_candidate
}

fn approval_of(village: OwnVillage) -> Approval? {
  @approvals.first_where(approval => approval.plan == village.plan)
}

// Its par is only as it was noted, until the village has been opened.
pub fn course_of(village: OwnVillage) -> Course {
  Course { key: village.key(), par: approval_of(village)?.par else village.noted_par }
}

// The player's choice comes before all else, so it calls off any candidate, and leaves the workshop
// or a trial. Choosing the village that's under way just goes back to it, with its moves intact.
pub fn choose_venue(venue: Venue) {
  (@own_candidate, @link_candidate) = (none, none)
  drafting.close()
  if not play.is_current(venue.course()) { play.switch_to(venue) }
  play.remember_current()
}

pub fn choose_own(village: OwnVillage) {
  OwnVillage { id, name, plan, .. } = village
  if approval_of(village) is some(approval) {
    choose_venue(:own(id, name, approval))
  } else {
    (@own_candidate, @link_candidate) = (Candidate { name, plan, origin: :chosen(id) }, none)
    drafting.close()
  }
}

pub fn save_and_choose(name: Name, approval: Approval) {
  village = collection.save(name, approval)
  if approval_of(village) is none { @approvals.push(approval) }
  choose_own(village)
}

pub action ask_to_delete(village: OwnVillage) {
  skip if running

  is_sure = await dialog.confirm(
    "Delete {village.name}?",
    detail: "Its best score and its journey go too.",
    accept: "Delete",
    is_destructive: true,
  )
  if not is_sure { return }

  collection.delete(village)
  progress.forget(course_of(village))
  if play.current_venue is :own(id, _, _) and id == village.id {
    play.switch_and_remember(:listed(0))
  }

  if @own_candidate?.origin is some(origin)
      and origin is :chosen(id) | :reopened(id)
      and id == village.id {
    call_off(origin)
  }
}

pub fn cancel() { call_off(@awaited?.origin else return) }

// A reload might have opened one of the player's, and now opens the village that's current here.
fn call_off(origin: Origin) {
  if origin == :link {
    @link_candidate = none
  } else {
    @own_candidate = none
    play.remember_current()
  }
}

task check_own {
  restart on @own_candidate

  await check_and_open(@own_candidate else return)
}

task take_link {
  restart on router.fragment()

  text = router.fragment()
  if text.is_empty() { return }

  // A reload then has no link to follow.
  router.replace("/")
  Invitation { name, plan } = Invitation.read(text) catch fault {
    return warn(wording.excuse_for_link(fault))
  }

  @link_candidate = Candidate { name, plan, origin: :link }
  drafting.close()
}

task check_link {
  restart on @link_candidate

  await check_and_open(@link_candidate else return)
}

fn check_and_open(candidate: Candidate) {
  Candidate { name, plan, origin } = candidate
  play.put_down()
  finding = await worker.run(() => survey.check(plan))
  some(:passed(approval)) = finding else {
    turn_away(name, wording.report_on_check(finding))
    return call_off(origin)
  }

  match origin {
    :link => {
      @link_candidate = none
      save_and_choose(name, approval) catch reason {
        turn_away(name, wording.excuse_for_not_saving(reason))
      }
    }
    :chosen(id) | :reopened(id) => {
      @own_candidate = none
      @approvals.push(approval)
      play.switch_to(:own(id, name, approval))

      // One that's reopened was remembered already, and another tab may have chosen since.
      if origin is :chosen(_) { play.remember_current() }
    }
  }
}

fn turn_away(name: Str, reason: Str) { warn("{name} can't be opened. {reason}") }

// The game's status line may be out of sight, and its next move would wipe the news.
fn warn(news: Str) { toasts.show(news, kind: :error, duration: 0s) }
