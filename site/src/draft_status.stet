// What's known of the draft as it now stands, and what the workshop's status line says of it.
import ./rules/geometry { Point }
import ./rules/survey { Approval, Finding }
import ./wording

// An answer has no finding if the browser couldn't start the check.
pub type Check = unasked | running(is_for_trial: Bool) | answered(Finding?)

// The refusal of a piece or a save is shown in place of Check's news. Each step that Check takes
// makes a new Status, and so wipes it.
pub data Status { check: Check = :unasked, refusal: Text? = none }

pub fn Status.approval(self) -> Approval? {
  if @check is :answered(some(:passed(approval))) { approval } else { none }
}

// Where the rig touches something at its start.
pub fn Status.contact(self) -> Point? {
  if @check is :answered(some(:failed(:touching(touch)))) { touch.at } else { none }
}

pub fn Status.report(self) -> Text {
  @refusal else match @check {
    :unasked => "Check finds the par, and then you can save."
    :running(_) => "Checking…"
    :answered(finding) => wording.report_on_check(finding)
  }
}

pub fn Status.is_bad_news(self) -> Bool {
  @refusal is not none or (@check is :answered(finding) and finding is not some(:passed(_)))
}

// Only a check that's running can have a trial waiting for it.
pub fn Status.wants_trial(self) -> Bool { @check is :running(true) }

pub fn Status.set_wants_trial(edit self, is_for_trial: Bool) {
  if @check is :running(_) { @check = :running(is_for_trial) }
}
