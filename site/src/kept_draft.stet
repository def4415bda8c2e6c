// The draft as it's kept in the browser, where all tabs share it.
import ./rules/plan { Plan }
import ./rules/plan_text

pub const draft_key = "long-blade-draft"

// What was kept when this tab last read or wrote it. That isn't the tab's own draft if the browser
// has refused an edit since.
var known_text = Storage.get(:local, draft_key)

pub fn last_known() -> Plan { plan_text.read(@known_text else "") else Plan() }

// The draft that another tab has kept meanwhile, if any. Text that's gone or can't be read wasn't
// an edit, so it doesn't count.
pub fn newer() -> Plan? {
  text = try Storage.get(:local, draft_key)
  if @known_text == text { return none }
  @known_text = copy text
  plan_text.read(text)
}

// Returns false if the browser's storage is full or turned off.
pub fn keep(plan: Plan) -> Bool {
  claim before Storage.set(_, key, _) { key == draft_key }

  text = plan_text.write(plan)
  if not Storage.set(:local, draft_key, text) { return false }
  @known_text = text
  true
}
