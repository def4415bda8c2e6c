// What a link holds, and how it's written after the link's "#". That has no character that needs
// an escape, and it ends in a word, so that a link that's been cut short is never taken for
// another.
import codec
import ./own { Name }
import ./plan { Plan }
import ./plan_text

pub data Invitation { name: Name, plan: Plan }

pub type BadLink = cut_short | unreadable

pub fn Invitation.write(self) -> Text {
  "village.{codec.base64_url(@name.bytes)}.{plan_text.write(@plan)}"
}

pub fn Invitation.read(text: Str) -> Invitation {
  if read_whole(text) is some(invitation) { return invitation }
  begins_well = text.starts_with("village.") or "village.".starts_with(text)
  fail if begins_well and not text.contains("-end") {
    BadLink.cut_short
  } else {
    BadLink.unreadable
  }
}

fn read_whole(text: Str) -> Invitation? {
  (encoded, map) = (try text.strip_prefix("village.")).cut('.')
  bytes = try codec.from_base64_exact(encoded, codec.base64_url_safe)
  Invitation { name: try own.name_from(try bytes.utf8()), plan: try plan_text.read(try map) }
}
