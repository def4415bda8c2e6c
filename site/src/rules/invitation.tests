import ./building { mile, muddle }

test "any name and plan read back the same, from text that needs no escapes" (
  typed: Text,
  seed: u8,
) {
  invitation = Invitation { name: own.name_from(typed) else return, plan: muddle(seed) }
  text = invitation.write()
  expect Invitation.read(text) == invitation
  expect text.bytes.all(letter => letter is 'a'..='z' | 'A'..='Z' | '0'..='9' | '-' | '_' | '.')
}

test "a link is written as those that are already out there are, and any cut is noticed" {
  text = Invitation { name: "Ŵ & <b>#1?", plan: mile() }.write()
  expect text == "village.xbQgJiA8Yj4jMT8.{plan_text.write(mile())}"
  for size in 1..text.size { expect Invitation.read(text[..size]) fails BadLink.cut_short }
}

test "a link can't be read if its name is empty, too long or not text, or its map is bad" {
  map = plan_text.write(mile())
  name = each("", "IA", "_w", "%", codec.base64_url("a".repeat(31)))
  for text in ["village.{name}.{map}", "village.QQ.x{map}", "village.QQ.{map}.", "top"] {
    expect Invitation.read(text) fails BadLink.unreadable
  }
}
