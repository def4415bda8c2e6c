import ./building { at, mile, muddle, painted, plus, wagon }

const ground_of_mile = "{"g".repeat(90)}{"l".repeat(18)}{"g".repeat(108)}"

test "a plan is written in the letters that saved villages and links already use" {
  var plan = plus(mile(), [
    wagon(10, 6),
    :prop(:gate(at(12, 5), :south)),
    :prop(:signpost(at(9, 7), at(10, 6), :north)),
  ])

  for column, ground in [Ground.pond, :wall, :tree, :house] {
    plan.paint(at(column + 1, 1), ground)
  }

  expect write(plan) == "pwth{ground_of_mile[4..]}-Wjf-Sigjfn-Gles-Rbfe-Xrf-end"
}

test "any plan reads back the same" (seed: u16) { expect read(write(muddle(seed))) == muddle(seed) }

test "text that's cut short anywhere can't be read" {
  text = write(muddle(each(1, 2)))
  for size in 0..text.size { expect read(text[..size]) is none }
}

test "text can't give a piece that doesn't fit, or a second rig" {
  expect read("{ground_of_mile}-Rbfe-Xrf-end") == mile()
  pieces =
    each("Wjf-Wjf", "Gjfn", "Wjm", "Wzz", "Sjdjfe", "Rbfs", "Rbfe-Rcfe", "Rofe-Xrf", "Xjf", "", "é")
  expect read("{ground_of_mile}-{pieces}-end") is none
}

test "damaged text is never read as the same plan" (seed: u8, place: u16, letter: Char) {
  text = write(muddle(seed))
  index = Int(place) % text.size
  damaged = "{text[..index]}{letter}{text[index + 1..]}"
  expect (read(damaged) == muddle(seed)) == (damaged == text)
}
