import ./helpers { said_by }

// The words lie at 330 to 400, 418 to 516, 534 to 604, and then 692 to 762 and 780 to 850.
fn chatter() -> Air {
  var air = Air()
  air.say(said_by(:gran, "the goose bit"))
  air.say(said_by(:pip, "Dad hid"))
  air
}

test "the sponge wrings out the stretches that it was held for" {
  var air = chatter(), sponge = Sponge(4)
  air.drift_into(edit sponge, 533)
  air.drift(230)
  air.drift_into(edit sponge, 17)
  expect sponge.wring() == said_by(:gran, "the goose") + said_by(:pip, "hid")
  expect sponge.room() == 4
}

test "a word is only taken once, however often the button is pressed" {
  var air = chatter(), sponge = Sponge(4)
  air.drift(330)
  expect air.passing()?.word.text == "the"
  for _ in 0..3 { air.drift_into(edit sponge, 0) }
  expect family.texts(sponge.words) == ["the"]
  expect air.passing() is none
}

test "a tap catches a word from its first edge to its last, and nothing in a gap" {
  (position, caught) = each((329, ""), (330, "the"), (400, "the"), (401, ""), (418, "goose"))
  var air = chatter(), sponge = Sponge(4)
  air.drift(position)
  air.drift_into(edit sponge, 0)
  expect sponge.words == said_by(:gran, caught)
}

test "a full sponge leaves the rest in the air" {
  var air = chatter(), sponge = Sponge(2)
  air.drift_into(edit sponge, 600)
  expect family.texts(sponge.words) == ["the", "goose"]
  expect air.passing()?.word.text == "bit"
}

test "what's absorbed doesn't depend on the frame rate" (steps: List<u8>) {
  var smooth = chatter(), sipper = Sponge(9), jerky = chatter(), gulper = Sponge(9)
  for step in steps { smooth.drift_into(edit sipper, step) }
  jerky.drift_into(edit gulper, steps.sum(step => Int(step)))
  expect sipper.words == gulper.words
}
