import ./family

fn fill(edit day: Day) {
  while day.saying() is none { day.advance(50, true) }
}

test "a day has five meals, each with a larger sponge" {
  var day = Day(each(1, 2, 3))
  for _ in 0..7 {
    fill(edit day)
    day.advance(5000, true)
    day.serve_next_meal()
    day.serve_next_meal()
  }

  expect day.sayings.map(said => said.words.size) == [5, 7, 9, 11, 14]
  expect day.meal == :midnight and day.next_meal() is none
}

test "the talk never runs out or piles up, and everyone has a turn" {
  var day = Day(each(1, 2, 3)), turns = Map<Int, family.Speaker>()
  for _ in 0..1000 {
    day.advance(30, false)
    expect 3 <= day.round.air.bubbles.size <= 30
    if day.round.air.passing() is some(bubble) and bubble.begins_remark {
      turns[bubble.start] = bubble.word.speaker
    }
  }

  expect day.round.sponge.words.is_empty()
  for five in turns.values()[..20].chunks(5) { expect Set.of(five).size == 5 }
}
