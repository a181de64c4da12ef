import ./family

fn fill(edit day: Day) {
  while day.saying() is none { day.advance(50, true) }
}

test "a day has five meals, each with a larger sponge" {
  var day = Day(each(1, 2, 3))
  for _ in 0..7 {
    fill(edit day)
    day.advance(5000, true)
    day.serve_next_meal()
    day.serve_next_meal()
  }

  expect day.sayings.map(said => said.words.size) == [5, 7, 9, 11, 14]
  expect day.meal == :midnight and day.next_meal() is none
}

test "the talk never runs out or piles up, and everyone has a turn" {
  var day = Day(each(1, 2, 3)), turns = Map<Int, family.Speaker>()
  for _ in 0..1000 {
    day.advance(30, false)
    expect 3 <= day.round.air.bubbles.size <= 30
    if day.round.air.passing() is some(bubble) and bubble.begins_remark {
      turns[bubble.start] = bubble.word.speaker
    }
  }

  expect day.round.sponge.words.is_empty()
  for five in turns.values()[..20].chunks(5) { expect Set.of(five).size == 5 }
}

fn reloaded(day: Day) -> Day {
  diary = json.try_decode<Diary>(json.encode(day.diary())) else panic("it reads back")
  Day.resumed(diary) else panic("it's a day")
}

fn talk_of(day: Day) -> List<Word> { day.round.air.bubbles.map(bubble => bubble.word) }

test "a day that's reloaded after every word keeps them all, and its talk never starts over" {
  seed = u32(each(0, 1, 4_294_967_295))
  var day = Day(seed), topics = List<Text>()
  for meal in Meal.all {
    var soaked = List<Word>(), talks: List<List<Word>> = [talk_of(day)]
    while day.saying() is none {
      while day.round.air.passing() is none { day.advance(50, false) }
      soaked.push(day.round.air.passing()?.word else panic("a word is passing"))
      day.advance(0, true)
      back = reloaded(day)
      expect back.meal == meal and back.sayings == day.sayings
      expect (back.saying()?.words else back.round.sponge.words) == soaked
      if back.saying() is none { expect not talks.has(talk_of(back)) }
      talks.push(talk_of(back))
      day = back
    }

    topics.push(day.round.topic)
    day.serve_next_meal()
  }

  var rng = random.new(seed)
  expect topics == remarks.pick_topics(5, edit rng)
}

test "a diary that no day could have written gives none" {
  (meal, wrung, soaked, is_a_day) = each(
    (Meal.lunch, "5", 6, true),
    (Meal.lunch, "5 7", 0, true),
    (Meal.lunch, "5", 7, false),
    (Meal.lunch, "", 0, false),
    (Meal.lunch, "4", 0, false),
    (Meal.lunch, "0", 0, false),
    (Meal.lunch, "5 7", 1, false),
    (Meal.lunch, "5 7 9", 0, false),
    (Meal.midnight, "5 7 9 11 14 14", 0, false),
  )
  word = Word { text: "geese", speaker: :pip }
  sayings =
    wrung.words().list().map(size => List.filled(size.to_int() else panic("it's a number"), word))
  diary = Diary { seed: 1, meal, wrung: sayings, soaked: List.filled(soaked, word) }
  expect (Day.resumed(diary) is not none) == is_a_day
}
