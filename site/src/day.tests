import json
import ./diary { Diary }
import ./family
import ./hints

pub fn fill(edit day: Day) {
  while day.saying() is none { day.advance(50, true) }
}

test "a day has five meals, each with a larger sponge" {
  var day = Day(each(1, 2, 3))
  for _ in 0..7 {
    fill(edit day)
    day.advance(5000, true)
    day.serve_next_meal()
    day.serve_next_meal()
  }

  expect day.sayings.map(said => said.words.size) == [5, 7, 9, 11, 14]
  expect day.meal == :midnight and day.next_meal() is none
}

test "the talk never runs out or piles up, and everyone has a turn" {
  var day = Day(each(1, 2, 3)), turns = Map<Int, family.Speaker>()
  for _ in 0..1000 {
    day.advance(30, false)
    expect 3 <= day.round.air.bubbles.size <= 30
    if day.round.air.passing() is some(bubble) and bubble.begins_remark {
      turns[bubble.start] = bubble.word.speaker
    }
  }

  expect day.round.sponge.words.is_empty()
  for five in turns.values()[..20].chunks(5) { expect Set.of(five).size == 5 }
}

fn reloaded(day: Day) -> Day {
  diary = json.try_decode<Diary>(json.encode(Diary.of(day))) else panic("it reads back")
  diary.checked_day() else panic("it's a day")
}

fn talk_of(day: Day) -> List<Word> { day.round.air.bubbles.map(bubble => bubble.word) }

test "a day that's reloaded after every word keeps them all, and its talk never starts over" {
  seed = u32(each(0, 1, 4_294_967_295))
  var day = Day(seed), topics = List<Text>()
  for meal in Meal.all {
    var soaked = List<Word>(), talks: List<List<Word>> = [talk_of(day)]
    while day.saying() is none {
      while day.round.air.passing() is none { day.advance(50, false) }
      soaked.push(day.round.air.passing()?.word else panic("a word is passing"))
      day.advance(0, true)
      back = reloaded(day)
      expect back.meal == meal and back.sayings == day.sayings
      expect (back.saying()?.words else back.round.sponge.words) == soaked
      if back.saying() is none { expect not talks.has(talk_of(back)) }
      talks.push(talk_of(back))
      day = back
    }

    topics.push(day.round.topic)
    day.serve_next_meal()
  }

  var rng = random.new(seed)
  expect topics == remarks.pick_topics(5, edit rng)
}

test "seconds have the same topic and new remarks, and there are three a day" {
  var day = Day(each(1, 2, 3)), talks: List<List<Word>> = [talk_of(day)]
  topic = day.round.topic
  for left in [2, 1, 0] {
    fill(edit day)
    day.serve_seconds()
    day.serve_seconds()
    expect day.seconds_left == left and day.saying() is none and day.round.sponge.words.is_empty()
    expect day.meal == :breakfast and day.round.topic == topic and not talks.has(talk_of(day))
    talks.push(talk_of(day))
  }

  fill(edit day)
  day.serve_seconds()
  expect day.saying() is not none
  day.serve_next_meal()
  fill(edit day)
  day.serve_seconds()
  expect day.saying() is not none and day.sayings.size == 2
}

test "seconds of the last meal leave the day unfinished until they're wrung" {
  var day = Day(1)
  for _ in Meal.all {
    fill(edit day)
    day.serve_next_meal()
  }

  expect not day.is_under_way()
  day.serve_seconds()
  expect day.is_under_way() and reloaded(day).is_under_way()
  fill(edit day)
  expect not day.is_under_way()
}

pub type Move = soak_anything | follow_stars | seconds | next_meal | reload

// The model keeps every helping, and looks for each meal's best afresh.
test "each meal's best helping counts, and the earlier on a tie" (seed: u8, moves: [Move; 12]) {
  set_time_limit(2m)
  var day = Day(seed), helpings: List<List<Saying>> = [[]], seconds = 0, is_wrung = false
  for move in moves {
    match move {
      :soak_anything | :follow_stars if not is_wrung => {
        if move == :follow_stars { follow_the_stars(edit day) } else { fill(edit day) }
        helpings[helpings.size - 1].push(day.saying() else panic("it's been wrung"))
        is_wrung = true
      }
      :seconds => {
        day.serve_seconds()
        if is_wrung and seconds < 3 { (seconds, is_wrung) = (seconds + 1, false) }
      }
      :next_meal => {
        day.serve_next_meal()
        if is_wrung and helpings.size < 5 {
          helpings.push([])
          is_wrung = false
        }
      }
      else => day = reloaded(day)
    }

    best = helpings.filter_map(
      meal => meal.first_where(said => meal.all(other => other.points() <= said.points()))
    )
    expect day.sayings == best and day.points() == best.sum(said => said.points())
    expect day.seconds_left == 3 - seconds
    expect day.saying() == if is_wrung { helpings[helpings.size - 1].last() } else { none }
  }
}

fn follow_the_stars(edit day: Day) {
  while day.saying() is none {
    day.advance(60, false)
    bubble = day.round.air.passing() else continue
    if hints.fits_next(day.round.sponge, bubble.word.text) { day.advance(0, true) }
  }
}

type Step = let_pass(u8) | soak(u8) | reload

test "a menu's words come in the same order, whatever the pace, soaking, seconds and reloads" (
  number: Number,
  steps: [Step; 40],
) {
  set_time_limit(2m)
  var day = Day.of_menu(number)
  for (meal, takes_seconds) in [
    (Meal.breakfast, true),
    (Meal.breakfast, false),
    (Meal.lunch, false),
  ] {
    talk = talk_at(meal, number)
    var reached = List<Word>(), soaked = List<Word>(), after_last_soaked = 0, last_start = 0

    // Once the steps are used up, the rest of the talk is let past.
    for step in steps.list() + List.filled(1000, Step.let_pass(59)) {
      if day.saying() is not none { break }
      if step == :reload {
        day = reloaded(day)
        reached.truncate(after_last_soaked)
        last_start = 0
        continue
      }

      // No stride is as long as a word, so each word is seen.
      if step is :let_pass(stride) | :soak(stride) { day.advance(stride % 60, false) }
      bubble = day.round.air.passing() else continue
      if bubble.start != last_start { reached.push(bubble.word) }
      last_start = bubble.start
      if step is :soak(_) {
        day.advance(0, true)
        soaked.push(bubble.word)
        after_last_soaked = reached.size
      }
    }

    expect day.saying()?.words == soaked and reloaded(day).saying() == day.saying()
    expect reached == if soaked.size == meal.capacity { talk[..after_last_soaked] } else { talk }
    if takes_seconds { day.serve_seconds() } else { day.serve_next_meal() }
  }
}

test "a menu's talk runs out just when its last word has passed or been soaked" {
  var day = Day.of_menu(42)
  last = day.round.air.bubbles.last() else panic("there's talk")
  day.advance(last.end, false)
  expect day.saying() is none and day.round.air.remarks_left() == 0
  is_soaked = each(false, true)
  day.advance(if is_soaked { 0 } else { 1 }, is_soaked)
  expect day.saying()?.words == if is_soaked { [last.word] } else { List<Word>() }
}

test "a reload in the middle of a remark leaves as many remarks to come" {
  var day = Day.of_menu(42)
  expect day.round.air.remarks_left() == 10
  day.advance(330, true)
  expect day.round.air.remarks_left() == 9 and reloaded(day).round.air.remarks_left() == 9
}

// Friends compare menus across releases, so think twice before a change that alters this figure.
// The patterns, the dictionary, the grammar and Stet's random numbers all bear on it.
test "the first hundred menus have the topics and the talk that they've always had" {
  set_time_limit(2m)
  var digest: u32 = 0
  for number in 1..=100 {
    for meal in Meal.all {
      talk = talk_at(meal, Number(number))
      expect talk.any(word => word.text == topic_at(meal, u32(number)))
      for byte in json.encode((topic_at(meal, u32(number)), talk)).bytes {
        digest = digest *% 31 +% u32(byte)
      }
    }
  }

  expect digest == 3_058_548_002
}

type Play = soak_star | switch_hints | let_pass | reload

// The model knows nothing of spells. It watches the hints at every moment.
test "a helping earns the bonus just when hints were off from its first word" (
  seed: u8,
  is_a_menu: Bool,
  plays: [Play; 24],
) {
  set_time_limit(2m)
  var day = if is_a_menu { Day.of_menu(Number(Int(seed) + 1)) } else { Day(seed) }
  var spell: Spell? = 0, spells = 0, was_aided = false
  for play in plays.list() + List.filled(5, Play.soak_star) {
    match play {
      :soak_star => soak_a_star(edit day, spell)
      :switch_hints => {
        spells += 1
        spell = if spell is none { u32(spells) } else { none }
      }
      :let_pass => day.advance(90, false, spell)
      :reload => day = reloaded(day)
    }

    if day.saying() is some(said) {
      plain = Saying(said.words, said.topic, spare: said.spare).points()
      is_earned = plain > 0 and not was_aided and spell is not none
      people = Set.of(said.words.map(word => word.speaker)).size
      expect said.points() == plain + (if is_earned { 50 * people } else { 0 })
      expect reloaded(day).saying() == said and reloaded(day).sayings == day.sayings
      if day.seconds_left > 0 { day.serve_seconds() } else { day.serve_next_meal() }
      if day.saying() is not none { break }
      was_aided = false
    } else {
      if spell is none and not day.round.sponge.words.is_empty() { was_aided = true }
      expect day.round.can_earn_bonus(spell) == (spell is not none and not was_aided)
    }
  }
}

fn soak_a_star(edit day: Day, spell: Spell?) {
  while day.saying() is none {
    if day.round.air.passing() is some(bubble)
        and hints.fits_next(day.round.sponge, bubble.word.text) {
      return day.advance(0, true, spell)
    }

    day.advance(60, false, spell)
  }
}
