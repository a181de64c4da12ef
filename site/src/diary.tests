import ./day { Move, fill }
import ./helpers { said_by }

test "a diary that no day could have written gives none" {
  (meal, wrung, soaked, is_a_day) = each(
    (Meal.lunch, "5", 6, true),
    (Meal.lunch, "5 7", 0, true),
    (Meal.lunch, "5", 7, false),
    (Meal.lunch, "", 0, false),
    (Meal.lunch, "4", 0, false),
    (Meal.lunch, "0", 0, false),
    (Meal.lunch, "5 7", 1, false),
    (Meal.lunch, "5 7 9", 0, false),
    (Meal.midnight, "5 7 9 11 14 14", 0, false),
  )
  word = Word { text: "geese", speaker: :pip }
  sayings =
    wrung.words().list().map(size => List.filled(size.to_int() else panic("it's a number"), word))
  diary = Diary { seed: 1, meal, wrung: sayings, soaked: List.filled(soaked, word) }
  expect (diary.checked_day() is not none) == is_a_day
}

test "a diary whose latest helping makes no sense gives none" {
  five = said_by(:pip, "geese geese geese geese geese")
  (meals_wrung, soaked, retry, is_a_day) = each(
    (1, 4, Retry.unfinished, true),
    (1, 5, Retry.unfinished, false),
    (0, 0, Retry.unfinished, false),
    (1, 0, Retry.outdone(five), true),
    (1, 1, Retry.outdone(five), false),
    (0, 0, Retry.outdone(five), false),
    (1, 0, Retry.outdone(five[..4]), false),
  )
  wrung = List.filled(meals_wrung, five)
  diary = Diary { seed: 1, meal: :breakfast, wrung, soaked: five[..soaked], seconds_left: 2, retry }
  expect (diary.checked_day() is not none) == is_a_day
}

test "a menu's diary that no day could have written gives none" {
  word = Word { text: "geese", speaker: :pip }
  sound = Diary { seed: 42, menu: 42, meal: :lunch, wrung: [[]], soaked: [word], heard: 3 }
  expect sound.checked_day() is not none
  for damaged in [
    Diary { ..sound, seed: 43 },
    Diary { ..sound, heard: 999 },
    Diary { ..sound, soaked: [] },
    Diary { ..sound, wrung: [List.filled(6, word)] },
    Diary { ..sound, menu: none, heard: 0 },
    Diary { ..sound, menu: none, wrung: [List.filled(5, word)] },
  ] {
    expect damaged.checked_day() is none
  }
}

test "a diary with a bonus for a helping that isn't there gives none" {
  five = said_by(:pip, "you and I eloped again")
  sound = Diary { seed: 1, meal: :lunch, wrung: [five], soaked: five[..1], begun_in: 7 }
  expect Diary { ..sound, unaided: [true, false, false, false, false] }.checked_day()?.points()
    == 100
  for damaged in [
    Diary { ..sound, unaided: [false, true, false, false, false] },
    Diary { ..sound, is_outdone_unaided: true },
    Diary { ..sound, soaked: [] },
  ] {
    expect damaged.checked_day() is none
  }
}

test "a day that was saved before there were seconds has three" {
  diary = json.try_decode<Diary>(`{"seed": 1, "meal": "breakfast", "wrung": [], "soaked": []}`)
  expect (diary else panic("it reads back")).checked_day()?.seconds_left == 3
}

test "in a day that was saved before there was a bonus, only a helping still to fill can earn it" {
  five = json.encode(said_by(:pip, "you and I eloped again"))
  one = json.encode(said_by(:pip, "you"))
  soaked = each(one, "[]")
  text = `{"seed": 1, "meal": "lunch", "wrung": [` + five + `], "soaked": ` + soaked + "}"
  diary = json.try_decode<Diary>(text) else panic("it reads back")
  day = diary.checked_day() else panic("it's a day")
  expect day.points() == 50 and day.round.can_earn_bonus(0) == (soaked == "[]")
}

test "seconds that are still being soaked are saved as they always were" {
  var day = Day(1)
  fill(edit day)
  day.serve_seconds()
  saved = json.encode(Diary.of(day))
  expect saved.contains(`"retry":"soaking"`) and opens(saved)
}

fn opens(saved: Str) -> Bool {
  diary = json.try_decode<Diary>(saved) else return false
  diary.checked_day() is not none
}

test "a saved sponge may hold any word in the dictionary" (kind: dictionary.Kind) {
  for word in dictionary.words_of(kind) {
    expect opens(json.encode(Diary {
      seed: 1,
      meal: :breakfast,
      wrung: [],
      soaked: said_by(:pip, word),
    }))
  }
}

test "a day that was played opens, but not once any one of its words is damaged" (
  seed: u32,
  moves: [Move; 6],
  which: u8,
  junk: Text,
) {
  var day = Day(seed)
  for move in moves {
    match move {
      :seconds => day.serve_seconds()
      :next_meal => day.serve_next_meal()
      :soak_anything => fill(edit day)
      else => day.advance(400, true)
    }
  }

  day.advance(400, true)
  saved = json.encode(Diary.of(day))
  expect opens(saved)

  field = `"text":`
  pieces = saved.split_text(field).list().map(piece => Text(piece))
  at = 1 + Int(which) % (pieces.size - 1)
  (quoted, some(rest)) = pieces[at].cut(',') else panic("a speaker follows")
  word = json.try_decode<Text>(quoted) else panic("it's a string")
  other_case = if word == word.lower_ascii() { word.upper_ascii() } else { word.lower_ascii() }

  // None of the game's words has a q at its end.
  for damaged in ["", " {word}", "{word} {word}", "{word}.", other_case, "{junk}q"] {
    changed = pieces[..at] + ["{json.encode(damaged)},{rest}"] + pieces[at + 1..]
    expect not opens(changed.join(field))
  }
}
