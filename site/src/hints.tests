import ./day { Meal }
import ./helpers { said_by }
import ./round { Round }

fn holding(text: Str, capacity: sponge.Capacity) -> Sponge {
  var soaked = Sponge(capacity)
  for word in said_by(:dad, text) {
    if not soaked.is_full() { soaked.absorb(word) }
  }

  soaked
}

test "suggestions agree with the subject, and mind the room that's left" {
  expect suggestions(holding("those", 5)) == ["a noun like “geese”", "an adjective like “soggy”"]
  expect suggestions(holding("those", 3)) == ["a noun like “geese”"]
  expect suggestions(holding("those geese", 3)) == ["a verb like “sneeze”"]
  expect suggestions(holding("Gran sneezed", 3)) == ["an adverb like “again”"]
  expect suggestions(holding("why", 5)) == ["a verb like “does”"]
  expect suggestions(holding("why am", 5)) == ["a pronoun like “I”"]
  expect suggestions(holding("those goose", 9)).is_empty()
}

test "following the hints always leads to a sentence, with advice at each step" {
  seed = each(0..8)
  var round = Round(each(Meal.all).capacity, "goose", seed)
  for _ in 0..5000 {
    _ = round.advance(60, false)
    bubble = round.air.passing() else continue
    if not fits_next(round.sponge, bubble.word.text) or bubble.start % 3 == 0 { continue }
    expect not suggestions(round.sponge).is_empty()
    if round.advance(0, true) is some(wrung) {
      expect wrung.outcome is :sense(_, _)
      return
    }
  }

  panic("the words that were needed never came")
}

const assorted_words = """
  why who if so is am don't will I they Gran the a those that very soggy goose geese gravy be smell
  says tickled sneezed never in and
  """

test "there's advice for every short beginning that isn't spoiled" {
  set_time_limit(8m)
  words = helpers.words_in(assorted_words)
  for capacity in 4..=6 {
    for first in words {
      for second in words + [""] {
        for third in words + [""] {
          soaked = holding("{first} {second} {third}", capacity)
          expect suggestions(soaked).is_empty() == is_spoiled(soaked)
        }
      }
    }
  }
}

test "the stars and the advice lead through pairs, and questions for the object or inside a sentence" {
  expect fits_next(holding("you", 4), "and") and not fits_next(holding("you", 3), "me")
  expect suggestions(holding("who can you", 4)) == ["a verb like “tickle”"]
  expect suggestions(holding("Gran knows who", 4)) == ["a verb like “sneezes”"]
  expect fits_next(holding("Gran knows", 4), "what")
    and not fits_next(holding("Gran knows", 3), "what")
  expect not fits_next(holding("Gran hopes", 4), "what")

  for text in [
    "she and we and I eloped",
    "what do you and I never hear",
    "forget what knew who hid",
  ] {
    words = helpers.words_in(text)
    for count in 0..words.size {
      for capacity in count + 1..=14 {
        soaked = holding(words[..count].join(" "), capacity)
        expect suggestions(soaked).is_empty() == is_spoiled(soaked)
        if capacity >= words.size { expect fits_next(soaked, words[count]) }
      }
    }
  }
}
