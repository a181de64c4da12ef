import ./helpers { said_by }

test "parroting one person earns ten a word" {
  expect Saying(said_by(:gran, "the vicar ate my teeth"), "cat").points() == 50
}

test "each speaker multiplies the points, and counts once" {
  words = said_by(:gran, "the vicar") + said_by(:pip, "ate") + said_by(:gran, "my teeth")
  expect Saying(words, "cat").points() == 100
  expect Saying(words, "vicar").points() == 180
  expect Saying(words, "cat").text() == "The vicar ate my teeth."
}

test "a deeper clause earns more than one alongside" {
  expect Saying(said_by(:zoe, "geese who yodel bit nuns who knit"), "cat").points() == 130
  expect Saying(said_by(:zoe, "geese who bit nuns who knit yodel"), "cat").points() == 160
}

test "a muddle earns nothing, and says whether room was the trouble" {
  clumsy = Saying(said_by(:dad, "the geese sneezes again"), "cat")
  expect clumsy.outcome == :muddle(2, :wrong_word) and clumsy.points() == 0
  expect clumsy.text() == "the geese sneezes again…"
  expect Saying(said_by(:dad, "Gran wept because Dad"), "cat").outcome == :muddle(2, :out_of_room)
  expect Saying(said_by(:dad, "Gran bit the"), "cat").outcome == :muddle(2, :out_of_room)
}

// Each "buttered" seems to finish a clause, until "soggy" shows that they were all adjectives.
test "room is blamed however many more words the sentence needed" {
  levels = each(3..=9)
  text = "geese who ".repeat(levels) + "knew " + "buttered ".repeat(levels - 1) + "soggy peas"
  expect Saying(said_by(:dad, text), "cat").outcome == :muddle(3 * levels, :out_of_room)
}

// This can also be read as "geese, like Gran who knows Dad, sneezed".
test "a clause inside a clause is paid for, even if the words have a flatter reading" {
  expect Saying(said_by(:zoe, "geese like Gran who knows Dad sneezed"), "cat").points() == 160
}

fn saying_of(text: Str) -> Saying { Saying(said_by(:zoe, text), "cat") }

test "a pair that's a subject may begin with a pronoun, and is plural" {
  expect saying_of("you and I eloped again").points() == 50
  expect saying_of("you and I am soggy").outcome == :muddle(3, :wrong_word)
  expect saying_of("me and Gran eloped again").outcome == :muddle(0, :wrong_word)
  expect saying_of("Gran knows you and I eloped again").points() == 100
}

test "a question may ask for the object" {
  for (text, written) in [
    ("who can you trust today", "Who can you trust today?"),
    ("who can you never trust", "Who can you never trust?"),
  ] {
    expect saying_of(text).points() == 50 and saying_of(text).text() == written
  }

  expect saying_of("who can you sneeze today").outcome == :muddle(3, :wrong_word)
  expect saying_of("why can you trust today").outcome == :muddle(4, :wrong_word)
}

test "what someone knows may be who did something, which is hearsay and not a question" {
  knows = saying_of("Gran knows who sneezed loudly")
  expect knows.points() == 80 and knows.text() == "Gran knows who sneezed loudly."
  expect knows.outcome is :sense(shape, _)
    and shape.clauses == [outline.Clause { role: :reported, from: 2, to: 5, depth: 1 }]
  expect saying_of("Mum says Gran knows who sneezed loudly").points() == 160
  expect saying_of("Gran hopes who sneezed loudly").outcome == :muddle(2, :wrong_word)
  expect saying_of("the soggy goose knows who").outcome == :muddle(4, :out_of_room)
}

fn cut_short(text: Str, capacity: Size) -> Saying {
  words = said_by(:zoe, text)
  Saying(words, "cat", spare: capacity - words.size)
}

test "a sentence that leaves the sponge part empty is scored as usual" {
  expect cut_short("the goose sneezed", 7).points() == 30
  expect cut_short("the goose sneezed", 7).text() == "The goose sneezed."
  expect cut_short("Gran knows who sneezed", 7).points() == 70
  expect cut_short("duck", 14).points() == 10
}

test "a muddle that was cut short is marked by the sponge's full room" {
  (text, capacity, at, trouble) = each(
    ("", 5, 0, Trouble.out_of_talk),
    ("the soggy goose", 7, 3, Trouble.out_of_talk),
    ("the goose sneezed because", 7, 4, Trouble.out_of_talk),
    ("the goose sneezed because", 6, 4, Trouble.out_of_talk),
    ("the goose sneezed because", 5, 3, Trouble.out_of_room),
    ("the goose sneeze loudly", 7, 2, Trouble.wrong_word),
    ("the goose sneeze", 7, 2, Trouble.wrong_word),
  )
  expect cut_short(text, capacity).outcome == :muddle(at, trouble)
  expect cut_short(text, capacity).points() == 0
}

test "a sentence without hints earns 50 more, before the speakers multiply it" {
  knows = said_by(:gran, "Gran knows") + said_by(:pip, "who") + said_by(:dad, "sneezed loudly")
  goose = said_by(:mum, "the goose") + said_by(:zoe, "sneezed loudly today")
  for (words, topic, spare, aided, unaided) in [
    (said_by(:zoe, "you and I eloped again"), "cat", 0, 50, 100),
    (knows, "cat", 0, 240, 390),
    (goose, "goose", 0, 180, 280),
    (said_by(:zoe, "the goose sneezed"), "cat", 4, 30, 80),
    (said_by(:zoe, "duck"), "cat", 13, 10, 60),
  ] {
    expect Saying(words, topic, spare: Size(spare)).points() == aided
    expect Saying(words, topic, spare: Size(spare), is_unaided: true).points() == unaided
  }
}

test "a muddle without hints still earns nothing" {
  clumsy = Saying(said_by(:zoe, "the goose sneeze loudly today"), "cat", is_unaided: true)
  expect clumsy.outcome == :muddle(2, :wrong_word) and clumsy.points() == 0
  expect Saying([], "cat", spare: 5, is_unaided: true).points() == 0
}
