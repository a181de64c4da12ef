import ./helpers { words_in }

fn outline_of(text: Str) -> Outline {
  :accepted(readings) = checker.judge(words_in(text)) else panic("that isn't a sentence")
  Outline(readings[0], words_in(text))
}

test "a sentence is punctuated by what it is" {
  written = each(
    "The goose fainted.",
    "Honestly, if the shed leaks, we must elope.",
    "Never trust a crumpet!",
    "Can frogs yodel?",
    "Who licked the moon?",
  )
  text = written.lower_ascii().replace(",", "")
  plain = text[..text.size - 1]
  expect outline_of(plain).punctuate(words_in(plain)) == written
}

test "a clause inside a clause is deeper" {
  expect outline_of("Mum says the goose that Dad bit fainted because it burped").clauses == [
    Clause { role: :reported, from: 2, to: 11, depth: 1 },
    Clause { role: :relative, from: 4, to: 7, depth: 2 },
    Clause { role: :dependent, from: 8, to: 11, depth: 2 },
  ]
}

test "clauses side by side aren't nested" {
  expect outline_of("Gran sneezed and Dad wept").clauses.is_empty()
  twins = outline_of("geese who yodel bit nuns who knit")
  expect twins.clauses.map(clause => (clause.from, clause.to, clause.depth))
    == [(1, 3, 1), (5, 7, 1)]
}
