test "a verb in the present agrees with its subject, and one in the past goes with any" {
  forms = conjugate("eat eats ate,\nhide hides hid")
  expect forms.singular == ["eats", "hides", "ate", "hid"]
  expect forms.plural == ["eat", "hide", "ate", "hid"]
  expect forms.first_person == ["eat", "hide", "ate", "hid"]
  expect forms.bare == ["eat", "hide"]
}

test "a word can be of several kinds" {
  expect words_of(:plural_noun).has("ducks") and words_of(:intransitive(:singular)).has("ducks")
  expect not words_of(:noun).has("ducks")
}

test "nothing that can follow 'a' begins with a vowel, since the grammar has no 'an'" {
  for word in nouns + adjectives + intensifiers { expect not "aeiou".has(word[0]) }
}
