import ./helpers { words_in }

// Gives the text back, with brackets round the word that's marked, if one is.
fn marked(text: Str) -> Text {
  var words = words_in(text)
  if judge(words) is :rejected(at) { words[at] = "[{words[at]}]" }
  words.join(" ")
}

test "a sentence is accepted, however silly" {
  text = each(
    "duck",
    "the teapot married my lawnmower",
    "I am a very soggy wizard",
    "the vicar and I are under some gravy",
    "that is soggy and rather purple",
    "never trust a crumpet that yodels",
    "please don't butter the moon again",
    "why does the void smell like soup",
    "who pickled the slippers that I just ate",
    "if Gran sneezes the shed will explode but Dad won't weep",
    "Mum says that Dad thinks I ate the homework",
    "the goose that the vicar that Gran tickled bit fainted",
    "the trombone you licked is haunted",
    "pickles pickle pickles that pickles pickle",
  )
  expect marked(text) == text
}

test "a muddle is marked at the first word that nothing could mend" {
  text = each(
    "[me] ate the toast",
    "the [the] goose sneezed again",
    "the geese [sneezes] in the shed",
    "the goose [sneeze] in the shed",
    "I [is] a tiny pirate",
    "Gran tickled [she] in the shed",
    "a [slippers] ate the moon",
    "Dad will [sneezed] again today",
    "Gran ate the [zeppelin] again",
    "Dad tickled the [tickled] the",
  )
  expect marked(text.replace("[", "").replace("]", "")) == text
}

test "a sentence that runs out of room is marked where it took on too much" {
  text = each(
    "Gran tickled the [very] soggy",
    "Gran tickled the soggy [purple]",
    "the goose sneezed [because] Dad",
    "the soggy goose [who] sneezed",
    "[if] Gran sneezes",
  )
  expect marked(text.replace("[", "").replace("]", "")) == text
}
