// The proofs take `ways` as the grammar, so only these tests can tell if it changes.
import ./checker
import ./helpers { words_in }

// In each line, the first choice in the brackets makes a sentence, and none of the others does.
const contrasts = """
  honestly [Gran sneezed|]
  if Gran sneezes [hide|]
  [if|and|but|] Gran sneezes you must weep
  Gran sneezed [but|] Dad wept
  Gran sneezed [and Dad wept|and|and why is it soggy]
  [|and] Dad wept
  [sneeze|sneezes|sneezed] and Dad will weep
  [don't|doesn't|must] sneeze
  don't [sneeze|sneezes|sneezed|]

  [who|why] sneezes
  who [sneezes|sneeze|]
  honestly who [sneezes|]
  [why|who] does Gran sneeze
  [why|who] do geese sneeze
  [why|who] am I soggy
  why [are|be] geese soggy
  [does|do|let's] Gran sneeze
  [do|does|let's] we sneeze
  [do|does] I sneeze
  does [Gran|] sneeze
  does Gran [sneeze|sneezes|sneezed|]
  [is|are|am|be|sneezes|] it soggy again
  [are|is|am|be] we soggy
  [am|is|are] I soggy
  is [it soggy|it|soggy]

  [who|why|which|] can you trust
  what [does|do|is|let's|] she like
  who [do|does|are|let's] we like
  who [do|does|am|let's] I like
  who can [you|us|] tickle
  who can you [trust|trusts|trusted|sneeze|say|be|]
  who can you [never just|again|very|don't|do|can] trust
  who can you trust [today|Dad|never|and adore|and sneeze]
  who can you trust [in the shed again|in]
  who can you trust [if Dad sneezes|Dad sneezes]

  Gran [sneezes|sneeze|]
  geese [sneeze|sneezes|]
  geese [are|is|am|be] soggy
  I [am|is|are|be] soggy
  I [sneeze|sneezes|]
  [she|her|him|me|us|them|we|you|they|I] sneezes
  [they|them|us|me|him|her|she|he|it] sneeze
  [this|these] is soggy
  Gran and Dad [are|is] soggy
  Gran [and|but|because|] Dad sneeze
  Gran [and|but|because|] the geese are soggy
  Gran [and|but|because|] I are soggy
  [Gran and Dad|Gran and|and Dad|and geese|and I] sneeze
  [she|her|this|that] and Dad sneeze
  he and the geese [are|is|am] soggy
  you and I [are|is|am] soggy
  you [and|but|because|] I sneeze

  Gran wept [because Dad sneezed|because|because tickle Dad]
  Gran [says|say|sneezes] Dad snores
  geese [say|says] Dad snores
  Gran says [that|which] Dad snores
  Gran says [that Dad snores|that|that sneeze|tickle Dad]
  Gran [knows|know|hopes|says|believes|tickles] who sneezed
  geese [forget|forgets] what leaks
  I [hear|hears] who sneezes
  [understand|understands|understood] who sneezed
  Gran knows [who|which|why|] sneezed again today
  Gran knows who [sneezes|sneeze|]
  Gran knows who [will never tickle Dad|can you trust|Dad tickled]

  the goose who [sneezes|sneeze|] wept
  the geese who [sneeze|sneezes] wept
  the geese who [are|am|be] soggy wept
  geese who [are|is|am|be] soggy wept
  Gran who [sneezes|sneeze] wept
  gravy which [leaks|leak] wept
  some gravy which [leaks|leak] wept
  the goose [who|] sneezes wept
  Gran bit geese which the vicar [tickles|tickle|sneezes|] again
  Gran bit geese which nuns [tickle|tickles|] again
  Gran bit geese which I [tickle|tickles|] again
  Gran bit geese which [nuns|] tickled
  Gran bit geese which [I|me] tickled
  Gran bit geese Dad [tickles|tickle|]
  Gran bit geese she [tickles|tickle|]
  Gran bit geese we [tickle|tickles|]
  Gran bit geese I [tickle|tickles|]
  Gran bit geese [we|us|] tickled
  Gran bit geese [I|me] tickled
  gravy [which|] the vicar tickles leaks
  gravy [which|] the nuns tickle leaks
  gravy [which|] I tickle again leaks
  gravy Dad [tickles|] leaks
  gravy she [tickles|] leaks
  gravy we [tickle|] leaks
  gravy I [tickle|] leaks
  gravy which [sneezes|] is soggy
  Gran bit geese Dad [never|again|very] tickles
  Gran bit geese Dad never [tickles|tickle|]
  Gran bit geese we never [tickle|tickles]
  Gran bit geese Dad [doesn't|don't] tickle
  Gran bit geese we [don't|doesn't] tickle
  Gran bit geese Dad will [tickle|tickles|tickled|sneeze|]

  Gran [tickles|tickle|sneezes] Dad
  geese [tickle|tickles] Dad
  Gran tickled [this|these|]
  Gran tickled [me|I|we|they|she|he] and Dad
  Gran tickled Dad [and|but|because|] Mum
  Gran tickled Dad and [me|]
  Gran tickled [a|those|some|] goose
  Gran tickled [those|a|this|that|every|another] geese
  Gran tickled [some|a|every|another|these|those|eleven] gravy
  gravy [leaks|leak]
  the gravy [leaks|leak]
  the goose [leaks|leak]
  the goose [in|] the shed sneezed
  geese in [the shed|] sneezed
  soggy gravy [leaks|leak]
  [soggy|very] geese sneeze
  the [soggy purple goose|goose soggy|soggy] sneezed
  the [very|never|again|and] soggy goose sneezed
  the soggy [and|but|because] purple goose sneezed
  Gran is soggy and [purple|]

  [never|again|very] sneeze
  never [sneeze|sneezes|sneezed|]
  can Gran sneeze again and [weep|weeps|wept|]
  Gran [never|again|very] sneezes
  Gran never [sneezes|sneeze|]
  geese never [sneeze|sneezes]
  Gran [doesn't|don't] sneeze
  geese [don't|doesn't] sneeze
  Gran will [sneeze|sneezes|sneezed|]
  Gran will sneeze and [is|are|am] soggy
  geese will sneeze and [are|is] soggy
  who will sneeze and [weeps|am soggy]
  who sneezes and [weeps|weep]
  geese sneeze and [are|is] soggy
  Gran sneezes [but|because|] weeps
  Gran [looks|look|sneezes|] soggy
  geese [look|looks] soggy
  Gran [looks|look|] like soup
  geese [look|looks] like soup
  Gran looks [soggy|Dad|]
  Gran is [a goose|]
  Gran is [in the shed|in]
  Gran is [never|again|very] a goose
  Gran is never [soggy|]
  Gran sneezed [again today|never|very|Dad]
  Gran sneezed in the shed [again|soggy]

  I never [sneeze|sneezes]
  I [don't|doesn't] sneeze
  I sneeze and [am|are|is] soggy
  I [say|says] Dad snores
  I [tickle|tickles] Dad
  I [look|looks] soggy
  I [look|looks] like soup
  [say|says|said] Dad snores
  [tickle|tickles|tickled] Dad
  [look|looks|looked] soggy
  [look|looks|looked] like soup
  [be|is|are] soggy
  """

fn contrast_lines() -> List<Str> { contrasts.lines().filter(line => not line.is_blank()) }

// A line's words with each of its choices, beginning with the right one.
fn choices_in(line: Str) -> List<List<Text>> {
  (before, some(rest)) = line.cut('[') else panic("a line has brackets")
  (choices, some(after)) = rest.cut(']') else panic("its brackets are closed")
  choices.split('|').list().map(choice => words_in("{before}{choice}{after}"))
}

test "each sentence is accepted, and its near misses aren't" {
  for line in contrast_lines() {
    choices = choices_in(line)
    expect choices.filter(words => checker.judge(words) is :accepted(_)) == choices[..1]
  }
}

test "of the pronouns, just six can begin a pair that's a subject" {
  pronouns = words_in("she he it we they you I me him her us them this that")
  expect pronouns.filter(word => checker.can_complete(words_in("why do {word} and Gran sneeze"), 0))
    == words_in("she he it we they you")
}

// Every part that a sentence can have.
fn all_parts() -> List<Part> {
  var parts: List<Part> = [:sentence], done = 0
  while done < parts.size {
    for part in ways(parts[done]).flatten() {
      if not parts.has(part) { parts.push(part) }
    }

    done += 1
  }

  parts
}

test "every way has an example among the contrasts" {
  var unused = all_parts().flat_map(part => ways(part).map(way => (part, way)))
  for line in contrast_lines() {
    :accepted(readings) = checker.judge(choices_in(line)[0]) else continue
    var pending: List<Part> = [:sentence]
    for way in readings[0] {
      unused.retain(other => other != (pending[0], way))
      pending = way.filter(part => part is not :word(_)) + pending[1..]
    }
  }

  expect unused == []
}

// A word that's listed under the wrong kind would loosen the grammar as much as a wrong way.
test "of all the game's words, just these fill each blank" {
  (frame, expected) = each(
    ("_ am soggy", "I"),
    ("_ goose sneezes", "a another every her his my our that the this your"),
    ("_ am I soggy", "anyway apparently frankly honestly how please so well when why"),
    ("why _ I soggy", "am was"),
    ("why _ she soggy", "is isn't was"),
    ("why _ we soggy", "are aren't were"),
    ("why _ she sneeze", "can can't did didn't does doesn't might must should will won't"),
    ("why _ we sneeze", "can can't did didn't do don't might must should will won't"),
    ("why _ I sneeze", "can can't did didn't do don't might must should will won't"),
    ("I wept _ I wept", "and because but if so unless until when while"),
    ("she _ what leaks", "forgets forgot heard hears knew knows understands understood"),
    ("we _ what leaks", "forget forgot hear heard knew know understand understood"),
    ("can we _ what leaks", "forget hear know understand"),
    ("I wept _ me", "behind for in like near on under with without"),
  )
  vocabulary = all_parts().flat_map(part => if part is :word(kind) { words_of(kind) } else { [] })
  fitting =
    Set.of(vocabulary.filter(word => checker.can_complete(words_in(frame.replace("_", word)), 0)))
  expect fitting == Set.of(words_in(expected))
}

// How many readings say these parts in this many words, counting each kind of word as one choice.
fn count_readings(
  parts: [Part],
  size: Int,
  without: [Part],
  edit known: Map<(List<Part>, Int), Int>,
) -> Int {
  if parts.is_empty() {
    return if size == 0 { 1 } else { 0 }
  }

  if parts.any(part => without.has(part)) { return 0 }
  if parts is [:word(_)] {
    return if size == 1 { 1 } else { 0 }
  }

  if known.get((parts, size)) is some(count) { return count }

  var total = 0
  if parts is [part] {
    for way in ways(part) { total += count_readings(way, size, without, edit known) }
  } else {
    for first_size in 0..=size {
      firsts = count_readings(parts[..1], first_size, without, edit known)
      if firsts > 0 {
        total += firsts * count_readings(parts[1..], size - first_size, without, edit known)
      }
    }
  }

  known[(parts, size)] = total
  total
}

fn grammar_size(without: [Part] = []) -> List<Int> {
  var known = Map<(List<Part>, Int), Int>(), counts = List<Int>()
  for size in [1, 2, 3, 5, 14] {
    counts.push(count_readings([:sentence], size, without, edit known))
  }

  counts
}

// No list of near misses is complete, so this notices any way that's added, dropped or widened. If
// you meant to do that, add a contrast for it, and then record the new counts.
test "the grammar is the size that it was" {
  expect grammar_size() == [1, 24, 282, 15_794, 1_994_722_311_804]
}

// A sentence is scored by its richest reading, so while its readings stay, it can't lose points.
test "the first grammar is all still there, under the ways that have been added" {
  added: List<Part> = [
    :word(:leading_pronoun), :reported_question, :stranded_inversion(:singular),
    :stranded_inversion(:plural), :stranded_inversion(:first_person),
  ]
  expect grammar_size(without: added) == [1, 24, 281, 15_262, 1_778_414_679_983]
}

// The search for an ending stops because of this.
test "each part's shortest way has just its fewest words" {
  for part in all_parts().filter(part => part is not :word(_)) {
    expect ways(part).map(way => way.sum(fewest_words)).min() == fewest_words(part)
  }
}
