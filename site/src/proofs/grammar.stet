part of grammar

// However this part is said, it ends in trimmings.
spec fn is_open(part: Part) -> Bool {
  part is :sentence | :statement | :command | :question | :inversion(_) | :stranded_inversion(_)
    or part is :clause | :dependent_clause | :predicate(_) | :trimmings
}

// Each of these is left unsaid, or else ends in trimmings.
spec fn are_afterthoughts(parts: [Part]) -> Bool {
  every part in parts { part is :sequel | :second_predicate(_) }
}

spec fn ends_open(parts: [Part]) -> Bool {
  parts.size > 0
    and (ends_open(parts[1..]) or (is_open(parts[0]) and are_afterthoughts(parts[1..])))
}

proof fn open_ends_join(first: [Part], second: [Part]) {
  claim if ends_open(second) or (ends_open(first) and are_afterthoughts(second)) {
    ends_open(first + second)
  }

  if first.size > 0 { open_ends_join(first[1..], second) }
}

proof fn ways_end_open(part: Part) {
  claim every way in ways(part) {
    if is_open(part) or part is :sequel | :second_predicate(_) {
      ends_open(way) or (way.is_empty() and part is :trimmings | :sequel | :second_predicate(_))
    }
  }
}

// A sentence can always be made a word longer, by ending it with "again".
proof fn takes_an_adverb(parts: [Part], words: [Text], adverb: Text) {
  require words_of(:late_adverb).has(adverb)
  claim if fits(parts, words)
      and (ends_open(parts) or (are_afterthoughts(parts) and words.size > 0)) {
    fits(parts, words + [adverb])
  }

  decreases (words.size, distance_to_word(parts))

  if parts.is_empty() or not fits(parts, words) { return }
  if not (ends_open(parts) or (are_afterthoughts(parts) and words.size > 0)) { return }
  if parts[0] is :word(_) {
    takes_an_adverb(parts[1..], words[1..], adverb)
    return
  }

  if parts[0] == :trimmings and words.is_empty() {
    // This is where the adverb goes.
    prove ways(:trimmings)[0] + parts[1..] == [Part.word(:late_adverb)] + parts
    return
  }

  prove every way in ways(parts[0]) {
    if fits(way + parts[1..], words) { fits(way + parts[1..], words + [adverb]) }
  } by {
    ways_end_open(parts[0])
    open_ends_join(way, parts[1..])
    takes_an_adverb(way + parts[1..], words, adverb)
  }
}

proof fn completes(words: [Text], ending: [Text]) {
  require ending.size <= Size.max_items()
  require every word in ending { word.size <= Size.max_items() }
  claim if is_sentence(words + ending) { can_be_completed(words, ending.size) }
}
