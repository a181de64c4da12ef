part of outline

proof fn fits_join(first: [Part], said: [Text], second: [Part], more: [Text]) {
  require fits(second, more)
  claim if fits(first, said) { fits(first + second, said + more) }
  decreases (said.size, grammar.distance_to_word(first))

  if first.is_empty() { return }
  if first[0] is :word(_) {
    if said.size > 0 { fits_join(first[1..], said[1..], second, more) }
    return
  }

  prove every way in grammar.ways(first[0]) {
    if fits(way + first[1..], said) { fits(way + (first[1..] + second), said + more) }
  } by {
    fits_join(way + first[1..], said, second, more)
  }
}

proof fn clause_encloses(outer: Clause, inner: [Clause], words: [Text], depth: Int) {
  require outer.is_said_in(words) and outer.depth == depth + 1
  require are_clauses_of(inner, words, depth + 1)
  require every clause in inner { outer.covers(clause.from) }
  claim are_clauses_of([outer] + inner, words, depth)
}

proof fn clauses_join(first: [Clause], second: [Clause], between: Int, words: [Text], depth: Int) {
  require are_clauses_of(first, words, depth) and are_clauses_of(second, words, depth)
  require every clause in first { clause.to <= between }
  require every clause in second { between <= clause.from }
  claim are_clauses_of(first + second, words, depth)
}

proof fn crossings_join(
  start: Walk,
  middle: Walk,
  end: Walk,
  first: [Part],
  second: [Part],
  depth: Int,
  words: [Text],
) {
  require middle.has_crossed(first, start, depth, words)
  require end.has_crossed(second, middle, depth, words)
  claim end.has_crossed(first + second, start, depth, words)

  fits_join(first, words[start.at..middle.at], second, words[middle.at..end.at])
  clauses_join(middle.clauses_since(start), end.clauses_since(middle), middle.at, words, depth)
}

proof fn capital_is_plain(word: [u8]) {
  claim if word.size > 0 { plain(word[..1].upper_ascii() + word[1..]) == plain(word) }
}

proof fn plain_joins(text: [u8], word: [u8]) {
  claim plain(text + " " + word) == plain(text) + " " + plain(word)
}
