// Decides whether words make a sentence, and if they don't, where they went wrong.
import ./dictionary { words_of }
import ./grammar { Part, Way, can_be_completed, fewest_words, fits, is_sentence, ways }

// A reading gives the way in which each part is said, in the order that the parts begin.
pub type Reading = List<Way>

// Saying the parts in these ways gives just these words, and each way is one of the grammar's.
pub spec fn reads(reading: [Way], parts: [Part], words: [Text]) -> Bool {
  decreases reading.size + words.size

  if parts.is_empty() { return words.is_empty() and reading.is_empty() }
  if parts[0] is :word(kind) {
    return words.size > 0
      and words_of(kind).has(words[0])
      and reads(reading, parts[1..], words[1..])
  }

  reading.size > 0
    and ways(parts[0]).has(reading[0])
    and reads(reading[1..], reading[0] + parts[1..], words)
}

// Each of these reads the words, and no reading is left out.
pub spec fn are_the_readings(readings: [Reading], parts: [Part], words: [Text]) -> Bool {
  (every reading in readings { reads(reading, parts, words) })
    and (every reading: Reading {
      if reads(reading, parts, words) { readings.has(reading) }
    })
}

pub type Judgment = accepted(List<Reading>) | rejected(at: Size) | unfinished

// After this word, no way of filling the sponge gave a sentence. After each earlier word, some did.
pub spec fn is_first_dead_end(words: [Text], capacity: Int, at: Size) -> Bool {
  at < words.size
    and not can_be_completed(words[..at + 1], capacity - at - 1)
    and all_fitted(words[..at], capacity)
}

// After each of these words, there was still a way to fill the sponge with a sentence.
pub spec fn all_fitted(words: [Text], capacity: Int) -> Bool {
  every count in 1..=words.size { can_be_completed(words[..count], capacity - count) }
}

// Judges the words of a sponge that has `spare` places still empty.
pub fn judge(words: [Text], spare: Size = 0) -> Judgment {
  require words.size + spare > 0

  // Whatever fits the grammar is accepted, and nothing else is.
  claim (result is :accepted(_)) == is_sentence(words)
  claim if result is :accepted(readings) {
    readings.size > 0 and are_the_readings(readings, [:sentence], words)
  }

  claim if result is :rejected(at) { is_first_dead_end(words, words.size + spare, at) }
  claim if result is :unfinished { spare > 0 and all_fitted(words, words.size + spare) }

  readings = readings_of([:sentence], words)
  if readings.size > 0 { return :accepted(readings) }
  for at in 0..words.size {
    room = words.size + spare - at - 1
    if room == 0 or not can_complete(words[..at + 1], room) { return :rejected(at) }
  }

  :unfinished
}

pub fn can_complete(words: [Text], room: Size) -> Bool {
  claim result == can_be_completed(words, room)

  search([:sentence], words, room) is not none
}

pub fn can_begin(words: [Text]) -> Bool {
  claim result == grammar.begins_a_sentence(words)

  find_ending([:sentence], words) is not none
}

fn readings_of(parts: [Part], words: [Text]) -> List<Reading> {
  claim (result.size > 0) == fits(parts, words)
  claim every reading in result { reads(reading, parts, words) }
  claim every reading: Reading {
    if reads(reading, parts, words) { result.has(reading) }
  }

  if parts.is_empty() {
    return if words.is_empty() { [[]] } else { [] }
  }

  rest = parts[1..]
  if parts[0] is :word(kind) {
    is_said = words.size > 0 and words_of(kind).has(words[0])
    return if is_said { readings_of(rest, words[1..]) } else { [] }
  }

  // Without this shortcut, a muddle with many clauses would try phrases that it has no words for.
  if parts.sum(fewest_words) > words.size {
    proof grammar.needs_its_fewest_words(parts, words)
    prove every reading: Reading { not reads(reading, parts, words) } by {
      what_reads_fits(reading, parts, words)
    }

    return []
  }

  var readings = List<Reading>()
  choices = ways(parts[0])
  for at, way in choices {
    invariant every reading: Reading {
      if reads(reading, parts, words) and choices[..at].has(reading[0]) { readings.has(reading) }
    }

    readings.append(beginning_with(way, readings_of(way + rest, words)))
  }

  readings
}

proof fn what_reads_fits(reading: [Way], parts: [Part], words: [Text]) {
  claim if reads(reading, parts, words) { fits(parts, words) }
  decreases reading.size + words.size

  if parts.is_empty() or not reads(reading, parts, words) { return }
  if parts[0] is :word(_) {
    what_reads_fits(reading, parts[1..], words[1..])
  } else {
    what_reads_fits(reading[1..], reading[0] + parts[1..], words)
  }
}

fn beginning_with(way: Way, tails: [Reading]) -> List<Reading> {
  claim result.size == tails.size
  claim every reading in result {
    reading.size > 0 and reading[0] == way and (any tail in tails { tail == reading[1..] })
  }

  claim every reading: Reading {
    if reading.size > 0 and reading[0] == way and (any tail in tails { tail == reading[1..] }) {
      result.has(reading)
    }
  }

  tails.map(tail => [way] + tail)
}

// Looks for a way to say `parts` that begins with `words` and goes on for exactly `room` more.
fn search(parts: [Part], words: [Text], room: Size) -> List<Text>? {
  claim match result {
    some(ending) => ending.size == room and fits(parts, words + ending)
    none => every ending: List<Text> { ending.size != room or not fits(parts, words + ending) }
  }

  if parts.is_empty() {
    return if words.is_empty() and room == 0 { [] } else { none }
  }

  rest = parts[1..]
  if parts[0] is :word(kind) {
    if words.size > 0 {
      return if words_of(kind).has(words[0]) { search(rest, words[1..], room) } else { none }
    }

    if room == 0 { return none }
    var ending = try search(rest, words, room - 1)
    ending.insert(0, words_of(kind)[0])
    return ending
  }

  // Without this shortcut, filling a long gap would try every phrase that is too long for it.
  if parts.sum(fewest_words) > words.size + room {
    prove every ending: List<Text> { ending.size != room or not fits(parts, words + ending) } by {
      grammar.needs_its_fewest_words(parts, words + ending)
    }

    return none
  }

  for way in ways(parts[0]) {
    if search(way + rest, words, room) is some(ending) { return ending }
  }

  none
}

// Looks for a way to say `parts` that begins with `words`, and goes on for as long as it needs to.
fn find_ending(parts: [Part], words: [Text]) -> List<Text>? {
  claim match result {
    some(ending) => fits(parts, words + ending)
    none => every ending: List<Text> { not fits(parts, words + ending) }
  }

  if parts.is_empty() {
    return if words.is_empty() { [] } else { none }
  }

  rest = parts[1..]
  if parts[0] is :word(kind) {
    if words.size > 0 {
      return if words_of(kind).has(words[0]) { find_ending(rest, words[1..]) } else { none }
    }

    var ending = try find_ending(rest, words)
    ending.insert(0, words_of(kind)[0])
    return ending
  }

  // The shortest way goes first, since an ending could otherwise grow for ever.
  for way in ways(parts[0]).sorted_by(way => way.sum(fewest_words)) {
    if find_ending(way + rest, words) is some(ending) { return ending }
  }

  none
}
