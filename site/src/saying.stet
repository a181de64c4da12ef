// What comes out when the sponge is wrung: its words, and what the grammar made of them.
import ./checker { Reading, reads }
import ./family { Word, texts }
import ./grammar { begins_a_sentence, can_be_completed, is_sentence }
import ./outline { Outline }
import ./score { Score, mentions, people_quoted, total_depth }

pub type Trouble = wrong_word | out_of_room | out_of_talk

pub type Outcome = sense(outline: Outline, score: Score) | muddle(at: Size, trouble: Trouble)

pub type Saying {
  pub readonly words: List<Word>,
  // The places that were still empty, if the talk ran out.
  pub readonly spare: Size,
  pub readonly topic: Text,
  // Hints were off from its first word until it was wrung.
  pub readonly is_unaided: Bool,
  pub readonly outcome: Outcome,
}
  claim @words.size + @spare > 0
  claim if @outcome is :sense(shape, earned) {
    @words.size > 0
      and earned.is_for(@words, shape.clauses, @topic)
      and earned.is_unaided == @is_unaided
  }

pub fn Saying.new(words: [Word], topic: Str, spare: Size = 0, is_unaided: Bool = false) -> Saying {
  require words.size + spare > 0
  claim result.words == words and result.topic == topic and result.spare == spare
  claim result.is_unaided == is_unaided
  claim (result.outcome is :sense(_, _)) == is_sentence(texts(words))
  claim if result.outcome is :sense(shape, _) { shape.has_the_clauses_of(texts(words)) }
  claim if result.outcome is :sense(shape, _) { is_richest(shape, texts(words)) }
  claim if result.outcome is :muddle(at, trouble) {
    if trouble == :out_of_talk {
      at == words.size and spare > 0 and checker.all_fitted(texts(words), words.size + spare)
    } else {
      checker.is_first_dead_end(texts(words), words.size + spare, at)
        and is_to_blame(trouble, texts(words), words.size + spare, at)
    }
  }

  proof grammar.needs_its_fewest_words([:sentence], texts(words))
  outcome: Outcome = match checker.judge(texts(words), spare) {
    :accepted(readings) => {
      shape = richest_outline(readings, texts(words))
      :sense(shape, Score(words, shape.clauses, topic, is_unaided))
    }
    :rejected(at) => :muddle(at, trouble_at(texts(words), words.size + spare, at))
    :unfinished => :muddle(words.size, :out_of_talk)
  }

  Saying { words, spare, topic, is_unaided, outcome }
}

pub fn Saying.capacity(self) -> Int { @words.size + @spare }

// Judging its words again would give just the same.
pub spec fn Saying.is_as_judged(self) -> Bool {
  self == Saying(@words, @topic, @spare, @is_unaided)
}

// This is the outline of one reading of the words, and no other reading nests more.
spec fn is_richest(shape: Outline, words: [Text]) -> Bool {
  (any reading: Reading {
    reads(reading, [:sentence], words) and shape == Outline(reading, words)
  })
    and (every other: Reading {
      if reads(other, [:sentence], words) {
        total_depth(Outline(other, words).clauses) <= total_depth(shape.clauses)
      }
    })
}

fn richest_outline(readings: [Reading], words: [Text]) -> Outline {
  proved require readings.size > 0 and checker.are_the_readings(readings, [:sentence], words)
  claim is_richest(result, words) and result.has_the_clauses_of(words)

  var richest = Outline(readings[0], words)
  for reading in readings {
    shape = Outline(reading, words)
    if score.nesting_of(shape.clauses) > score.nesting_of(richest.clauses) { richest = shape }
  }

  richest
}

// A word is blamed if no sponge could have gone on from it, and the room if only a larger one
// could.
spec fn is_to_blame(trouble: Trouble, words: [Text], capacity: Int, at: Size) -> Bool {
  if at >= words.size { return false }
  said = words[..at + 1]
  match trouble {
    :wrong_word => not begins_a_sentence(said)
    :out_of_room => begins_a_sentence(said)
      and (every room in 0..capacity - at { not can_be_completed(said, room) })
    :out_of_talk => false
  }
}

fn trouble_at(words: [Text], capacity: Size, at: Size) -> Trouble {
  proved require words.size <= capacity and checker.is_first_dead_end(words, capacity, at)
  require capacity <= 1 << 48
  claim is_to_blame(result, words, capacity, at)

  proof grammar.less_room_never_helps(words[..at + 1], capacity - at - 1)
  if checker.can_begin(words[..at + 1]) { :out_of_room } else { :wrong_word }
}

// What README.md says that a saying earns.
pub spec fn Saying.worth(self) -> Int {
  :sense(shape, _) = @outcome else return 0
  for_topic = if mentions(@words, @topic) { 40 } else { 0 }
  bonus = if @is_unaided { 50 } else { 0 }
  (10 * @words.size + 30 * total_depth(shape.clauses) + for_topic + bonus) * people_quoted(@words)
}

pub fn Saying.points(self) -> Int {
  claim result == @worth()

  // A sentence always earns something.
  claim (result > 0) == (@outcome is :sense(_, _))

  if @outcome is :sense(_, earned) { earned.total() } else { 0 }
}

// With all else as good, quoting more people or nesting more deeply earns more.
pub proof fn richer_sayings_earn_more(plain: Saying, rich: Saying) {
  require rich.words.size >= plain.words.size
  require mentions(rich.words, rich.topic) or not mentions(plain.words, plain.topic)
  require rich.is_unaided or not plain.is_unaided
  claim if plain.outcome is :sense(shallow, _) and rich.outcome is :sense(deep, _) {
    people = people_quoted(rich.words) - people_quoted(plain.words)
    depth = total_depth(deep.clauses) - total_depth(shallow.clauses)
    if people >= 0 and depth >= 0 and people + depth > 0 { rich.worth() > plain.worth() }
  }
}

// Going without hints never costs a point or changes a verdict, and never pays for a muddle.
pub proof fn the_bonus_changes_nothing_else(words: [Word], topic: Str, spare: Size) {
  require words.size + spare > 0

  claim if Saying(words, topic, spare, false) returns aided
      and Saying(words, topic, spare, true) returns unaided {
    if is_sentence(texts(words)) {
      unaided.worth() == aided.worth() + 50 * people_quoted(words)
    } else {
      unaided.worth() == 0 and unaided.outcome == aided.outcome
    }
  }
}

pub fn Saying.text(self) -> Text {
  // It has all the words, in order, and adds only commas, capitals and a mark at the end.
  spec spoken = texts(@words).join(" ")
  claim match @outcome {
    :sense(shape, _) => outline.plain(result) == outline.plain(spoken) + shape.stop.mark
    :muddle(_, _) => result == spoken + "…"
  }

  match @outcome {
    :sense(shape, _) => shape.punctuate(texts(@words))
    :muddle(_, _) => texts(@words).join(" ") + "…"
  }
}
