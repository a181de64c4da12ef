// What comes out when the sponge is wrung: its words, and what the grammar made of them.
import ./checker
import ./family { Word, texts }
import ./grammar { begins_a_sentence, can_be_completed, is_sentence }
import ./outline { Outline }
import ./score { Score }

pub type Trouble = wrong_word | out_of_room

pub type Outcome = sense(outline: Outline, score: Score) | muddle(at: Size, trouble: Trouble)

pub type Saying { pub readonly words: List<Word>, pub readonly outcome: Outcome }

pub fn Saying.new(words: [Word], topic: Str) -> Saying {
  require words.size > 0
  claim result.words == words
  claim (result.outcome is :sense(_, _)) == is_sentence(texts(words))
  claim if result.outcome is :muddle(at, _) { checker.is_first_dead_end(texts(words), at) }
  claim if result.outcome is :muddle(at, trouble) { is_to_blame(trouble, texts(words), at) }

  outcome: Outcome = match checker.judge(texts(words)) {
    :accepted(reading) => {
      shape = Outline(reading, texts(words))
      :sense(shape, Score(words, shape.clauses, topic))
    }
    :rejected(at) => :muddle(at, trouble_at(texts(words), at))
  }

  Saying { words, outcome }
}

// A word is blamed if no sponge could have gone on from it, and the room if only a larger one
// could.
spec fn is_to_blame(trouble: Trouble, words: [Text], at: Size) -> Bool {
  if at >= words.size { return false }
  said = words[..at + 1]
  match trouble {
    :wrong_word => not begins_a_sentence(said)
    :out_of_room => begins_a_sentence(said)
      and (every room in 0..words.size - at { not can_be_completed(said, room) })
  }
}

fn trouble_at(words: [Text], at: Size) -> Trouble {
  proved require checker.is_first_dead_end(words, at)
  claim is_to_blame(result, words, at)

  proof grammar.less_room_never_helps(words[..at + 1], words.size - at - 1)
  if checker.can_begin(words[..at + 1]) { :out_of_room } else { :wrong_word }
}

pub fn Saying.points(self) -> Int {
  if @outcome is :sense(_, earned) { earned.total() } else { 0 }
}

pub fn Saying.text(self) -> Text {
  // It has all the words, in order, and adds only commas, capitals and a mark at the end.
  spec spoken = texts(@words).join(" ")
  claim match @outcome {
    :sense(shape, _) => outline.plain(result) == outline.plain(spoken) + shape.stop.mark
    :muddle(_, _) => result == spoken + "…"
  }

  match @outcome {
    :sense(shape, _) => shape.punctuate(texts(@words))
    :muddle(_, _) => texts(@words).join(" ") + "…"
  }
}
