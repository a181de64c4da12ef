// What an accepted sentence earns.
import ./family { Speaker, Word }
import ./outline { Clause }

pub const points_per_word = 10
pub const points_per_depth = 30
pub const points_for_topic = 40
pub const points_for_no_hints = 50

pub data Score {
  words: Size,
  // The depths of all the nested clauses, added up.
  nesting: Size,
  is_on_topic: Bool,
  is_unaided: Bool,
  speakers: Size,
}

pub spec fn people_quoted(words: [Word]) -> Int {
  Speaker.all.count(speaker => any word in words { word.speaker == speaker })
}

pub spec fn mentions(words: [Word], topic: Str) -> Bool {
  any word in words { word.text == topic }
}

pub spec fn total_depth(clauses: [Clause]) -> Int { clauses.sum(clause => clause.depth) }

pub spec fn Score.is_for(self, words: [Word], clauses: [Clause], topic: Str) -> Bool {
  @words == words.size
    and @nesting == total_depth(clauses)
    and @is_on_topic == mentions(words, topic)
    and @speakers == people_quoted(words)
}

pub fn Score.new(words: [Word], clauses: [Clause], topic: Str, is_unaided: Bool) -> Score {
  claim result.is_for(words, clauses, topic) and result.is_unaided == is_unaided

  Score {
    words: words.size,
    nesting: nesting_of(clauses),
    is_on_topic: words.any(word => word.text == topic),
    is_unaided,
    speakers: speakers_of(words).size,
  }
}

pub fn nesting_of(clauses: [Clause]) -> Size {
  claim result == total_depth(clauses)

  clauses.sum(clause => clause.depth)
}

pub fn speakers_of(words: [Word]) -> List<Speaker> {
  claim every speaker: Speaker {
    result.has(speaker) == (any word in words { word.speaker == speaker })
  }

  claim result.size == people_quoted(words)

  Speaker.all.filter(speaker => words.any(word => word.speaker == speaker))
}

pub fn Score.word_points(self) -> Int { points_per_word * @words }

pub fn Score.nesting_points(self) -> Int { points_per_depth * @nesting }

pub fn Score.topic_points(self) -> Int {
  if @is_on_topic { points_for_topic } else { 0 }
}

pub fn Score.bonus_points(self) -> Int {
  if @is_unaided { points_for_no_hints } else { 0 }
}

pub fn Score.total(self) -> Int {
  (@word_points() + @nesting_points() + @topic_points() + @bonus_points()) * @speakers
}
