import ./family { Speaker, Word }

pub fn words_in(text: Str) -> List<Text> { text.words().list().map(word => Text(word)) }

pub fn said_by(speaker: Speaker, text: Str) -> List<Word> {
  words_in(text).map(word => Word { text: word, speaker })
}

// The first so many of `Speaker.all` take turns, a word each.
pub fn said_in_turn(text: Str, people: Size = Speaker.all.size) -> List<Word> {
  var words = said_by(:gran, text)
  for i, edit word in words { word.speaker = Speaker.all[i % people] }
  words
}
