import ./family { Speaker, Word }

pub fn words_in(text: Str) -> List<Text> { text.words().list().map(word => Text(word)) }

pub fn said_by(speaker: Speaker, text: Str) -> List<Word> {
  words_in(text).map(word => Word { text: word, speaker })
}

// Each word is from the next of the family, in the order of `Speaker.all`, and then round again.
pub fn said_in_turn(text: Str) -> List<Word> {
  var words = said_by(:gran, text)
  for i, edit word in words { word.speaker = Speaker.all[i % Speaker.all.size] }
  words
}
