import ./family { Speaker, Word }

pub fn words_in(text: Str) -> List<Text> { text.words().list().map(word => Text(word)) }

pub fn said_by(speaker: Speaker, text: Str) -> List<Word> {
  words_in(text).map(word => Word { text: word, speaker })
}
