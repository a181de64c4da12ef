// The people in the kitchen, and the words that they say.
import json { Json }

pub table Speaker | title: Str {
  gran            | "Gran"
  mum             | "Mum"
  dad             | "Dad"
  zoe             | "Zoe"
  pip             | "Pip"
}

pub Speaker is Json

pub data Word { text: Text, speaker: Speaker }
pub Word is Json

pub fn texts(words: [Word]) -> List<Text> {
  claim result.size == words.size and (every i in 0..words.size { result[i] == words[i].text })

  words.map(word => word.text)
}
