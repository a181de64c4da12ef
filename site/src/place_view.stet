// The sponge's words, as both panels under the picture show them.
import ./family { Word }

// One place in the sponge. A word is labeled with its speaker wherever the speaker changes.
pub view Place(words: [Word], at: Int) {
  if words.get(at) is some(word) {
    if words.get(at - 1)?.speaker != word.speaker {
      <small class="who by-{word.speaker.name}">{word.speaker.title}</small>
    }
    <span class="word by-{word.speaker.name}">{word.text}</span>
  } else {
    <span class="blank"></span>
  }
}
