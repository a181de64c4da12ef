// The sponge. Other files can't touch its words, except by absorbing and wringing.
import ./family { Word }

pub type Capacity = Size where it >= 1

pub type Sponge { pub readonly capacity: Capacity, pub readonly words: List<Word> }
  claim @words.size <= @capacity

pub fn Sponge.new(capacity: Capacity) -> Sponge {
  claim result.words.is_empty() and result.capacity == capacity

  Sponge { capacity, words: [] }
}

pub fn Sponge.room(self) -> Size { @capacity - @words.size }

pub fn Sponge.is_full(self) -> Bool { @room() == 0 }

pub fn Sponge.absorb(edit self, word: Word) {
  proved require not @is_full()
  claim @words == old @words + [word] and @capacity == old @capacity

  @words.push(word)
}

pub fn Sponge.wring(edit self) -> List<Word> {
  claim result == old @words
  claim @words.is_empty() and @capacity == old @capacity

  replace(edit @words, [])
}
