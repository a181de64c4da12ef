// The words that are floating across the kitchen. They lie along one long ribbon, and the sponge's
// place on that ribbon moves forward as they drift by. Distances are in the drawing's units.
import ./family { Word }
import ./sponge { Sponge }

const word_gap = 18
const remark_gap = 70
const first_word_at = 330
const view_behind = 420
const view_ahead = 900

pub data Bubble {
  word: Word,
  key start: Int,
  end: Int,
  begins_remark: Bool,
  // Where the sponge was when it took this word, if it has.
  soaked_at: Int? = none,
}

pub type Air { pub readonly bubbles: List<Bubble>, pub readonly position: Int, next_start: Int }
  // The words are in the order that they were said, and no two reach the sponge together.
  claim every bubble in @bubbles { bubble.start < bubble.end < @next_start }
  claim every later in 0..@bubbles.size {
    every earlier in 0..later { @bubbles[earlier].end < @bubbles[later].start }
  }

pub fn Air.new() -> Air { Air { bubbles: [], position: 0, next_start: first_word_at } }

// Whether the word is still there for the taking, somewhere on the way between two positions.
pub fn Bubble.passes(self, from: Int, to: Int) -> Bool {
  @soaked_at is none and @start <= to and from <= @end
}

// The word that's over the sponge now.
pub fn Air.passing(self) -> Bubble? {
  @bubbles.first_where(bubble => bubble.passes(@position, @position))
}

pub fn Air.needs_talk(self) -> Bool { @next_start <= @position + view_ahead }

pub fn Air.say(edit self, remark: [Word]) {
  for i, word in remark { @add(word, begins_remark: i == 0) }
  @next_start += remark_gap
}

fn Air.add(edit self, word: Word, begins_remark: Bool = false) {
  // Even "a" is wide enough to be caught by itself.
  end = @next_start + max(66, 28 + 14 * word.text.size)
  @bubbles.push(Bubble { word, start: @next_start, end, begins_remark })
  @next_start = end + word_gap
}

// Lets the talk go by.
pub fn Air.drift(edit self, distance: Size) {
  @position += distance
  out_of_sight = @position - view_behind
  @bubbles.retain(bubble => bubble.end >= out_of_sight)
}

pub spec fn words_passing(bubbles: [Bubble], from: Int, to: Int) -> [Word] {
  bubbles
    .filter(bubble => bubble.soaked_at is none and bubble.start <= to and from <= bubble.end)
    .map(bubble => bubble.word)
}

// Moves the talk along with the button held.
pub fn Air.drift_into(edit self, edit sponge: Sponge, distance: Size) {
  // The sponge gains every word that passes, in order, until it's full. It gains nothing else.
  spec passed = words_passing(old @bubbles, old @position, old @position + distance)
  claim sponge.words == old sponge.words + passed[..min(passed.size, old sponge.room())]
  claim sponge.capacity == old sponge.capacity

  from = @position
  to = from + distance
  for edit bubble in @bubbles {
    if bubble.passes(from, to) and not sponge.is_full() {
      sponge.absorb(bubble.word)
      bubble.soaked_at = to
    }
  }

  @drift(distance)
}
