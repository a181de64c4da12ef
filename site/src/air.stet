// The words that are floating across the kitchen. They lie along one long ribbon, and the sponge's
// place on that ribbon moves forward as they drift by. Distances are in the drawing's units.
import ./family { Word }
import ./menu
import ./sponge { Sponge }

const word_gap = 18
const remark_gap = 70
const first_word_at = 330
const view_behind = 420
const view_ahead = 900

pub data Bubble {
  word: Word,
  key start: Int,
  end: Int,
  begins_remark: Bool,
  // It's the first of a menu's words to be in the air, which after a reload may be in mid-remark.
  begins_talk: Bool = false,
  // Where the sponge was when it took this word, if it has.
  soaked_at: Int? = none,
}

pub type Air { pub readonly bubbles: List<Bubble>, pub readonly position: Int, next_start: Int }
  // The words are in the order that they were said, and no two reach the sponge together.
  claim every bubble in @bubbles { bubble.start < bubble.end < @next_start }
  claim every later in 0..@bubbles.size {
    every earlier in 0..later { @bubbles[earlier].end < @bubbles[later].start }
  }

pub fn Air.new() -> Air { Air { bubbles: [], position: 0, next_start: first_word_at } }

// All of a set menu's talk for a meal, but for the first `heard` words.
pub fn Air.of_script(script: [List<Word>], heard: Size) -> Air {
  proved require heard <= menu.spoken(script).size
  claim result.words_to_come() == menu.spoken(script)[heard..]

  var air = Air()
  for at, remark in script {
    invariant air.bubbles.map(bubble => bubble.word) == menu.spoken(script[..at])

    air.say(remark)
  }

  air.skip(heard)
  air
}

// Drops the first words, and gives the next as long a run up to the sponge as a meal's first has.
fn Air.skip(edit self, count: Size) {
  proved require count <= @bubbles.size and @position == 0
  proved require every bubble in @bubbles { bubble.soaked_at is none }
  claim @waiting() == @bubbles
  claim @bubbles.map(bubble => bubble.word) == (old @bubbles).map(bubble => bubble.word)[count..]

  @bubbles.remove_range(0, count)
  if @bubbles.is_empty() { return }
  @bubbles[0].begins_talk = true
  @position = @bubbles[0].start - first_word_at
}

// Whether the word is still there for the taking, somewhere on the way between two positions.
pub fn Bubble.passes(self, from: Int, to: Int) -> Bool {
  @soaked_at is none and @start <= to and from <= @end
}

// The words that can still be had, since they've neither been taken nor gone by.
pub spec fn Air.waiting(self) -> [Bubble] { waiting_at(@bubbles, @position) }

pub spec fn waiting_at(bubbles: [Bubble], position: Int) -> [Bubble] {
  bubbles.filter(bubble => bubble.soaked_at is none and bubble.end >= position)
}

pub spec fn Air.words_to_come(self) -> [Word] { @waiting().map(bubble => bubble.word) }

pub fn Air.words_left(self) -> Size {
  claim result == @waiting().size

  @bubbles.count(bubble => bubble.soaked_at is none and bubble.end >= @position)
}

// The remarks that have yet to reach the sponge.
pub fn Air.remarks_left(self) -> Size {
  @bubbles.count(bubble => bubble.begins_remark and bubble.start > @position)
}

// A menu's talk is all in the air at once, and this leaves out the remarks that are still far off.
pub fn Air.in_sight(self) -> [Bubble] {
  edge = @position + view_ahead
  far_off = @bubbles.find_where(bubble => bubble.begins_remark and bubble.start > edge)
  @bubbles[..far_off else @bubbles.size]
}

// The words that are waiting are the last of those that were waiting `earlier`.
pub spec fn Air.has_the_tail_of(self, earlier: Air) -> Bool {
  is_tail(@waiting(), earlier.waiting())
}

spec fn is_tail(tail: [Bubble], bubbles: [Bubble]) -> Bool {
  tail.size <= bubbles.size and tail == bubbles[bubbles.size - tail.size..]
}

// These words are waiting, in this order, and any after them have been said since `earlier`.
pub spec fn Air.goes_on_with(self, left: [Bubble], earlier: Air) -> Bool {
  left.is_prefix_of(@waiting())
    and (every added in @waiting()[left.size..] { added.start >= earlier.next_start })
    and @next_start >= earlier.next_start
}

// The word that's over the sponge now.
pub fn Air.passing(self) -> Bubble? {
  // The page lights this word up, so it has to be just what a tap would take.
  claim match result {
    some(bubble) => words_passing(@bubbles, @position, @position) == [bubble.word]
    none => words_passing(@bubbles, @position, @position).is_empty()
  }

  @bubbles.first_where(bubble => bubble.passes(@position, @position))
}

pub fn Air.needs_talk(self) -> Bool { @next_start <= @position + view_ahead }

pub fn Air.say(edit self, remark: [Word]) {
  // The whole remark joins the end of the talk, and nothing else changes.
  claim (old @bubbles).is_prefix_of(@bubbles) and @position == old @position
  claim @bubbles.size == old @bubbles.size + remark.size
  claim every i, added in @bubbles[old @bubbles.size..] {
    added.word == remark[i] and added.soaked_at is none and added.start >= old @next_start
  }

  claim @goes_on_with(old @waiting(), old self)

  for i, word in remark { @add(word, begins_remark: i == 0) }
  @next_start += remark_gap
}

fn Air.add(edit self, word: Word, begins_remark: Bool = false) {
  // Even "a" is wide enough to be caught by itself.
  end = @next_start + max(66, 28 + 14 * word.text.size)
  @bubbles.push(Bubble { word, start: @next_start, end, begins_remark })
  @next_start = end + word_gap
}

// Lets the talk go by.
pub fn Air.drift(edit self, distance: Size) {
  // A word can be had until its end has passed the sponge, and no longer.
  claim @waiting() == waiting_at(old @waiting(), @position)
  claim @position == old @position + distance and @next_start == old @next_start
  claim @has_the_tail_of(old self)

  proof passed_words_can_go(@bubbles, @position, @position + distance)
  proof words_pass_in_order(@bubbles, @position, @position + distance)
  @position += distance
  out_of_sight = @position - view_behind
  @bubbles.retain(bubble => bubble.end >= out_of_sight)
}

pub spec fn words_passing(bubbles: [Bubble], from: Int, to: Int) -> [Word] {
  bubbles
    .filter(bubble => bubble.soaked_at is none and bubble.start <= to and from <= bubble.end)
    .map(bubble => bubble.word)
}

// Moves the talk along with the button held.
pub fn Air.drift_into(edit self, edit sponge: Sponge, distance: Size) {
  // The sponge gains every word that passes, in order, until it's full. It gains nothing else.
  spec passed = words_passing(old @bubbles, old @position, old @position + distance)
  spec taken = min(passed.size, old sponge.room())
  claim sponge.words == old sponge.words + passed[..taken]
  claim sponge.capacity == old sponge.capacity

  // What the sponge took can't be had again. The rest can, until it has passed.
  claim sponge.words == old sponge.words + (old @waiting())[..taken].map(bubble => bubble.word)
  claim @waiting() == waiting_at((old @waiting())[taken..], @position)
  claim @position == old @position + distance and @next_start == old @next_start
  claim @has_the_tail_of(old self)

  // While there's room, it takes just the words that have reached it, and the rest are all waiting.
  claim every bubble in (old @waiting())[..taken] { bubble.start <= @position }
  claim if not sponge.is_full() {
    @waiting() == (old @waiting())[taken..]
      and (every bubble in @waiting() { bubble.start > @position })
  }

  from = @position
  to = from + distance
  for at, edit bubble in @bubbles {
    invariant @bubbles[at..] == (old @bubbles)[at..]

    spec gained = sponge.words.size - old sponge.words.size

    invariant waiting_at(@bubbles[..at], from) == waiting_at((old @bubbles)[..at], from)[gained..]
    invariant every bubble_taken in waiting_at((old @bubbles)[..at], from)[..gained] {
      bubble_taken.start <= to
    }

    invariant sponge.is_full()
      or (every left in waiting_at(@bubbles[..at], from) { left.start > to })

    if bubble.passes(from, to) and not sponge.is_full() {
      sponge.absorb(bubble.word)
      bubble.soaked_at = to
    }
  }

  @drift(distance)
}

proof fn passed_words_can_go(bubbles: [Bubble], from: Int, to: Int) {
  require from <= to
  claim waiting_at(waiting_at(bubbles, from), to) == waiting_at(bubbles, to)
  claim waiting_at(bubbles.filter(bubble => bubble.end >= to - view_behind), to)
    == waiting_at(bubbles, to)

  if bubbles.size > 0 { passed_words_can_go(bubbles[..bubbles.size - 1], from, to) }
}

proof fn words_pass_in_order(bubbles: [Bubble], from: Int, to: Int) {
  require from <= to
  require every later in 0..bubbles.size {
    every earlier in 0..later { bubbles[earlier].end < bubbles[later].end }
  }

  claim is_tail(waiting_at(bubbles, to), waiting_at(bubbles, from))

  if bubbles.size > 0 { words_pass_in_order(bubbles[..bubbles.size - 1], from, to) }
}
