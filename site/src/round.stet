// One meal's eavesdropping: the family talks until the sponge is full.
import random { Rng }
import ./air { Air, waiting_at, words_passing }
import ./family { Speaker, Word }
import ./remarks
import ./saying { Saying }
import ./sponge { Capacity, Sponge }

pub type Round {
  pub readonly topic: Text,
  pub readonly sponge: Sponge,
  pub readonly air: Air,
  waiting_to_speak: List<Speaker> = [],
  rng: Rng,
}
  // A sponge never stays full, because it wrings itself out.
  claim not @sponge.is_full()

pub fn Round.new(capacity: Capacity, topic: Str, seed: Int, soaked: [Word] = []) -> Round {
  proved require soaked.size < capacity
  claim result.sponge.words == soaked and result.sponge.capacity == capacity
  claim result.topic == topic and not result.air.needs_talk()

  var sponge = Sponge(capacity)
  for word in soaked { sponge.absorb(word) }
  var round = Round { topic, sponge, air: Air(), rng: random.new(seed) }
  round.keep_talking()
  round
}

// What a sponge with no limit would hold, once the talk had moved this far.
pub spec fn Round.soaked_by(self, distance: Size, is_holding: Bool) -> [Word] {
  passed = words_passing(@air.bubbles, @air.position, @air.position + distance)
  @sponge.words + (if is_holding { passed } else { [] })
}

// The talk has moved this far since `earlier`, and has only lost the words that were taken or
// passed.
pub spec fn Round.has_drifted(self, earlier: Round, distance: Size) -> Bool {
  taken = @sponge.words.size - earlier.sponge.words.size
  @air.position == earlier.air.position + distance
    and 0 <= taken <= earlier.air.waiting().size
    and @air.goes_on_with(waiting_at(earlier.air.waiting()[taken..], @air.position), earlier.air)
}

// Moves the talk along. If that fills the sponge, this returns what it wrings out.
pub fn Round.advance(edit self, distance: Size, is_holding: Bool) -> Saying? {
  spec soaked = old @soaked_by(distance, is_holding)
  claim @sponge.capacity == old @sponge.capacity and @topic == old @topic and not @air.needs_talk()
  claim (result is not none) == (soaked.size >= @sponge.capacity)
  claim if result is some(wrung) { wrung.topic == @topic and wrung.is_as_judged() }
  claim match result {
    some(wrung) => wrung.words == soaked[..@sponge.capacity] and @sponge.words.is_empty()
    none => @sponge.words == soaked and @has_drifted(old self, distance)
  }

  if is_holding { @air.drift_into(edit @sponge, distance) } else { @air.drift(distance) }
  wrung = if @sponge.is_full() { some(Saying(@sponge.wring(), @topic)) } else { none }
  @keep_talking()
  wrung
}

// Everyone has a turn before anyone has another, so no speaker is ever a long wait away.
fn Round.keep_talking(edit self) {
  claim identical(@sponge, old @sponge) and @topic == old @topic and not @air.needs_talk()
  claim @air.position == old @air.position and @air.goes_on_with(old @air.waiting(), old @air)

  while @air.needs_talk() {
    if @waiting_to_speak.is_empty() {
      @waiting_to_speak = @rng.sample(Speaker.all, Speaker.all.size)
    }

    @air.say(remarks.make_remark(@waiting_to_speak.remove(0), @topic, edit @rng))
  }
}
