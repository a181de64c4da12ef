// One meal's eavesdropping: the family talks until the sponge is full.
import random { Rng }
import ./air { Air, words_passing }
import ./family { Speaker }
import ./remarks
import ./saying { Saying }
import ./sponge { Capacity, Sponge }

pub type Round {
  pub readonly topic: Text,
  pub readonly sponge: Sponge,
  pub readonly air: Air,
  waiting_to_speak: List<Speaker> = [],
  rng: Rng,
}
  // A sponge never stays full, because it wrings itself out.
  claim not @sponge.is_full()

pub fn Round.new(capacity: Capacity, topic: Str, seed: Int) -> Round {
  claim result.sponge.words.is_empty() and result.sponge.capacity == capacity

  var round = Round { topic, sponge: Sponge(capacity), air: Air(), rng: random.new(seed) }
  round.keep_talking()
  round
}

// Moves the talk along. If that fills the sponge, this returns what it wrings out.
pub fn Round.advance(edit self, distance: Size, is_holding: Bool) -> Saying? {
  spec passed = words_passing(old @air.bubbles, old @air.position, old @air.position + distance)
  spec soaked = old @sponge.words + (if is_holding { passed } else { [] })
  claim @sponge.capacity == old @sponge.capacity
  claim (result is not none) == (soaked.size >= @sponge.capacity)
  claim match result {
    some(wrung) => wrung.words == soaked[..@sponge.capacity] and @sponge.words.is_empty()
    none => @sponge.words == soaked
  }

  if is_holding { @air.drift_into(edit @sponge, distance) } else { @air.drift(distance) }
  wrung = if @sponge.is_full() { some(Saying(@sponge.wring(), @topic)) } else { none }
  @keep_talking()
  wrung
}

// Everyone has a turn before anyone has another, so no speaker is ever a long wait away.
fn Round.keep_talking(edit self) {
  claim identical(@sponge, old @sponge)

  while @air.needs_talk() {
    if @waiting_to_speak.is_empty() {
      @waiting_to_speak = @rng.sample(Speaker.all, Speaker.all.size)
    }

    @air.say(remarks.make_remark(@waiting_to_speak.remove(0), @topic, edit @rng))
  }
}
