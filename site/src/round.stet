// One helping's eavesdropping: the family talks until the sponge is full, or the talk runs out.
import random { Rng }
import ./air { Air, waiting_at, words_passing }
import ./family { Speaker, Word }
import ./menu
import ./remarks
import ./saying { Saying }
import ./sponge { Capacity, Sponge }

// Where an ordinary day's endless talk comes from.
pub type Chatter { waiting_to_speak: List<Speaker> = [], rng: Rng }

pub type Talk = endless(Chatter) | scripted(List<Word>)

// Names one unbroken spell of hints being off. While they're on there's none, so they were off all
// the way between two moments just when both are in the same spell.
pub type Spell = u32

pub type Round {
  pub readonly topic: Text,
  pub readonly sponge: Sponge,
  pub readonly air: Air,
  pub readonly talk: Talk,
  // How many of a script's words there are, up to and with the last one that's in the sponge.
  pub readonly heard: Size = 0,
  // The spell in which the sponge's first word was soaked.
  pub readonly begun_in: Spell? = none,
}
  // A sponge never stays full, because it wrings itself out.
  claim not @sponge.is_full()
  claim if @sponge.words.is_empty() or @talk is :endless(_) { @heard == 0 }
  claim if @sponge.words.is_empty() { @begun_in is none }
  // Endless talk is always ahead of the sponge, so that new words come in from out of sight. What's
  // left of a script is the end of it, with nothing added, missing or out of order.
  claim match @talk {
    :endless(_) => not @air.needs_talk()
    :scripted(words) => @heard + @air.waiting().size <= words.size
      and @air.words_to_come() == words[words.size - @air.waiting().size..]
  }

// How far a round has got, which is all that it takes to go on with it. The fields are as in Round.
pub data Progress { soaked: List<Word> = [], heard: Size = 0, begun_in: Spell? = none }

pub fn Round.progress(self) -> Progress {
  Progress { soaked: @sponge.words, heard: @heard, begun_in: @begun_in }
}

// A sponge of this size could be listening at this point, in a script of so many words. Endless
// talk counts as a script of none.
pub fn Progress.is_possible(self, capacity: Capacity, script_size: Int) -> Bool {
  @soaked.size < capacity
    and @heard <= script_size
    and (@soaked.size > 0 or (@heard == 0 and @begun_in is none))
}

pub fn Round.new(
  capacity: Capacity,
  topic: Str,
  seed: Int,
  progress: Progress = Progress {},
) -> Round {
  proved require progress.is_possible(capacity, 0)
  claim result.progress() == progress and result.sponge.capacity == capacity
  claim result.topic == topic and result.talk is :endless(_)

  var air = Air(), chatter = Chatter { rng: random.new(seed) }
  chatter.keep_talking(edit air, topic)
  sponge = holding(progress.soaked, capacity)
  Round { topic, sponge, air, talk: :endless(chatter), begun_in: progress.begun_in }
}

pub fn Round.of_script(
  capacity: Capacity,
  topic: Str,
  script: [List<Word>],
  progress: Progress,
) -> Round {
  proved require progress.is_possible(capacity, menu.spoken(script).size)
  claim result.progress() == progress and result.sponge.capacity == capacity
  claim result.topic == topic and result.talk is :scripted(words) and words == menu.spoken(script)
  claim result.air.words_to_come() == menu.spoken(script)[progress.heard..]

  Progress { soaked, heard, begun_in } = progress
  air = Air.of_script(script, heard)
  talk = Talk.scripted(menu.talk_in(script))
  Round { topic, sponge: holding(soaked, capacity), air, talk, heard, begun_in }
}

fn holding(soaked: [Word], capacity: Capacity) -> Sponge {
  proved require soaked.size < capacity
  claim result.words == soaked and result.capacity == capacity

  var sponge = Sponge(capacity)
  for word in soaked { sponge.absorb(word) }
  sponge
}

// What a sponge with no limit would hold, once the talk had moved this far.
pub spec fn Round.soaked_by(self, distance: Size, is_holding: Bool) -> [Word] {
  passed = words_passing(@air.bubbles, @air.position, @air.position + distance)
  @sponge.words + (if is_holding { passed } else { [] })
}

// The talk has moved this far since `earlier`, and has only lost the words that were taken or
// passed.
pub spec fn Round.has_drifted(self, earlier: Round, distance: Size) -> Bool {
  taken = @sponge.words.size - earlier.sponge.words.size
  @air.position == earlier.air.position + distance
    and 0 <= taken <= earlier.air.waiting().size
    and @air.goes_on_with(waiting_at(earlier.air.waiting()[taken..], @air.position), earlier.air)
}

// Once the talk had moved this far, a script's last word would have passed or been soaked.
pub spec fn Round.runs_out_by(self, distance: Size, is_holding: Bool) -> Bool {
  to = @air.position + distance
  @talk is :scripted(_)
    and (every bubble in @air.waiting() { bubble.end < to or (is_holding and bubble.start <= to) })
}

// Hints are off, and haven't been on since the first word was soaked, if one has been.
pub fn Round.can_earn_bonus(self, spell: Spell?) -> Bool {
  spell is not none and (@sponge.words.is_empty() or @begun_in == spell)
}

// Moves the talk along. If the sponge fills or the talk runs out, this returns what it wrings out.
pub fn Round.advance(edit self, distance: Size, is_holding: Bool, spell: Spell? = none) -> Saying? {
  spec soaked = old @soaked_by(distance, is_holding)
  claim @sponge.capacity == old @sponge.capacity and @topic == old @topic
  claim if old @talk is :scripted(_) { @talk == old @talk } else { @talk is :endless(_) }
  claim (result is not none)
    == (soaked.size >= @sponge.capacity or old @runs_out_by(distance, is_holding))
  claim if result is some(wrung) {
    wrung.topic == @topic and wrung.capacity() == @sponge.capacity and wrung.is_as_judged()
  }

  claim match result {
    some(wrung) =>
      wrung.words == soaked[..min(soaked.size, @sponge.capacity)] and @sponge.words.is_empty()
    none => @sponge.words == soaked and @has_drifted(old self, distance)
  }

  // The bonus is for a helping that's wrung in the spell in which its first word was soaked.
  spec first_spell = if old @sponge.words.is_empty() { spell } else { old @begun_in }
  claim match result {
    some(wrung) => wrung.is_unaided == (spell is not none and spell == first_spell)
    none => soaked.is_empty() or @begun_in == first_spell
  }

  // A reload goes on from the word after the last one soaked.
  claim if result is none and @talk is :scripted(words) {
    if soaked == old @sponge.words {
      @heard == old @heard
    } else {
      words[@heard - 1] == soaked.last() and words[@heard..] == @air.words_to_come()
    }
  }

  is_unaided = @can_earn_bonus(spell)
  room_before = @sponge.room()
  if is_holding { @air.drift_into(edit @sponge, distance) } else { @air.drift(distance) }
  if room_before == @sponge.capacity and @sponge.room() < room_before { @begun_in = spell }
  var has_run_out = false
  match edit @talk {
    :endless(chatter) => chatter.keep_talking(edit @air, @topic)
    :scripted(words) => {
      left = @air.words_left()
      if @sponge.room() < room_before { @heard = words.size - left }
      has_run_out = left == 0
    }
  }

  spare = @sponge.room()
  if spare > 0 and not has_run_out { return none }
  @heard = 0
  @begun_in = none
  Saying(@sponge.wring(), @topic, spare: spare, is_unaided: is_unaided)
}

// Everyone has a turn before anyone has another, so no speaker is ever a long wait away.
fn Chatter.keep_talking(edit self, edit air: Air, topic: Str) {
  claim not air.needs_talk()
  claim air.position == old air.position and air.goes_on_with(old air.waiting(), old air)

  while air.needs_talk() {
    if @waiting_to_speak.is_empty() {
      @waiting_to_speak = @rng.sample(Speaker.all, Speaker.all.size)
    }

    air.say(remarks.make_remark(@waiting_to_speak.remove(0), topic, edit @rng))
  }
}
