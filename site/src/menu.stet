// A set menu is a day whose number fixes all that the family says.
import random { Rng }
import time
import ./day { Meal }
import ./family { Speaker, Word, texts }
import ./grammar { is_sentence }
import ./hints
import ./remarks
import ./score { mentions }
import ./sponge { Capacity, Sponge }

pub type Number = u32 where 1 <= it <= 99_999_999

pub fn number_in(text: Str) -> Number? { Number.of(try text.parse_digits(10)) }

// A date's menu is numbered as in 20270108. There's none after the year 9999.
pub fn number_on(date: time.Date) -> Number? {
  Number.of(10_000 * Int(date.year) + 100 * Int(date.month) + Int(date.day))
}

// A meal's remarks, in the order that they're made.
pub type Script = List<List<Word>>

pub spec fn spoken(script: [List<Word>]) -> [Word] { script.flat_map(remark => remark) }

pub fn talk_in(script: [List<Word>]) -> List<Word> {
  claim result == spoken(script)

  script.flat_map(remark => remark)
}

// Few drafts are turned down, so this seldom needs more than one or two.
pub fn script_for(number: Number, meal: Meal, topic: Str) -> Script {
  claim result.size == Speaker.all.size * meal.turns_each
  claim mentions(spoken(result), topic)
  claim offers_a_sentence(spoken(result), meal.capacity)

  var rng = random.stream(number, Int(meal))
  loop {
    script = draft(meal.turns_each, topic, edit rng)
    talk = talk_in(script)
    if talk.any(word => word.text == topic) and stars_fill(talk, meal.capacity) { return script }
  }
}

// Everyone has a turn before anyone has another.
fn draft(turns_each: Size, topic: Str, edit rng: Rng) -> Script {
  claim result.size == Speaker.all.size * turns_each

  var script = Script()
  for _ in 0..turns_each {
    var speakers: List<Speaker> = Speaker.all
    rng.shuffle(edit speakers)
    for speaker in speakers { script.push(remarks.make_remark(speaker, topic, edit rng)) }
  }

  script
}

// Soaking some of the talk, and letting the rest pass, gives just these words.
spec fn can_be_soaked(words: [Word], talk: [Word]) -> Bool {
  if words.is_empty() { return true }
  if talk.is_empty() { return false }
  earlier = talk[..talk.size - 1]
  can_be_soaked(words, earlier)
    or (words.last() == talk.last() and can_be_soaked(words[..words.size - 1], earlier))
}

pub spec fn offers_a_sentence(talk: [Word], capacity: Int) -> Bool {
  any words: List<Word> {
    words.size == capacity and can_be_soaked(words, talk) and is_sentence(texts(words))
  }
}

// Whether soaking every starred word fills the sponge.
fn stars_fill(talk: [Word], capacity: Capacity) -> Bool {
  claim if result { offers_a_sentence(talk, capacity) }

  var sponge = Sponge(capacity)
  for at, word in talk {
    invariant sponge.capacity == capacity and can_be_soaked(sponge.words, talk[..at])
    invariant if sponge.is_full() { is_sentence(texts(sponge.words)) }

    if hints.fits_next(sponge, word.text) { sponge.absorb(word) }
  }

  sponge.is_full()
}
