// A day as it's saved: how it's written, whether a save is sound, and how it's read back.
import json { Json }
import ./day { Bookmark, Day, Helping, Meal, SecondsLeft }
import ./dictionary
import ./family { Word }
import ./menu { Number }
import ./round { Progress, Spell }
import ./saying { Saying }

// The topics, the verdicts and the points aren't saved, since they all follow from this.
//
// Older saves still have to open, so each new fact became a field with a default. That has left two
// odd shapes, which only this file has to know:
// - Whether a helping had hints is stored apart from its words. `Wrung` puts them back together.
// - The latest helping is only stored if it's seconds that don't count, or don't yet. Otherwise the
//   size of `wrung` tells whether it's soaking or counts. `latest_helping` works that out.
pub data Diary {
  seed: u32,
  meal: Meal,
  // The words of the helping that counts, for each meal at which the sponge has been wrung.
  wrung: List<List<Word>>,
  soaked: List<Word>,
  seconds_left: SecondsLeft = 3,
  retry: Retry? = none,
  menu: Number? = none,
  // A menu's talk goes on after this many words.
  heard: Size = 0,
  // For each meal, whether the helping in `wrung` was made without hints.
  unaided: [Bool; 5] = [false; 5],
  // The same, for the helping in `retry` that was outdone.
  is_outdone_unaided: Bool = false,
  // The spell in which the first of `soaked` was soaked.
  begun_in: Spell? = none,
}

pub Diary is Json

// The latest helping, when an earlier one of the same meal counts in its place.
pub type Retry = unfinished | outdone(List<Word>)
pub Retry is Json { unfinished as "soaking" }

pub fn Diary.of(day: Day) -> Diary {
  retry: Retry? = match day.helping {
    :soaking if day.sayings.size > Int(day.meal) => :unfinished
    :outdone(said) => :outdone(said.words)
    else => none
  }

  var unaided = [false; 5]
  for i, said in day.sayings { unaided[i] = said.is_unaided }
  Diary {
    seed: day.seed,
    meal: day.meal,
    wrung: day.sayings.map(said => said.words),
    soaked: day.round.sponge.words,
    seconds_left: day.seconds_left,
    retry,
    menu: day.menu,
    heard: day.round.heard,
    unaided,
    is_outdone_unaided: day.helping is :outdone(latest) and latest.is_unaided,
    begun_in: day.round.begun_in,
  }
}

// A helping that has been wrung, and is yet to be judged again.
data Wrung { meal: Meal, words: [Word], is_unaided: Bool }

fn Diary.counting(self) -> List<Wrung> {
  proved require @wrung.size <= Meal.all.size

  List.filled_by(@wrung.size, i => Wrung {
    meal: Meal.all[i],
    words: @wrung[i],
    is_unaided: @unaided[i],
  })
}

fn Diary.outdone(self) -> Wrung? {
  some(:outdone(words)) = @retry else return none
  Wrung { meal: @meal, words, is_unaided: @is_outdone_unaided }
}

fn Diary.progress(self) -> Progress {
  Progress { soaked: @soaked, heard: @heard, begun_in: @begun_in }
}

type Flaw = wrong_helpings | wrong_seed | wrong_progress | wrong_size | stray_bonus | unknown_word

// This is all that's checked of a save, which is sound if it has no flaw. Unknown words come last,
// so a diary with that flaw has no other.
fn Diary.first_flaw(self) -> Flaw? {
  spec has_real_words = are_real(@soaked)
    and (every words in @wrung { are_real(words) })
    and (if @retry is some(:outdone(words)) { are_real(words) })
  claim if result is none { has_real_words }
  claim if result is some(:unknown_word) { not has_real_words }

  has_wrung = @wrung.size == Int(@meal) + 1
  fits_the_meal = match @retry {
    none => @wrung.size == Int(@meal) or (has_wrung and @soaked.is_empty())
    some(:unfinished) => has_wrung
    some(:outdone(_)) => has_wrung and @soaked.is_empty()
  }

  if not fits_the_meal { return :wrong_helpings }
  if @menu is some(number) and number != @seed { return :wrong_seed }
  if not day.can_reach(@progress(), @meal, @menu) { return :wrong_progress }

  var helpings = @counting()
  if @outdone() is some(latest) { helpings.push(latest) }

  // Only a menu's talk can run out before the sponge is full.
  if helpings.any(it => it.words.size > it.meal.capacity) { return :wrong_size }
  if @menu is none and helpings.any(it => it.words.size < it.meal.capacity) { return :wrong_size }

  if @is_outdone_unaided and @outdone() is none { return :stray_bonus }
  if @unaided[@wrung.size..].has(true) { return :stray_bonus }

  if not (are_real(@soaked) and helpings.all(it => are_real(it.words))) { return :unknown_word }
  none
}

fn are_real(words: [Word]) -> Bool {
  claim result == (every word in words { dictionary.has(word.text) })

  words.all(word => dictionary.has(word.text))
}

// A day could have written this, if its family could say anything at all.
spec fn Diary.is_sound_but_for_words(self) -> Bool {
  @first_flaw() returns _ and @first_flaw() is none | some(:unknown_word)
}

// Opens a saved day, unless there's anything wrong with it or with its words.
pub fn Diary.checked_day(self) -> Day? {
  claim if not @is_sound_but_for_words() {
    result is none
  } else if @unchecked_day() returns resumed {
    result == (if has_only_real_words(resumed) { some(resumed) } else { none })
  }

  if @first_flaw() is none { @unchecked_day() } else { none }
}

spec fn has_only_real_words(day: Day) -> Bool {
  are_real(day.round.sponge.words)
    and (every said in day.sayings { are_real(said.words) })
    and (if day.saying() is some(said) { are_real(said.words) })
}

fn Diary.unchecked_day(self) -> Day {
  proved require @is_sound_but_for_words()
  claim Diary.of(result) == self
  claim if result.round.talk is :scripted(words) {
    result.round.air.words_to_come() == words[@heard..]
  }

  sayings = @counting().map(it => it.judged(@seed))
  prove every i, said in sayings { said.words == @wrung[i] and said.is_unaided == @unaided[i] }
  prove every i in @wrung.size..5 { not @unaided[i] }
  resumed = Day.at(Bookmark {
    menu: @menu,
    meal: @meal,
    progress: @progress(),
    sayings,
    helping: @latest_helping(),
    seconds_left: @seconds_left,
    seed: @seed,
  })

  prove Diary.of(resumed).wrung == @wrung
  prove Diary.of(resumed).retry == @retry
  prove every i in 0..5 { Diary.of(resumed).unaided[i] == @unaided[i] }
  resumed
}

fn Diary.latest_helping(self) -> Helping {
  proved require @is_sound_but_for_words()

  if @outdone() is some(latest) { return :outdone(latest.judged(@seed)) }
  if @retry is none and @wrung.size > Int(@meal) { :counts } else { :soaking }
}

fn Wrung.judged(self, seed: u32) -> Saying {
  proved require @words.size <= @meal.capacity
  claim result.words == @words and result.is_unaided == @is_unaided

  spare = @meal.capacity - @words.size
  Saying(@words, day.topic_at(@meal, seed), spare: spare, is_unaided: @is_unaided)
}

// A reload never adds, loses or reorders a word, changes what a saying earned, or gives a second
// or a lost bonus back.
pub proof fn a_day_outlasts_a_reload(day: Day) {
  claim json.try_decode<Diary>(json.encode(Diary.of(day))) == Diary.of(day)
  claim if Diary.of(day).first_flaw() returns _ { Diary.of(day).is_sound_but_for_words() }
  claim if Diary.of(day).is_sound_but_for_words() and Diary.of(day).unchecked_day() returns back {
    back.meal == day.meal
      and back.round.topic == day.round.topic
      and back.round.sponge == day.round.sponge
      and back.round.begun_in == day.round.begun_in
      and back.sayings == day.sayings
      and back.helping == day.helping
      and back.seconds_left == day.seconds_left
      and back.seed == day.seed
      and back.menu == day.menu
      and (if day.round.talk is :scripted(words) {
        back.round.air.words_to_come() == words[day.round.heard..]
      })
  }

  if Diary.of(day).is_sound_but_for_words() and Diary.of(day).unchecked_day() returns back {
    prove every i, said in day.sayings { Diary.of(day).unaided[i] == said.is_unaided }
    prove every i, said in back.sayings { Diary.of(back).unaided[i] == said.is_unaided }
    prove back.sayings.size == day.sayings.size
    prove every i, said in day.sayings { back.sayings[i].words == said.words }
    prove every i, said in day.sayings { back.sayings[i].is_unaided == said.is_unaided }
    prove every i, said in day.sayings { back.sayings[i] == said }
  }
}
