// A game is a day of meals, with a larger sponge at each.
import json { Json }
import random
import ./family { Word }
import ./remarks
import ./round { Round }
import ./saying { Saying }
import ./sponge { Capacity }

pub table Meal | title: Str       | capacity: Capacity | hour: Int {
  breakfast    | "Breakfast"      | 5                  | 8
  lunch        | "Lunch"          | 7                  | 13
  tea          | "Tea"            | 9                  | 16
  dinner       | "Dinner"         | 11                 | 19
  midnight     | "Midnight snack" | 14                 | 24
}

pub Meal is Json

pub type Day {
  pub readonly meal: Meal,
  pub readonly round: Round,
  // There's one for each meal at which the sponge has been wrung.
  pub readonly sayings: List<Saying>,
  seed: u32,
}
  claim Int(@meal) <= @sayings.size <= Int(@meal) + 1
  claim @round.sponge.capacity == @meal.capacity
  claim @round.topic == topic_at(@meal, @seed)
  claim if @sayings.size > Int(@meal) { @round.sponge.words.is_empty() }
  claim every i, said in @sayings {
    said.words.size == Meal.all[i].capacity
      and said.topic == topic_at(Meal.all[i], @seed)
      and said.is_as_judged()
  }
  // The family is always ahead of the sponge, so that new words come in from out of sight.
  claim not @round.air.needs_talk()
  // What has been said stays said.
  claim every method { (old @sayings).is_prefix_of(@sayings) }

pub fn Day.new(seed: u32) -> Day {
  claim result.meal == :breakfast and result.sayings.is_empty()
  claim result.round.sponge.words.is_empty()

  Day { meal: :breakfast, round: round_for(:breakfast, seed), sayings: [], seed }
}

fn topic_at(meal: Meal, seed: u32) -> Text {
  var rng = random.new(seed)
  remarks.pick_topics(Meal.all.size, edit rng)[Int(meal)]
}

// The talk depends on how much has been soaked, so a meal that's resumed doesn't start over.
fn round_for(meal: Meal, seed: u32, soaked: [Word] = []) -> Round {
  proved require soaked.size < meal.capacity

  talk = (soaked.size << 40) + Int(seed) * Meal.all.size + Int(meal)
  Round(meal.capacity, topic_at(meal, seed), talk, soaked)
}

// What was wrung out at this meal, or none if the sponge is still listening.
pub fn Day.saying(self) -> Saying? { @sayings.get(Int(@meal)) }

pub fn Day.next_meal(self) -> Meal? { Meal.all.get(Int(@meal) + 1) }

// A word has been soaked, and the last meal hasn't been wrung.
pub fn Day.is_under_way(self) -> Bool {
  @sayings.size < Meal.all.size and not (@sayings.is_empty() and @round.sponge.words.is_empty())
}

pub fn Day.points(self) -> Int {
  claim result == @sayings.sum(said => said.worth())

  @sayings.sum(said => said.points())
}

pub fn Day.advance(edit self, distance: Size, is_holding: Bool) {
  // The sponge holds just what it has soaked up, until that fills it and becomes this meal's
  // saying.
  spec soaked = old @round.soaked_by(distance, is_holding)
  claim if old @saying() is not none {
    identical(self, old self)
  } else if @saying() is some(said) {
    soaked.size >= @meal.capacity
      and said.words == soaked[..@meal.capacity]
      and said.topic == @round.topic
  } else {
    @round.sponge.words == soaked and @round.has_drifted(old @round, distance)
  }

  claim @meal == old @meal and @round.topic == old @round.topic

  if @saying() is not none { return }
  if @round.advance(distance, is_holding) is some(wrung) { @sayings.push(wrung) }
}

// Does nothing until the sponge has been wrung, so no meal can be skipped.
pub fn Day.serve_next_meal(edit self) {
  claim @sayings == old @sayings
  claim if old @saying() is none or old @meal == :midnight {
    identical(self, old self)
  } else {
    Int(@meal) == Int(old @meal) + 1 and @round.sponge.words.is_empty()
  }

  if @saying() is none { return }
  @meal = @next_meal() else return
  @round = round_for(@meal, @seed)
}

// What's saved of a day. The topics, the verdicts and the points all follow from it.
pub data Diary { seed: u32, meal: Meal, wrung: List<List<Word>>, soaked: List<Word> }
pub Diary is Json

pub fn Day.diary(self) -> Diary {
  Diary {
    seed: @seed,
    meal: @meal,
    wrung: @sayings.map(said => said.words),
    soaked: @round.sponge.words,
  }
}

fn Diary.could_be_true(self) -> Bool {
  is_listening = @wrung.size == Int(@meal) and @soaked.size < @meal.capacity
  is_wrung = @wrung.size == Int(@meal) + 1 and @soaked.is_empty()
  (is_listening or is_wrung)
    and @wrung.map(words => words.size) == Meal.all[..@wrung.size].map(meal => meal.capacity)
}

pub fn Day.resumed(diary: Diary) -> Day? {
  claim match result {
    some(day) => day.diary() == diary
    none => not diary.could_be_true()
  }

  if not diary.could_be_true() { return none }
  Diary { seed, meal, wrung, soaked } = diary
  var sayings = List<Saying>()
  for i, words in wrung { sayings.push(Saying(words, topic_at(Meal.all[i], seed))) }
  Day { meal, round: round_for(meal, seed, soaked), sayings, seed }
}

// A reload never adds, loses or reorders a word, or changes what a saying earned.
pub proof fn a_day_outlasts_a_reload(day: Day) {
  claim json.try_decode<Diary>(json.encode(day.diary())) == day.diary()
  claim if Day.resumed(day.diary()) returns resumed {
    resumed is some(back)
      and back.meal == day.meal
      and back.round.topic == day.round.topic
      and back.round.sponge == day.round.sponge
      and back.sayings == day.sayings
      and back.seed == day.seed
  }
}
