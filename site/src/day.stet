// A game is a day of meals, with a larger sponge at each.
import random
import ./remarks
import ./round { Round }
import ./saying { Saying }
import ./sponge { Capacity }

pub table Meal | title: Str       | capacity: Capacity | hour: Int {
  breakfast    | "Breakfast"      | 5                  | 8
  lunch        | "Lunch"          | 7                  | 13
  tea          | "Tea"            | 9                  | 16
  dinner       | "Dinner"         | 11                 | 19
  midnight     | "Midnight snack" | 14                 | 24
}

pub type Day {
  pub readonly meal: Meal,
  pub readonly round: Round,
  // There's one for each meal at which the sponge has been wrung.
  pub readonly sayings: List<Saying>,
  seed: u32,
}
  claim Int(@meal) <= @sayings.size <= Int(@meal) + 1
  claim @round.sponge.capacity == @meal.capacity
  // The family is always ahead of the sponge, so that new words come in from out of sight.
  claim not @round.air.needs_talk()
  // What has been said stays said.
  claim every method { (old @sayings).is_prefix_of(@sayings) }

pub fn Day.new(seed: u32) -> Day {
  claim result.meal == :breakfast and result.sayings.is_empty()
  claim result.round.sponge.words.is_empty()

  Day { meal: :breakfast, round: round_for(:breakfast, seed), sayings: [], seed }
}

fn round_for(meal: Meal, seed: u32) -> Round {
  var rng = random.new(seed)
  topics = remarks.pick_topics(Meal.all.size, edit rng)
  Round(meal.capacity, topics[Int(meal)], Int(seed) * Meal.all.size + Int(meal))
}

// What was wrung out at this meal, or none if the sponge is still listening.
pub fn Day.saying(self) -> Saying? { @sayings.get(Int(@meal)) }

pub fn Day.next_meal(self) -> Meal? { Meal.all.get(Int(@meal) + 1) }

pub fn Day.points(self) -> Int {
  claim result == @sayings.sum(said => said.worth())

  @sayings.sum(said => said.points())
}

pub fn Day.advance(edit self, distance: Size, is_holding: Bool) {
  // The sponge holds just what it has soaked up, until that fills it and becomes this meal's
  // saying.
  spec soaked = old @round.soaked_by(distance, is_holding)
  claim if old @saying() is not none {
    identical(self, old self)
  } else if @saying() is some(said) {
    soaked.size >= @meal.capacity
      and said.words == soaked[..@meal.capacity]
      and said.topic == @round.topic
  } else {
    @round.sponge.words == soaked and @round.has_drifted(old @round, distance)
  }

  claim @meal == old @meal and @round.topic == old @round.topic

  if @saying() is not none { return }
  if @round.advance(distance, is_holding) is some(wrung) { @sayings.push(wrung) }
}

// Does nothing until the sponge has been wrung, so no meal can be skipped.
pub fn Day.serve_next_meal(edit self) {
  claim @sayings == old @sayings
  claim if old @saying() is none or old @meal == :midnight {
    identical(self, old self)
  } else {
    Int(@meal) == Int(old @meal) + 1 and @round.sponge.words.is_empty()
  }

  if @saying() is none { return }
  @meal = @next_meal() else return
  @round = round_for(@meal, @seed)
}
