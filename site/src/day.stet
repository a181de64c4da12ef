// A game is a day of meals, with a larger sponge at each. diary.stet has how one is saved.
import json { Json }
import random
import ./family { Word }
import ./menu { Number }
import ./remarks
import ./round { Progress, Round, Spell }
import ./saying { Saying }
import ./sponge { Capacity }

// On a set menu, everyone in the family makes `turns_each` remarks.
pub table Meal | title: Str       | capacity: Capacity | hour: Int | turns_each: Size {
  breakfast    | "Breakfast"      | 5                  | 8         | 2
  lunch        | "Lunch"          | 7                  | 13        | 3
  tea          | "Tea"            | 9                  | 16        | 3
  dinner       | "Dinner"         | 11                 | 19        | 4
  midnight     | "Midnight snack" | 14                 | 24        | 4
}

pub Meal is Json

pub const seconds_a_day = 3

pub type SecondsLeft = Int where 0 <= it <= seconds_a_day

// How the meal's latest helping stands, whether that's its first or its seconds. It's outdone if an
// earlier one earned as much.
pub type Helping = soaking | counts | outdone(Saying)

pub type Day {
  // An ordinary day has none.
  pub readonly menu: Number?,
  pub readonly meal: Meal,
  pub readonly round: Round,
  // The helping that counts, for each meal at which the sponge has been wrung.
  pub readonly sayings: List<Saying>,
  pub readonly helping: Helping,
  pub readonly seconds_left: SecondsLeft,
  pub readonly seed: u32,
}
  claim Int(@meal) <= @sayings.size <= Int(@meal) + 1
  claim @round.sponge.capacity == @meal.capacity
  claim @round.topic == topic_at(@meal, @seed)
  claim if @helping != :soaking {
    @sayings.size > Int(@meal) and @round.sponge.words.is_empty()
  }
  claim every i, said in @sayings { is_said_at(said, Meal.all[i], @seed, @menu) }
  claim if @helping is :outdone(said) { is_said_at(said, @meal, @seed, @menu) }
  // A menu's number fixes its topics and its talk, however it's played.
  claim match @menu {
    some(number) => @seed == number and @round.talk == :scripted(talk_at(@meal, number))
    none => @round.talk is :endless(_)
  }
  claim every method { @menu == old @menu and @seed == old @seed }
  // What has been said stays said, unless a later helping of the same meal earns more.
  claim every method {
    @sayings.size >= old @sayings.size
      and (every i, said in old @sayings {
        @sayings[i] == said or (i == Int(old @meal) and @sayings[i].worth() > said.worth())
      })
  }
  // Seconds never lower a day's points.
  claim every method { @worth() >= old @worth() }
  // A meal is only served again at the cost of one of the day's seconds, which never come back.
  claim every method {
    is_served_again = @meal == old @meal and @helping == :soaking and old @helping != :soaking
    Int(@meal) >= Int(old @meal)
      and @seconds_left == old @seconds_left - (if is_served_again { 1 } else { 0 })
  }

spec fn is_said_at(said: Saying, meal: Meal, seed: u32, number: Number?) -> Bool {
  said.capacity() == meal.capacity
    and (said.spare == 0 or number is not none)
    and said.topic == topic_at(meal, seed)
    and said.is_as_judged()
}

pub fn Day.new(seed: u32) -> Day {
  claim result.is_fresh() and result.menu is none

  first_helping(seed, none)
}

pub fn Day.of_menu(number: Number) -> Day {
  claim result.is_fresh() and result.menu == number

  first_helping(number, number)
}

pub spec fn Day.is_fresh(self) -> Bool {
  @meal == :breakfast and @sayings.is_empty() and @seconds_left == 3 and @is_at_the_start()
}

// The sponge is empty and listening, and all of a menu's talk for the meal is still to come.
pub spec fn Day.is_at_the_start(self) -> Bool {
  @helping == :soaking
    and @round.sponge.words.is_empty()
    and (if @round.talk is :scripted(words) { @round.air.words_to_come() == words })
}

fn first_helping(seed: u32, number: Number?) -> Day {
  proved require number is none or number == seed

  Day {
    menu: number,
    meal: :breakfast,
    round: round_for(:breakfast, seed, number, seconds_a_day),
    sayings: [],
    helping: :soaking,
    seconds_left: seconds_a_day,
    seed,
  }
}

pub fn topic_at(meal: Meal, seed: u32) -> Text {
  var rng = random.new(seed)
  remarks.pick_topics(Meal.all.size, edit rng)[Int(meal)]
}

fn script_at(meal: Meal, number: Number) -> menu.Script {
  menu.script_for(number, meal, topic_at(meal, number))
}

fn talk_at(meal: Meal, number: Number) -> List<Word> { menu.talk_in(script_at(meal, number)) }

fn round_for(
  meal: Meal,
  seed: u32,
  number: Number?,
  seconds_left: SecondsLeft,
  progress: Progress = Progress {},
) -> Round {
  proved require can_reach(progress, meal, number)

  topic = topic_at(meal, seed)
  if number is some(set) {
    return Round.of_script(meal.capacity, topic, script_at(meal, set), progress)
  }

  talk_seed = chatter_seed(meal, seed, seconds_a_day - seconds_left, progress.soaked.size)
  Round(meal.capacity, topic, talk_seed, progress)
}

// A helping of this meal could have got this far.
pub fn can_reach(progress: Progress, meal: Meal, number: Number?) -> Bool {
  // A menu's talk is slow to make, so that's only done if some of it has been heard.
  script_size = if progress.heard > 0 and number is some(set) { talk_at(meal, set).size } else { 0 }
  progress.is_possible(meal.capacity, script_size)
}

// Endless talk depends on the seconds taken and the words soaked, so a meal that's served again or
// resumed doesn't start over. Each part has bits of its own, so no two cases share a seed: the day
// and its meal fit in the lowest 40, and a sponge's count of words in the next 8.
fn chatter_seed(meal: Meal, seed: u32, seconds_taken: Int, words_soaked: Size) -> Int {
  (seconds_taken << 48) + (words_soaked << 40) + Int(seed) * Meal.all.size + Int(meal)
}

// What this meal's latest helping wrung out, or none if the sponge is still listening.
pub fn Day.saying(self) -> Saying? {
  match @helping {
    :soaking => none
    :counts => @sayings[Int(@meal)]
    :outdone(said) => said
  }
}

// The earlier helping of this meal that counts in place of the latest, if there is one.
pub fn Day.earlier_saying(self) -> Saying? {
  if @helping == :counts { none } else { @sayings.get(Int(@meal)) }
}

pub fn Day.next_meal(self) -> Meal? { Meal.all.get(Int(@meal) + 1) }

// Something has been soaked or wrung, and there's still a helping to wring.
pub fn Day.is_under_way(self) -> Bool {
  is_finished = @next_meal() is none and @helping != :soaking
  not is_finished and not (@sayings.is_empty() and @round.sponge.words.is_empty())
}

pub spec fn Day.worth(self) -> Int { @sayings.sum(said => said.worth()) }

pub fn Day.points(self) -> Int {
  claim result == @worth()

  @sayings.sum(said => said.points())
}

pub fn Day.advance(edit self, distance: Size, is_holding: Bool, spell: Spell? = none) {
  // The sponge holds just what it has soaked up, until that fills it or the talk runs out. That's
  // then this helping's saying.
  spec soaked = old @round.soaked_by(distance, is_holding)
  spec is_over = soaked.size >= (old @meal).capacity or old @round.runs_out_by(distance, is_holding)
  claim if old @saying() is not none {
    identical(self, old self)
  } else if @saying() is some(said) {
    is_over
      and said.words == soaked[..min(soaked.size, @meal.capacity)]
      and said.topic == @round.topic
  } else {
    not is_over and @round.sponge.words == soaked and @round.has_drifted(old @round, distance)
  }

  // A helping is unaided just when hints are off as it's wrung, and in the same spell as at its
  // first word. Nothing that came before that word matters.
  spec first_spell = if old @round.sponge.words.is_empty() { spell } else { old @round.begun_in }
  claim if old @saying() is none {
    match @saying() {
      some(said) => said.is_unaided == (spell is not none and spell == first_spell)
      none => soaked.is_empty() or @round.begun_in == first_spell
    }
  }

  // The page never promises a bonus that isn't given, or keeps quiet about one that is.
  claim if old @saying() is none {
    old @round.can_earn_bonus(spell) == (@saying()?.is_unaided else @round.can_earn_bonus(spell))
  }

  // The meal's best helping counts, and the earlier on a tie.
  claim if old @saying() is none and @saying() is some(said) {
    if old @sayings.get(Int(@meal)) is some(earlier) and earlier.worth() >= said.worth() {
      @sayings == old @sayings and @earlier_saying() == earlier
    } else {
      @sayings[Int(@meal)] == said and @earlier_saying() is none
    }
  } else {
    @sayings == old @sayings
  }

  claim @meal == old @meal and @round.topic == old @round.topic

  if @helping != :soaking { return }
  wrung = @round.advance(distance, is_holding, spell) else return
  if @sayings.size == Int(@meal) {
    @sayings.push(wrung)
    @helping = :counts
  } else if wrung.points() > @sayings[Int(@meal)].points() {
    @sayings[Int(@meal)] = wrung
    @helping = :counts
  } else {
    @helping = :outdone(wrung)
  }
}

// Does nothing until the sponge has been wrung, or once the day's seconds have gone.
pub fn Day.serve_seconds(edit self) {
  claim @sayings == old @sayings and @meal == old @meal and @round.topic == old @round.topic
  claim if old @saying() is none or old @seconds_left == 0 {
    identical(self, old self)
  } else {
    @is_at_the_start() and @seconds_left == old @seconds_left - 1
  }

  if @helping == :soaking or @seconds_left == 0 { return }
  @seconds_left -= 1
  @helping = :soaking
  @round = round_for(@meal, @seed, @menu, @seconds_left)
}

// Does nothing until the sponge has been wrung, so no meal can be skipped.
pub fn Day.serve_next_meal(edit self) {
  claim @sayings == old @sayings
  claim if old @saying() is none or old @meal == :midnight {
    identical(self, old self)
  } else {
    Int(@meal) == Int(old @meal) + 1 and @is_at_the_start()
  }

  if @helping == :soaking { return }
  @meal = @next_meal() else return
  @helping = :soaking
  @round = round_for(@meal, @seed, @menu, @seconds_left)
}

// Where a day has got to. Its topics and its talk follow from this.
pub data Bookmark {
  menu: Number?,
  meal: Meal,
  progress: Progress,
  sayings: List<Saying>,
  helping: Helping,
  seconds_left: SecondsLeft,
  seed: u32,
}

pub fn Day.at(take bookmark: Bookmark) -> Day {
  proved require bookmark.is_a_days()
  claim result.sayings == bookmark.sayings and result.helping == bookmark.helping
  claim result.round.progress() == bookmark.progress

  Bookmark { menu: number, meal, progress, sayings, helping, seconds_left, seed } = take bookmark
  round = round_for(meal, seed, number, seconds_left, progress)
  Day { menu: number, meal, round, sayings, helping, seconds_left, seed }
}

// It has what Day's claims ask for.
spec fn Bookmark.is_a_days(self) -> Bool {
  Int(@meal) <= @sayings.size <= Int(@meal) + 1
    and (@helping == :soaking or (@sayings.size > Int(@meal) and @progress.soaked.is_empty()))
    and (every i, said in @sayings { is_said_at(said, Meal.all[i], @seed, @menu) })
    and (if @helping is :outdone(said) { is_said_at(said, @meal, @seed, @menu) })
    and (@menu is none or @menu == @seed)
    and can_reach(@progress, @meal, @menu)
}
