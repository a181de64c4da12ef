// A game is a day of meals, with a larger sponge at each.
import json { Json }
import random
import ./dictionary
import ./family { Word }
import ./menu { Number }
import ./remarks
import ./round { Progress, Round, Spell }
import ./saying { Saying }
import ./sponge { Capacity }

// On a set menu, everyone in the family makes `turns_each` remarks.
pub table Meal | title: Str       | capacity: Capacity | hour: Int | turns_each: Size {
  breakfast    | "Breakfast"      | 5                  | 8         | 2
  lunch        | "Lunch"          | 7                  | 13        | 3
  tea          | "Tea"            | 9                  | 16        | 3
  dinner       | "Dinner"         | 11                 | 19        | 4
  midnight     | "Midnight snack" | 14                 | 24        | 4
}

pub Meal is Json

pub const seconds_a_day = 3

pub type SecondsLeft = Int where 0 <= it <= seconds_a_day

// How the meal's latest helping stands. It's outdone if an earlier one earned as much.
pub type Helping = soaking | counts | outdone(Saying)

pub type Day {
  // An ordinary day has none.
  pub readonly menu: Number?,
  pub readonly meal: Meal,
  pub readonly round: Round,
  // The helping that counts, for each meal at which the sponge has been wrung.
  pub readonly sayings: List<Saying>,
  pub readonly helping: Helping,
  pub readonly seconds_left: SecondsLeft,
  seed: u32,
}
  claim Int(@meal) <= @sayings.size <= Int(@meal) + 1
  claim @round.sponge.capacity == @meal.capacity
  claim @round.topic == topic_at(@meal, @seed)
  claim if @helping != :soaking {
    @sayings.size > Int(@meal) and @round.sponge.words.is_empty()
  }
  claim every i, said in @sayings { is_said_at(said, Meal.all[i], @seed, @menu) }
  claim if @helping is :outdone(said) { is_said_at(said, @meal, @seed, @menu) }
  // A menu's number fixes its topics and its talk, however it's played.
  claim match @menu {
    some(number) => @seed == number and @round.talk == :scripted(talk_at(@meal, number))
    none => @round.talk is :endless(_)
  }
  claim every method { @menu == old @menu and @seed == old @seed }
  // What has been said stays said, unless a later helping of the same meal earns more.
  claim every method {
    @sayings.size >= old @sayings.size
      and (every i, said in old @sayings {
        @sayings[i] == said or (i == Int(old @meal) and @sayings[i].worth() > said.worth())
      })
  }
  // Seconds never lower a day's points.
  claim every method { @worth() >= old @worth() }
  // A meal is only served again at the cost of one of the day's seconds, which never come back.
  claim every method {
    is_served_again = @meal == old @meal and @helping == :soaking and old @helping != :soaking
    Int(@meal) >= Int(old @meal)
      and @seconds_left == old @seconds_left - (if is_served_again { 1 } else { 0 })
  }

spec fn is_said_at(said: Saying, meal: Meal, seed: u32, number: Number?) -> Bool {
  said.capacity() == meal.capacity
    and (said.spare == 0 or number is not none)
    and said.topic == topic_at(meal, seed)
    and said.is_as_judged()
}

pub fn Day.new(seed: u32) -> Day {
  claim result.is_fresh() and result.menu is none

  first_helping(seed, none)
}

pub fn Day.of_menu(number: Number) -> Day {
  claim result.is_fresh() and result.menu == number

  first_helping(number, number)
}

pub spec fn Day.is_fresh(self) -> Bool {
  @meal == :breakfast and @sayings.is_empty() and @seconds_left == 3 and @is_at_the_start()
}

// The sponge is empty and listening, and all of a menu's talk for the meal is still to come.
pub spec fn Day.is_at_the_start(self) -> Bool {
  @helping == :soaking
    and @round.sponge.words.is_empty()
    and (if @round.talk is :scripted(words) { @round.air.words_to_come() == words })
}

fn first_helping(seed: u32, number: Number?) -> Day {
  proved require number is none or number == seed

  Day {
    menu: number,
    meal: :breakfast,
    round: round_for(:breakfast, seed, number, seconds_a_day),
    sayings: [],
    helping: :soaking,
    seconds_left: seconds_a_day,
    seed,
  }
}

fn topic_at(meal: Meal, seed: u32) -> Text {
  var rng = random.new(seed)
  remarks.pick_topics(Meal.all.size, edit rng)[Int(meal)]
}

fn script_at(meal: Meal, number: Number) -> menu.Script {
  menu.script_for(number, meal, topic_at(meal, number))
}

fn talk_at(meal: Meal, number: Number) -> List<Word> { menu.words_of(script_at(meal, number)) }

fn round_for(
  meal: Meal,
  seed: u32,
  number: Number?,
  seconds_left: SecondsLeft,
  progress: Progress = Progress {},
) -> Round {
  proved require can_reach(progress, meal, number)

  topic = topic_at(meal, seed)
  if number is some(set) {
    return Round.of_script(meal.capacity, topic, script_at(meal, set), progress)
  }

  talk_seed = chatter_seed(meal, seed, seconds_a_day - seconds_left, progress.soaked.size)
  Round(meal.capacity, topic, talk_seed, progress)
}

// A helping of this meal could have got this far.
fn can_reach(progress: Progress, meal: Meal, number: Number?) -> Bool {
  // A menu's talk is slow to make, so that's only done if some of it has been heard.
  script_size = if progress.heard > 0 and number is some(set) { talk_at(meal, set).size } else { 0 }
  progress.is_possible(meal.capacity, script_size)
}

// Endless talk depends on the seconds taken and the words soaked, so a meal that's served again or
// resumed doesn't start over. Each part has bits of its own, so no two cases share a seed: the day
// and its meal fit in the lowest 40, and a sponge's count of words in the next 8.
fn chatter_seed(meal: Meal, seed: u32, seconds_taken: Int, words_soaked: Size) -> Int {
  (seconds_taken << 48) + (words_soaked << 40) + Int(seed) * Meal.all.size + Int(meal)
}

// What this meal's latest helping wrung out, or none if the sponge is still listening.
pub fn Day.saying(self) -> Saying? {
  match @helping {
    :soaking => none
    :counts => @sayings[Int(@meal)]
    :outdone(said) => said
  }
}

// The earlier helping of this meal that counts in place of the latest, if there is one.
pub fn Day.earlier_saying(self) -> Saying? {
  if @helping == :counts { none } else { @sayings.get(Int(@meal)) }
}

pub fn Day.next_meal(self) -> Meal? { Meal.all.get(Int(@meal) + 1) }

// Something has been soaked or wrung, and there's still a helping to wring.
pub fn Day.is_under_way(self) -> Bool {
  is_finished = @next_meal() is none and @helping != :soaking
  not is_finished and not (@sayings.is_empty() and @round.sponge.words.is_empty())
}

pub spec fn Day.worth(self) -> Int { @sayings.sum(said => said.worth()) }

pub fn Day.points(self) -> Int {
  claim result == @worth()

  @sayings.sum(said => said.points())
}

pub fn Day.advance(edit self, distance: Size, is_holding: Bool, spell: Spell? = none) {
  // The sponge holds just what it has soaked up, until that fills it or the talk runs out. That's
  // then this helping's saying.
  spec soaked = old @round.soaked_by(distance, is_holding)
  spec is_over = soaked.size >= (old @meal).capacity or old @round.runs_out_by(distance, is_holding)
  claim if old @saying() is not none {
    identical(self, old self)
  } else if @saying() is some(said) {
    is_over
      and said.words == soaked[..min(soaked.size, @meal.capacity)]
      and said.topic == @round.topic
  } else {
    not is_over and @round.sponge.words == soaked and @round.has_drifted(old @round, distance)
  }

  // A helping is unaided just when hints are off as it's wrung, and in the same spell as at its
  // first word. Nothing that came before that word matters.
  spec first_spell = if old @round.sponge.words.is_empty() { spell } else { old @round.begun_in }
  claim if old @saying() is none {
    match @saying() {
      some(said) => said.is_unaided == (spell is not none and spell == first_spell)
      none => soaked.is_empty() or @round.begun_in == first_spell
    }
  }

  // The page never promises a bonus that isn't given, or keeps quiet about one that is.
  claim if old @saying() is none {
    old @round.can_earn_bonus(spell) == (@saying()?.is_unaided else @round.can_earn_bonus(spell))
  }

  // The meal's best helping counts, and the earlier on a tie.
  claim if old @saying() is none and @saying() is some(said) {
    if old @sayings.get(Int(@meal)) is some(earlier) and earlier.worth() >= said.worth() {
      @sayings == old @sayings and @earlier_saying() == earlier
    } else {
      @sayings[Int(@meal)] == said and @earlier_saying() is none
    }
  } else {
    @sayings == old @sayings
  }

  claim @meal == old @meal and @round.topic == old @round.topic

  if @helping != :soaking { return }
  wrung = @round.advance(distance, is_holding, spell) else return
  if @sayings.size == Int(@meal) {
    @sayings.push(wrung)
    @helping = :counts
  } else if wrung.points() > @sayings[Int(@meal)].points() {
    @sayings[Int(@meal)] = wrung
    @helping = :counts
  } else {
    @helping = :outdone(wrung)
  }
}

// Does nothing until the sponge has been wrung, or once the day's seconds have gone.
pub fn Day.serve_seconds(edit self) {
  claim @sayings == old @sayings and @meal == old @meal and @round.topic == old @round.topic
  claim if old @saying() is none or old @seconds_left == 0 {
    identical(self, old self)
  } else {
    @is_at_the_start() and @seconds_left == old @seconds_left - 1
  }

  if @helping == :soaking or @seconds_left == 0 { return }
  @seconds_left -= 1
  @helping = :soaking
  @round = round_for(@meal, @seed, @menu, @seconds_left)
}

// Does nothing until the sponge has been wrung, so no meal can be skipped.
pub fn Day.serve_next_meal(edit self) {
  claim @sayings == old @sayings
  claim if old @saying() is none or old @meal == :midnight {
    identical(self, old self)
  } else {
    Int(@meal) == Int(old @meal) + 1 and @is_at_the_start()
  }

  if @helping == :soaking { return }
  @meal = @next_meal() else return
  @helping = :soaking
  @round = round_for(@meal, @seed, @menu, @seconds_left)
}

// What's saved of a day. The topics, the verdicts and the points all follow from it.
pub data Diary {
  seed: u32,
  meal: Meal,
  wrung: List<List<Word>>,
  soaked: List<Word>,
  seconds_left: SecondsLeft = 3,
  // The latest helping, if an earlier one of the same meal counts in its place.
  retry: Retry? = none,
  menu: Number? = none,
  // A menu's talk goes on after this many words.
  heard: Size = 0,
  // For each meal, whether the helping in `wrung` was made without hints.
  unaided: [Bool; 5] = [false; 5],
  // The same, for the helping in `retry` that was outdone.
  is_outdone_unaided: Bool = false,
  // The spell in which the first of `soaked` was soaked.
  begun_in: Spell? = none,
}

pub Diary is Json

pub type Retry = soaking | outdone(List<Word>)
pub Retry is Json

pub fn Day.diary(self) -> Diary {
  retry: Retry? = match @helping {
    :soaking if @sayings.size > Int(@meal) => :soaking
    :outdone(said) => :outdone(said.words)
    else => none
  }

  var unaided = [false; 5]
  for i, said in @sayings { unaided[i] = said.is_unaided }
  Diary {
    seed: @seed,
    meal: @meal,
    wrung: @sayings.map(said => said.words),
    soaked: @round.sponge.words,
    seconds_left: @seconds_left,
    retry,
    menu: @menu,
    heard: @round.heard,
    unaided,
    is_outdone_unaided: @helping is :outdone(latest) and latest.is_unaided,
    begun_in: @round.begun_in,
  }
}

fn Diary.progress(self) -> Progress {
  Progress { soaked: @soaked, heard: @heard, begun_in: @begun_in }
}

fn Diary.could_be_true(self) -> Bool {
  has_wrung = @wrung.size == Int(@meal) + 1
  fits_the_meal = match @retry {
    none => @wrung.size == Int(@meal) or (has_wrung and @soaked.is_empty())
    some(:soaking) => has_wrung
    some(:outdone(words)) => has_wrung and @soaked.is_empty() and @could_wring(words, @meal)
  }

  fits_the_talk = (@menu is none or @menu == @seed) and can_reach(@progress(), @meal, @menu)
  if not (fits_the_meal and fits_the_talk) { return false }
  if not @bonuses_have_helpings() { return false }
  for i, words in @wrung {
    if not @could_wring(words, Meal.all[i]) { return false }
  }

  true
}

fn Diary.bonuses_have_helpings(self) -> Bool {
  (@retry is some(:outdone(_)) or not @is_outdone_unaided)
    and Meal.all.all(meal => Int(meal) < @wrung.size or not @unaided[Int(meal)])
}

// Only a menu's talk can run out before the sponge is full.
fn Diary.could_wring(self, words: [Word], meal: Meal) -> Bool {
  words.size == meal.capacity or (words.size < meal.capacity and @menu is not none)
}

fn saying_at(meal: Meal, seed: u32, words: [Word], is_unaided: Bool) -> Saying {
  proved require words.size <= meal.capacity

  Saying(words, topic_at(meal, seed), spare: meal.capacity - words.size, is_unaided: is_unaided)
}

pub fn Day.resumed(diary: Diary) -> Day? {
  claim match result {
    some(day) => day.diary() == diary
    none => not diary.could_be_true()
  }

  claim if result is some(day) and day.round.talk is :scripted(words) {
    day.round.air.words_to_come() == words[diary.heard..]
  }

  if not diary.could_be_true() { return none }
  Diary { seed, meal, wrung, seconds_left, retry, menu: number, .. } = diary
  var sayings = List<Saying>()
  for i, words in wrung {
    sayings.push(saying_at(Meal.all[i], seed, words, diary.unaided[i]))
  }

  helping: Helping = match retry {
    some(:outdone(words)) => :outdone(saying_at(meal, seed, words, diary.is_outdone_unaided))
    none if wrung.size > Int(meal) => :counts
    else => :soaking
  }

  round = round_for(meal, seed, number, seconds_left, diary.progress())
  Day { menu: number, meal, round, sayings, helping, seconds_left, seed }
}

// Resumes a saved day, unless it has a word that isn't one of the game's.
pub fn Day.opened(diary: Diary) -> Day? {
  claim if Day.resumed(diary) returns resumed {
    result == (if resumed is some(day) and day.has_only_real_words() { resumed } else { none })
  }

  if diary.retry is some(:outdone(words)) and not are_real(words) { return none }
  if not are_real(diary.soaked) or not diary.wrung.all(words => are_real(words)) { return none }
  Day.resumed(diary)
}

fn are_real(words: [Word]) -> Bool {
  claim result == (every word in words { dictionary.has(word.text) })

  words.all(word => dictionary.has(word.text))
}

spec fn Day.has_only_real_words(self) -> Bool {
  are_real(@round.sponge.words)
    and (every said in @sayings { are_real(said.words) })
    and (if @saying() is some(said) { are_real(said.words) })
}

// A reload never adds, loses or reorders a word, changes what a saying earned, or gives a second
// or a lost bonus back.
pub proof fn a_day_outlasts_a_reload(day: Day) {
  claim json.try_decode<Diary>(json.encode(day.diary())) == day.diary()
  claim if Day.resumed(day.diary()) returns resumed {
    resumed is some(back)
      and back.meal == day.meal
      and back.round.topic == day.round.topic
      and back.round.sponge == day.round.sponge
      and back.round.begun_in == day.round.begun_in
      and back.sayings == day.sayings
      and back.helping == day.helping
      and back.seconds_left == day.seconds_left
      and back.seed == day.seed
      and back.menu == day.menu
      and (if day.round.talk is :scripted(words) {
        back.round.air.words_to_come() == words[day.round.heard..]
      })
  }

  if Day.resumed(day.diary()) returns some(back) {
    prove every i, said in day.sayings { day.diary().unaided[i] == said.is_unaided }
    prove every i, said in back.sayings { back.diary().unaided[i] == said.is_unaided }
    prove back.sayings.size == day.sayings.size
    prove every i, said in day.sayings { back.sayings[i].words == said.words }
    prove every i, said in day.sayings { back.sayings[i].is_unaided == said.is_unaided }
    prove every i, said in day.sayings { back.sayings[i] == said }
  }
}
