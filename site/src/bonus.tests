// Earning and losing the bonus for no hints on the page.
import test_tabs { BrowserTab, css, open_tab, wait }
import ./diary { Diary }
import ./family { Word }
import ./helpers { said_by }
import ./player { offers_bonus, open_game, scores, splice, sum, switch_hints, tap_next_word }
import ./staging { fill_with, load_diary, run_out, saved_diary }

with test_tabs

// Each seed is one with which the words that `fill_with` waits for come soon.
fn open_breakfast(seed: u32 = 83987) -> BrowserTab {
  tab = open_game()
  load_diary(tab, Diary { seed, meal: :breakfast, wrung: [], soaked: [] })
  tab
}

// `fill_with` changes the words in the sponge, but not how the hints stood at the first of them.
fn say(tab: BrowserTab, text: Str) {
  tap_next_word(tab)
  fill_with(tab, text)
}

const with_bonus = "( 50 words + 50 no hints ) × 1 speaker = 100 points"
const without_bonus = "50 words × 1 speaker = 50 points"

test "a sentence without hints has one more term, and is pinned with it" {
  (has_hints, shown, points) = each((false, with_bonus, "100"), (true, without_bonus, "50"))
  tab = open_breakfast()
  if not has_hints { switch_hints(tab) }
  say(tab, "you and I eloped again")

  // What the hints do afterward changes nothing.
  for _ in 0..3 {
    expect sum(tab) == shown and scores(tab) == [points, points]
    expect tab.texts(css(".note b")) == [points] and tab.is_visible("Pinned to the fridge")
    expect tab.is_visible("Best day: {points}")
    switch_hints(tab)
    tab.reload()
  }
}

test "the bonus is added to the words, nesting and topic, and the speakers multiply it all" {
  tab = open_game()
  switch_hints(tab)
  splice(tab, "custard hears the vicar ducked")
  expect sum(tab) == "( 50 words + 30 nesting + 40 topic + 50 no hints ) × 3 speakers = 510 points"
}

test "hints may be on until the first word is soaked, and no later" {
  is_in_time = each(true, false)
  tab = open_breakfast()
  wait(10s)
  for _ in 0..2 { switch_hints(tab) }
  if not is_in_time { tap_next_word(tab) }
  switch_hints(tab)
  say(tab, "you and I eloped again")
  expect sum(tab) == if is_in_time { with_bonus } else { without_bonus }
}

test "a moment of hints while paused loses the bonus, for that helping alone" {
  set_time_limit(2m)
  tab = open_breakfast()
  switch_hints(tab)
  for _ in 0..2 { tap_next_word(tab) }
  expect offers_bonus(tab)
  tab.click("Pause")
  for _ in 0..2 { switch_hints(tab) }
  tab.click("Resume")
  expect not offers_bonus(tab)
  fill_with(tab, "you and I eloped again")
  expect sum(tab) == without_bonus

  tab.click("On to lunch")
  expect offers_bonus(tab)
  say(tab, "the soggy goose sneezed loudly again today")
  expect scores(tab) == ["50", "120", "170"]
}

test "a muddle without hints is marked, earns nothing and isn't pinned" {
  tab = open_breakfast(seed: 154)
  switch_hints(tab)
  say(tab, "the goose sneeze loudly today")
  expect tab.texts(css(".marked .word")) == ["sneeze"] and scores(tab) == ["0", "0"]
  expect tab.count(css(".note, .term")) == 0
}

test "a menu's short sentence earns the bonus, in the review and the copied result too" {
  set_time_limit(2m)
  tab = open_game()
  switch_hints(tab)
  load_diary(tab, Diary { seed: 42, menu: 42, meal: :lunch, wrung: [[]], soaked: [] })
  tap_next_word(tab)
  run_out(tab, saved_diary(tab), said_by(:mum, "the goose sneezed"))
  expect sum(tab) == "( 30 words + 50 no hints ) × 1 speaker = 80 points"
  for meal in ["tea", "dinner", "midnight snack"] {
    tab.click("On to {meal}")
    tap_next_word(tab)
    run_out(tab, saved_diary(tab), said_by(:mum, "the the"))
  }

  tab.click("Review the day")
  expect tab.texts(css(".review li b")) == ["0", "80", "0", "0", "0"]
  tab.click("Copy result")
  expect (tab.copied() else "").lines()[1..7]
    == ["Breakfast: 0", "Lunch: 80", "Tea: 0", "Dinner: 0", "Midnight snack: 0", "Total: 80"]
}

test "seconds without hints outdo the same sentence with them, and take its place on the fridge" {
  set_time_limit(2m)
  tab = open_breakfast(seed: 46817)
  say(tab, "Gran knows who sneezed loudly")
  expect scores(tab) == ["80", "80"]
  tab.click("Seconds, please")
  switch_hints(tab)
  say(tab, "Gran knows who sneezed loudly")
  expect scores(tab) == ["130", "130"] and tab.count(css(".earlier")) == 0
  expect tab.texts(css(".note blockquote, .note b")) == ["Gran knows who sneezed loudly.", "130"]
}

test "a helping that's outdone keeps its own bonus, and lends none to the one that counts" {
  tab = open_game("/?menu=42")
  run_out(tab, saved_diary(tab), said_by(:mum, "geese who knit sneezed"))
  tab.click("Seconds, please")
  switch_hints(tab)
  tap_next_word(tab)
  run_out(tab, saved_diary(tab), said_by(:mum, "geese sneezed"))
  for _ in 0..2 {
    expect sum(tab) == "( 20 words + 50 no hints ) × 1 speaker = 70 points"
    expect tab.is_visible("Your earlier helping still counts, for 70 points.")
    expect scores(tab) == ["70", "70"]
    tab.reload()
  }
}

test "an empty sponge offers the bonus just while hints are off, which they aren't at first" {
  tab = open_game()
  for is_offered in [false, true, false, true] {
    expect offers_bonus(tab) == is_offered
    switch_hints(tab)
  }
}

test "the offer doesn't give away that the words are spoiled" {
  tab = open_game()
  switch_hints(tab)
  splice(tab, "the smell")
  expect offers_bonus(tab)
}

type Interruption =
  | reload
  | other_choices
  | hints
  | hints_and_reloads
  | hints_elsewhere
  | hints_while_closed
  | lost_choices

test "only hints lose the bonus, in any tab, and nothing brings it back" {
  interruption = each(Interruption.all)
  var tab = open_game("/?menu=42")
  switch_hints(tab)
  tap_next_word(tab)
  tab.press("p")
  match interruption {
    :reload => tab.reload()
    :other_choices => tab.click("Word by word")
    :hints => for _ in 0..2 { switch_hints(tab) }
    :hints_and_reloads => for _ in 0..2 {
      switch_hints(tab)
      tab.reload()
    }
    :hints_elsewhere | :hints_while_closed => {
      other = open_tab("/")
      if interruption == :hints_while_closed { tab.close() }
      for _ in 0..2 { switch_hints(other) }
      if interruption == :hints_while_closed { tab = open_tab("/") }
    }
    :lost_choices => {
      tab.store(:local, "choices", `{"has_sound": false}`)
      switch_hints(tab)
    }
  }

  is_kept = interruption is :reload | :other_choices
  expect offers_bonus(tab) == is_kept
  tab.click("Frantic")
  tab.click("Resume")
  tap_next_word(tab)
  run_out(tab, saved_diary(tab), said_by(:mum, "geese sneezed"))
  expect scores(tab) == if is_kept { ["70", "70"] } else { ["20", "20"] }
}

test "the bonus is earned and lost as usual if nothing can be saved" {
  is_peeking = each(false, true)
  tab = open_game()
  tab.set_storage_full(true)
  switch_hints(tab)
  splice(tab, "why does")
  if is_peeking {
    for _ in 0..2 { switch_hints(tab) }
  }

  expect offers_bonus(tab) == not is_peeking
  splice(tab, "the moon smell")
  expect sum(tab) == if is_peeking { without_bonus } else { with_bonus }
}

test "a player who had hints off before there was a bonus earns it without touching them" {
  tab = open_game()
  tab.store(:local, "choices", `{"pace": "gentle", "has_hints": false, "has_sound": false}`)
  tab.reload()
  splice(tab, "why does the moon smell")
  expect sum(tab) == with_bonus
}
