// Several tabs at once: what they share, and whose day is kept.
import json
import random
import test_tabs { BrowserTab, css, open_tab, wait }
import ./diary { Diary }
import ./helpers { said_by }
import ./player {
  absorbed, follow_the_stars, hold_for_a_word, is_asking, is_wrung, offers_bonus, open_game, pinned,
  progress, ran_out, scores, soak_anything, splice, switch_hints, tap_next_word,
}
import ./staging { load_diary, near_the_end, saved_diary, start_of }

with test_tabs

fn meal_and_points(tab: BrowserTab) -> List<Text> {
  tab.texts(css("[aria-current=step] span, .scoreboard p b"))
}

fn resume_until_wrung(tab: BrowserTab) {
  tab.click("Resume")
  while not is_wrung(tab) { wait(2s) }
  wait(2s)
}

test "open tabs keep their own days, and a reload gets the one that last moved on" {
  set_time_limit(2m)
  tabs = [open_game(), open_game()]
  splice(tabs[0], "why does the moon smell")
  splice(tabs[1], "those slugs")
  expect absorbed(tabs[0]).size == 5 and progress(open_game()) == progress(tabs[1])

  tabs[0].click("On to lunch")
  wait(5s)
  expect absorbed(tabs[1]) == ["those", "slugs"]
  expect progress(open_game()) == progress(tabs[0])

  // Neither a pause nor the talk going by counts as moving on.
  tabs[1].press("p")
  tabs[1].reload()
  expect progress(tabs[1]) == progress(tabs[0]) and tabs[1].count(css(".blank")) == 7
}

test "two tabs that play at once share the fridge" {
  set_time_limit(2m)
  tabs = [open_game(), open_game()]
  splice(tabs[0], "why does the moon")
  follow_the_stars(tabs[1])
  follow_the_stars(tabs[0])
  expect pinned(tabs[0]).size == 2 and pinned(tabs[0]) == pinned(tabs[1])
}

test "losing the bonus in one tab doesn't save its day over another's" {
  first = open_game()
  switch_hints(first)
  splice(first, "why")
  second = open_tab("/?menu=42")
  second.click("Start menu 42")
  tap_next_word(second)
  before = saved_diary(second)
  expect offers_bonus(first) and offers_bonus(second)
  for _ in 0..2 { switch_hints(first) }
  expect not offers_bonus(first) and not offers_bonus(second) and saved_diary(second) == before
}

test "talk that runs out in an idle tab leaves the day that was played in another" {
  set_time_limit(3m)
  (played, idle) = (open_game("/?menu=42"), open_game("/?menu=42"))
  idle.click("Pause")
  for meal in ["lunch", "tea", "dinner", "midnight snack"] {
    follow_the_stars(played)
    played.click("On to {meal}")
  }

  played.click("Pause")
  expect scores(played) == ["50", "140", "320", "510", "1,020"]
  resume_until_wrung(idle)
  expect idle.is_visible(ran_out)
  played.reload()
  expect meal_and_points(played) == ["Midnight snack", "1,020"]

  idle.click("On to lunch")
  idle.reload()
  expect meal_and_points(idle) == ["Lunch", "0"]
}

test "with one tab, talk that ran out shows its verdict again after a reload" {
  tab = open_game("/?menu=42")
  tab.click("Pause")
  resume_until_wrung(tab)
  tab.reload()
  expect tab.is_visible(ran_out) and meal_and_points(tab) == ["Breakfast", "0"]
}

// Opens menu 42's breakfast, paused, with a sentence in the sponge and one word of talk to come.
fn open_near_the_end() -> BrowserTab {
  tab = open_game()
  load_diary(tab, near_the_end(start_of(:breakfast), said_by(:mum, "the goose sneezed")))
  tab
}

const other_day = Diary { seed: 7, meal: :breakfast, wrung: [], soaked: [] }

test "an idle tab still pins its sentence, and leaves even a day that it slept through the saving of" {
  tab = open_near_the_end()
  tab.store(:local, "day", json.encode(other_day), is_heard: each(true, false))
  resume_until_wrung(tab)
  expect tab.texts(css(".balloon, .note blockquote"))
    == ["The goose sneezed.", "The goose sneezed."]
  expect saved_diary(tab) == other_day
}

test "soaking the talk's last word is playing, so it saves over another tab's day" {
  tab = open_near_the_end()
  tab.store(:local, "day", json.encode(other_day))
  soak_anything(tab)
  tab.reload()
  expect tab.count(css(".verdict")) == 1 and absorbed(tab).size == 4
}

test "an idle tab leaves a day that another has begun again, though it's just like its own" {
  (played, idle) = (open_game("/?menu=20270301"), open_game())
  idle.click("Pause")
  played.click("Today's menu")
  played.click("Pause")
  resume_until_wrung(idle)
  played.reload()
  expect played.is_visible("10 remarks to come")
}

test "a save that failed doesn't let an idle tab replace another's day" {
  tab = open_near_the_end()
  tab.store(:local, "day", json.encode(other_day))
  tab.set_storage_full(true)
  tab.click("Today's menu")
  tab.click("Start menu 20270301")
  tab.click("Pause")
  tab.set_storage_full(false)
  resume_until_wrung(tab)
  expect tab.is_visible(ran_out) and saved_diary(tab) == other_day
}

type Act = play | leave_running | start_over | reload

// The meal, the sponge's words and whether they've been wrung.
fn day_shown(tab: BrowserTab) -> (Text, List<Text>, Bool) {
  (meal_and_points(tab)[0], absorbed(tab), is_wrung(tab))
}

fn day_saved(tab: BrowserTab) -> (Text, List<Text>, Bool) {
  day = saved_diary(tab).checked_day() else panic("it's a day")
  words = day.saying()?.words else day.round.sponge.words
  (day.meal.title, words.map(word => word.text), day.saying() is not none)
}

fn pause(tab: BrowserTab) {
  if tab.is_visible("Pause") { tab.click("Pause") }
}

// The model keeps the day that a reload should get, and which tabs have saved or opened that day.
test "a reload gets the day that was last played, whatever idle tabs do" {
  set_time_limit(3m)

  // Each run takes seconds, so there are a few long ones.
  var rng = random.new(each(1..=4))
  tabs = [open_game("/?menu=20270301"), open_game()]
  tabs[0].click("Frantic")
  for tab in tabs { pause(tab) }
  var kept = day_shown(tabs[0]), has_seen_it = [true, true]
  for _ in 0..20 {
    (which, act) = (rng.below(2), Act.all[rng.below(Act.all.size)])
    tab = tabs[which]
    is_listening = not is_wrung(tab)
    var should_save = true
    match act {
      :play if is_listening => {
        hold_for_a_word(tab)
        wait(if is_wrung(tab) { 2s } else { 0s })
      }
      :play => tab.click(css(".onward .primary"))
      :start_over => {
        tab.click("Today's menu")
        if is_asking(tab) { tab.click("Start menu 20270301") }
      }
      :leave_running => {
        if is_listening { resume_until_wrung(tab) }
        should_save = is_listening and has_seen_it[which]
      }
      :reload => {
        tab.reload()
        expect day_shown(tab) == kept
        has_seen_it[which] = true
        should_save = false
      }
    }

    pause(tab)
    if should_save {
      (kept, has_seen_it) = (day_shown(tab), [which == 0, which == 1])
    }

    expect day_saved(tab) == kept
  }
}
