// How the talk moves: the paces, going word by word, and pausing.
import test_tabs { BrowserTab, css, wait }
import ./choices { Pace }
import ./player { absorbed, open_game, passing, soak_anything }

with test_tabs

// The first four words are 330, 418, 520 and 608 units from the sponge.
test "each pace brings the words at its own speed, and is remembered" {
  (pace, count) = each(("Gentle", 0), ("Chatty", 1), ("Frantic", 3))
  tab = open_game()
  tab.click(pace)
  tab.key_down("space")
  wait(2s)
  expect absorbed(tab).size == count
  tab.key_up("space")
  tab.reload()
  expect tab.texts(css(".segmented [aria-pressed=true]")) == [pace]
}

test "on a machine that stalls, every word still has its moment over the sponge" {
  tab = open_game()
  tab.click("Frantic")
  tab.set_frame_rate(1)
  var seen = List<Text>()
  while seen.size < 7 {
    wait(1s)
    if passing(tab) is some(word) and seen.last() != word { seen.push(word) }
  }

  expect seen.join(" ") == "why does the moon smell like custard"
}

test "word by word, each word waits to be soaked or let past" {
  tab = open_game()
  tab.click("Word by word")
  wait(10s)
  expect passing(tab) == "why"
  tab.click("Let it pass")
  wait(3s)
  tab.press("right")
  wait(3s)
  expect passing(tab) == "the" and tab.texts(css(".announcer")) == ["Pip: the, which fits"]
  tab.press("space")
  wait(3s)
  expect passing(tab) == "moon" and absorbed(tab) == ["the"]
}

test "letting a word pass at one meal lets none pass at the next" {
  tab = open_game()
  tab.click("Word by word")
  wait(3s)
  tab.click("Let it pass")
  wait(1s)
  soak_anything(tab)
  tab.click("On to lunch")
  wait(5s)
  expect passing(tab) == tab.texts(css(".bubble"))[0]
}

test "a word that was let past isn't let past on a new day" {
  tab = open_game()
  tab.click("Word by word")
  wait(3s)
  tab.click("Let it pass")
  tab.click("New day")
  first_word = tab.texts(css(".bubble"))[0]
  wait(5s)
  expect passing(tab) == first_word
}

test "a pause lasts until it's ended, or the sponge soaks" {
  tab = open_game()
  wait(3s)
  tab.press("p")
  wait(10s)
  expect passing(tab) == "why" and tab.is_visible("Resume")
  tab.press("space")
  expect absorbed(tab) == ["why"] and tab.is_visible("Pause")
}

test "P does nothing at a verdict, so the next meal's talk starts unpaused" {
  tab = open_game("/?menu=42")
  soak_anything(tab)
  tab.press("p")
  tab.click("On to lunch")
  first_word = tab.texts(css(".bubble"))[0]
  wait(2800ms)
  expect tab.is_visible("Pause") and passing(tab) == first_word
}

test "the key that lets a word pass doesn't end a pause at other paces" {
  tab = open_game()
  tab.press("p")
  tab.press("right")
  expect tab.is_visible("Resume")
}

fn expect_stillness(tab: BrowserTab, steps: fn()) {
  word = css("g:has(> .passing)")
  place = tab.attribute(word, "transform")
  always(() => tab.attribute(word, "transform") == place, steps)
}

test "a word that waits doesn't tremble" {
  tab = open_game()
  tab.click("Word by word")
  wait(5s)
  tab.set_frame_rate(60)
  expect_stillness(tab, () => wait(1s))
}

test "at any pace and frame rate, talk that has stopped stays still until it's told to go on" {
  pace = each(Pace.all)
  tab = open_game()
  tab.click("Word by word")
  wait(5s)
  tab.click(pace.title)
  var idle_keys: List<Text> = ["left", "up", "down", "escape", "tab", "a"]
  if pace != :word_by_word {
    tab.press("p")
    idle_keys.push("right")
  }

  tab.set_frame_rate(each(24, 60, 144))
  expect_stillness(tab, () => {
    for key in idle_keys {
      tab.press(key)
      wait(200ms)
    }
  })
}

test "word by word, the focus stays on whichever of Let it pass and Resume is showing" {
  tab = open_game()
  tab.click("Word by word")
  tab.press_in("Hold to soak", "shift+tab")
  expect tab.is_focused("Let it pass")
  tab.press("p")
  expect tab.is_focused("Resume")
  tab.press("p")
  expect tab.is_focused("Let it pass")
}

test "at any pace, no key that pauses or resumes moves the focus off a control" {
  set_time_limit(2m)
  control = css(each(".controls button:not(.soak)", ".soak", ".segmented :first-child"))
  tab = open_game()
  tab.click(each(Pace.all).title)
  tab.focus(control)
  for key in ["p", "p", "p", "right", "p", "p", "enter", "p", "space", "enter"] {
    tab.press(key)
    expect tab.is_focused(control)
  }
}
