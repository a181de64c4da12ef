// Holding and letting go, by key or mouse, and what Space does. Fingers are in touch.tests.
import test_tabs { BrowserTab, css, role, wait }
import ./player { absorbed, next_word, open_game, passing }

with test_tabs

test "the talk goes by unless the button is held" {
  tab = open_game()
  wait(10s)
  expect absorbed(tab).is_empty() and tab.count(css(".blank")) == 5
}

test "holding takes a stretch of words, and a tap takes one" {
  set_time_limit(2m)
  tab = open_game()
  said = tab.texts(css(".bubble"))
  tab.key_down("space")
  while absorbed(tab).size < 2 { wait(100ms) }
  tab.key_up("space")
  expect next_word(tab) == said[2]
  expect next_word(tab) == said[3]
  tab.click("Hold to soak")
  tab.click("Hold to soak")
  wait(3s)
  expect absorbed(tab) == [said[0], said[1], said[3]]
  expect tab.count(css(".blank")) == 2 and tab.count(css(".stain")) == 3
}

test "the button is down until everything that holds it lets go" {
  tab = open_game()
  tab.key_down("space")
  tab.key_down("enter")
  tab.key_up("space")
  expect tab.attribute("Hold to soak", "aria-pressed") == "true"
  tab.key_up("enter")
  expect tab.attribute("Hold to soak", "aria-pressed") == "false"
}

test "a pointer that slides off before it lets go doesn't leave the sponge soaking" {
  tab = open_game()
  tab.point_at(each(css(".soak"), css(".sponge")), 40, 30)
  tab.pointer_down()
  tab.point_at(css("html"), 1, 1)
  expect tab.attribute("Hold to soak", "aria-pressed") == "true"
  tab.pointer_up()
  expect tab.attribute("Hold to soak", "aria-pressed") == "false"
}

test "leaving the tab lets go of the button" {
  tab = open_game()
  tab.key_down("space")
  tab.hide()
  tab.show()
  wait(5s)
  expect absorbed(tab).is_empty()
}

test "a key that's still down from soaking neither skips the verdict nor soaks the next meal" {
  key = each("space", "enter")
  tab = open_game()
  tab.key_down(key)
  wait(10s)
  tab.key_repeat(key)
  tab.click("On to lunch")
  tab.key_repeat(key)
  wait(4s)
  expect tab.count(css(".blank")) == 7
}

// test/assisted_click.py has the click that comes with no press before it.
test "a right click on the button or the sponge soaks nothing" {
  tab = open_game("/?menu=42")
  tab.click("Word by word")
  wait(5s)
  tab.right_click("Hold to soak")
  tab.right_click(css(".sponge"))
  wait(3s)
  expect passing(tab) == "why" and absorbed(tab).is_empty()
  tab.click("Hold to soak")
  wait(3s)
  expect passing(tab) == "does" and absorbed(tab) == ["why"]
}

fn open_with_a_note() -> BrowserTab {
  tab = open_game()
  tab.store(:local, "fridge", `{"notes": [{"text": "A.", "points": 5, "speakers": []}]}`)
  tab
}

// A toast hands the focus back to a button as it goes, and so does a window that's returned to.
test "Space soaks, however a pointer has left the focus on a button" {
  set_time_limit(3m)
  buttons = each("Hints", "Pause", "Copy “A.”,Dismiss", "Take down “A.”,Hints,Undo")
  (is_finger, leaves_window) = each((false, false), (true, false), (false, true))
  tab = open_with_a_note()
  wait(2800ms)
  for name in buttons.split(',') {
    if is_finger { tab.tap(role(:button, name)) } else { tab.click(role(:button, name)) }
  }

  wait(200ms)
  if leaves_window {
    tab.hide()
    tab.show()
    tab.fire_event(css("main"), "focusin")  // A real window sends this, and a test's tab doesn't.
  }

  tab.press("space")
  expect absorbed(tab) == ["why"]
}

test "Space presses a button that the keyboard went to, even after a click" {
  (key, notes, pace) = each(("tab", 0, "Chatty"), ("f8", 1, "Gentle"))
  tab = open_with_a_note()
  wait(2800ms)
  tab.click("Take down “A.”")
  tab.click("Gentle")
  wait(200ms)
  tab.press(key)
  tab.press("space")
  expect absorbed(tab).is_empty() and tab.count(css(".note")) == notes
  expect tab.texts(css(".segmented [aria-pressed=true]")) == [pace]
}
