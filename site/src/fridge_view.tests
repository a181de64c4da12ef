import test_tabs { BrowserTab, css, wait }
import ./player { open_game, splice }

with test_tabs

fn pinned(tab: BrowserTab) -> List<Text> { tab.texts(css(".note blockquote")) }

test "sentences are pinned with the best first, and are still there after a reload" {
  tab = open_game()
  expect tab.is_visible("Nothing here yet. Wring out a sentence, and it gets a magnet.")
  splice(tab, "the moon betrayed my lasagne")
  wait(2s)
  expect tab.is_visible("Pinned to the fridge")
  tab.click("On to lunch")
  splice(tab, "the gigantic frogs juggled the whisk once")
  expect tab.texts(css(".latest b")) == ["280"]
  tab.reload()
  expect pinned(tab)
    == ["The gigantic frogs juggled the whisk once.", "The moon betrayed my lasagne."]
  expect tab.texts(css(".note b")) == ["280", "150"]
  expect tab.count(css(".dot")) == 7 and tab.count(css(".spare-magnets .magnet")) == 4
}

test "a muddle isn't pinned" {
  tab = open_game()
  splice(tab, "moon smell like custard those")
  wait(2s)
  expect pinned(tab).is_empty() and not tab.is_visible("Pinned to the fridge")
}

test "a note can be copied, taken down and put back" {
  tab = open_game()
  splice(tab, "why does the moon smell")
  tab.click("Copy “Why does the moon smell?”")
  expect tab.copied() == "Why does the moon smell?"
  tab.press_in("Take down “Why does the moon smell?”", "space")
  expect pinned(tab).is_empty()
  tab.press_in("Undo", "space")
  expect pinned(tab) == ["Why does the moon smell?"]
}

test "two tabs that play at once share the fridge" {
  tabs = [open_game(), open_game()]
  splice(tabs[0], "why does the moon")
  player.follow_the_stars(tabs[1])
  player.follow_the_stars(tabs[0])
  expect pinned(tabs[0]).size == 2 and pinned(tabs[0]) == pinned(tabs[1])
}

test "a damaged save leaves an empty fridge that still works" {
  tab = open_game()
  tab.store(:local, "fridge", `{"notes": 7}`)
  splice(tab, "why does the moon smell")
  expect pinned(tab) == ["Why does the moon smell?"]
}
