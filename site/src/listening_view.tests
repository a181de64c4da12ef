import test_tabs { css, wait }
import ./player { open_game, switch_hints }

with test_tabs

test "a screen reader is told each word that waits, and with hints on, whether it fits" {
  tab = open_game("/?menu=42")
  tab.click("Word by word")
  wait(5s)
  expect tab.texts(css(".announcer")) == ["Pip: why, which fits"]
  switch_hints(tab)
  expect tab.texts(css(".announcer")) == ["Pip: why"]
  switch_hints(tab)
  for told in ["Pip: does, which fits", "Pip: the, which fits", "Pip: sock"] {
    tab.click("Let it pass")
    wait(3s)
    expect tab.texts(css(".announcer")) == [told]
  }
}
