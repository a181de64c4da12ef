import test_tabs { css, open_tab }
import ./player { open_game, soak_anything }

with test_tabs

test "sound stays off once it's turned off" {
  tab = open_tab("/")
  expect tab.attribute("Sound", "aria-pressed") == "true"
  tab.click("Sound")
  tab.reload()
  expect tab.attribute("Sound", "aria-pressed") == "false"
}

test "a meal plays through with the sound on" {
  set_time_limit(2m)
  tab = open_game()
  tab.click("Sound")
  soak_anything(tab)
  expect tab.texts(css(".balloon")) == ["Why does the moon smell?"]
  expect not tab.is_disabled("On to lunch")
}
