import test_tabs { css }
import ./player { open_game, soak_anything }

with test_tabs

test "random clicks and reloads break nothing" {
  set_time_limit(2m)
  open_game().run_random_steps(60)
}

test "whatever has a tooltip can be tabbed to" {
  tab = open_game()
  always(
    () => tab.count(css("[data-tip]"))
      == tab.count(css("button[data-tip], [data-tip][tabindex='0']")),
    () => {
      tab.click("Word by word")
      tab.click("How to play")
      tab.click("Back to the sink")
      soak_anything(tab)
    },
  )
  expect tab.count(css(".note [data-tip]")) > 0
}
