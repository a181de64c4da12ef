// Where things are in the window. These all run in Chromium.
import json
import test_tabs { BoundingBox, BrowserTab, css, open_blank_tab, wait }
import ./day { Diary, Meal }
import ./player { absorbed }

with test_tabs

data Extent { width: Int, height: Int }

// Menu 42, as this meal begins.
fn start_of(meal: Meal) -> Diary {
  Diary { seed: 42, menu: 42, meal, wrung: List.filled(Int(meal), []), soaked: [] }
}

fn open_in(window: Extent, diary: Diary, has_hints: Bool = true) -> BrowserTab {
  tab = open_blank_tab()
  tab.resize(window.width, window.height)
  tab.store(:local, "choices", `{"has_sound": false, "has_hints": ` + "{has_hints}}")
  tab.store(:local, "day", json.encode(diary))
  tab.set_frame_rate(10)
  tab.set_reduced_motion(true)
  tab.visit("/")
  wait(200ms)
  tab
}

fn is_within(inner: BoundingBox, outer: BoundingBox) -> Bool {
  // Scrolling goes by whole pixels, and layout doesn't.
  slack = 0.99
  inner.x >= outer.x - slack
    and inner.y >= outer.y - slack
    and inner.x + inner.width <= outer.x + outer.width + slack
    and inner.y + inner.height <= outer.y + outer.height + slack
}

fn Extent.shows(self, box: BoundingBox) -> Bool {
  is_within(box, BoundingBox { x: 0.0, y: 0.0, width: F64(@width), height: F64(@height) })
}

fn buttons(tab: BrowserTab) -> List<BoundingBox> { tab.bounding_boxes(css(".controls button")) }

test "a mouse that rests on the soak button can click every starred word of a dinner" {
  set_time_limit(4m)
  tab = open_in(Extent { width: 1366, height: 650 }, start_of(:dinner))
  before = buttons(tab)
  tab.hover("Hold to soak")
  while tab.count(css(".verdict")) == 0 {
    if tab.count(css(".passing + .star")) > 0 {
      expect buttons(tab) == before
      tab.pointer_down()
      tab.pointer_up()
    }

    wait(400ms)
  }

  expect tab.texts(css(".balloon")) == ["Never lick a cardigan that faints but I hoped it reckons!"]
  expect tab.texts(css(".term:last-child b")) == ["510"]
}

// Holds Space until the sponge has one more word, and says whether it's still listening.
fn soak_a_word(tab: BrowserTab) -> Bool {
  count = absorbed(tab).size
  tab.key_down("space")
  while absorbed(tab).size == count { wait(500ms) }
  tab.key_up("space")
  tab.count(css(".verdict")) == 0
}

test "on a laptop, the buttons stay put and in view through a midnight snack" {
  set_time_limit(3m)
  window = Extent { width: 1280, height: each(600, 720) }
  tab = open_in(window, start_of(:midnight), has_hints: each(true, false))
  before = buttons(tab)
  expect before.all(box => window.shows(box))
  while soak_a_word(tab) { expect buttons(tab) == before }
  expect absorbed(tab).size == 14
}
