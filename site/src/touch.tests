// Soaking with a finger. Points in the picture are in the drawing's units.
import test_tabs { BrowserTab, css, open_blank_tab, wait }
import ./player { absorbed }

with test_tabs

const picture = ".stage > svg"

fn open_on_a_phone() -> BrowserTab {
  tab = open_blank_tab()
  tab.add_touch_screen()
  tab.resize(390, 664)
  tab.store(:local, "choices", `{"has_sound": false}`)
  tab.set_frame_rate(10)
  tab.visit("/?menu=42")
  wait(200ms)
  tab
}

fn top_of_page(tab: BrowserTab) -> F64 { tab.bounding_box(css("main")).y }

fn hold_the_sponge_for_two_words(tab: BrowserTab) {
  tab.finger_down(css(picture), 330, 383)
  while absorbed(tab).size < 2 { wait(100ms) }
}

test "a finger that drifts on the sponge goes on soaking, and doesn't scroll the page" {
  set_time_limit(2m)

  // On this phone, 35 units are 20 pixels.
  (x, y) = each((365.0, 383.0), (295.0, 383.0), (330.0, 348.0), (330.0, 418.0))
  tab = open_on_a_phone()
  top = top_of_page(tab)
  hold_the_sponge_for_two_words(tab)
  tab.finger_move(css(picture), x, y)
  expect top_of_page(tab) == top
  wait(4s)
  expect tab.texts(css(".balloon")) == ["Why does the sock smell?"]
  expect tab.texts(css(".term:last-child b")) == ["50"]
}

test "a finger that is lifted from the sponge, or interrupted, stops soaking" {
  tab = open_on_a_phone()
  hold_the_sponge_for_two_words(tab)
  if each(true, false) { tab.finger_up() } else { tab.cancel_touch() }
  wait(4s)
  expect absorbed(tab) == ["why", "does"]
}

test "a swipe that begins on the family scrolls the page" {
  tab = open_on_a_phone()
  top = top_of_page(tab)
  tab.finger_down(css(picture), 650, 440)
  tab.finger_move(css(picture), 650, 300)
  expect top_of_page(tab) < top - 20.0 and tab.attribute("Hold to soak", "aria-pressed") == "false"
}
