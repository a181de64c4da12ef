// Soaking with a finger. Points in the picture are in the drawing's units.
import test_tabs { BrowserTab, css, wait }
import ./player { Extent, absorbed, open_game }

with test_tabs

const picture = ".stage > svg"
const phone = Extent { width: 390, height: 664 }

fn top_of_page(tab: BrowserTab) -> F64 { tab.bounding_box(css("main")).y }

fn hold_the_sponge_for_two_words(tab: BrowserTab) {
  tab.finger_down(css(picture), 330, 383)
  while absorbed(tab).size < 2 { wait(100ms) }
}

test "a finger that drifts on the sponge goes on soaking, and doesn't scroll the page" {
  set_time_limit(2m)

  // On this phone, 35 units are 20 pixels.
  (x, y) = each((365.0, 383.0), (295.0, 383.0), (330.0, 348.0), (330.0, 418.0))
  tab = open_game("/?menu=42", window: phone, has_touch: true)
  top = top_of_page(tab)
  hold_the_sponge_for_two_words(tab)
  tab.finger_move(css(picture), x, y)
  expect top_of_page(tab) == top
  wait(4s)
  expect tab.texts(css(".balloon")) == ["Why does the sock smell?"]
  expect tab.texts(css(".term:last-child b")) == ["50"]
}

test "a finger that is lifted from the sponge, or interrupted, stops soaking" {
  tab = open_game("/?menu=42", window: phone, has_touch: true)
  hold_the_sponge_for_two_words(tab)
  if each(true, false) { tab.finger_up() } else { tab.cancel_touch() }
  wait(4s)
  expect absorbed(tab) == ["why", "does"]
}

test "a swipe that begins on the family scrolls the page" {
  tab = open_game("/?menu=42", window: phone, has_touch: true)
  top = top_of_page(tab)
  tab.finger_down(css(picture), 650, 440)
  tab.finger_move(css(picture), 650, 300)
  expect top_of_page(tab) < top - 20.0 and tab.attribute("Hold to soak", "aria-pressed") == "false"
}

// A finger lands here, waits, and slides off in a direction that changes with `turn`.
fn soaks_until_lifted(tab: BrowserTab, target: Str, x: Int, y: Int, turn: Int, time: Duration) {
  (right, down) = [(0, -60), (60, 0), (0, 60), (-60, 0)][turn % 4]
  top = top_of_page(tab)
  tab.finger_down(target, F64(x), F64(y))
  wait(time)
  tab.finger_move(target, F64(x + right), F64(y + down))
  expect (x, y, tab.attribute("Hold to soak", "aria-pressed")) == (x, y, some("true"))
  expect top_of_page(tab) == top
  tab.finger_up()
  expect tab.attribute("Hold to soak", "aria-pressed") == "false"
}

// The face is redrawn under the finger as it lands, and a pore as its word is soaked.
test "wherever a finger begins to soak, it goes on until it's lifted, however it slides" {
  set_time_limit(3m)
  tab = open_game("/?menu=42", window: phone, has_touch: true)
  var turn = 0
  for x in 261..=399 by 23 {
    for y in 340..=436 by 24 {
      soaks_until_lifted(tab, css(picture), x, y, turn, 0s)
      turn += 1
    }
  }

  for x in 20..=170 by 50 {
    soaks_until_lifted(tab, "Hold to soak", x, 30, turn, 0s)
    turn += 1
  }

  expect absorbed(tab).is_empty()
  soaks_until_lifted(tab, css(picture), 264, 404, 0, 2700ms)
  expect absorbed(tab) == ["why"]
}

test "a finger soaks for as long as it's down" {
  tab = open_game()
  tab.finger_down("Hold to soak", 30, 20)
  wait(3s)
  tab.finger_up()
  wait(2s)
  expect absorbed(tab) == ["why"]
}

test "a touch that the browser cancels lets go of the button" {
  tab = open_game()
  tab.finger_down("Hold to soak", 30, 20)
  expect tab.attribute("Hold to soak", "aria-pressed") == "true"
  tab.cancel_touch()
  wait(4s)
  expect absorbed(tab).is_empty()
}

test "Space soaks after a finger has tapped a button" {
  tab = open_game()
  wait(2800ms)
  tab.tap("Gentle")
  wait(200ms)
  tab.press("space")
  expect absorbed(tab) == ["why"]
}
