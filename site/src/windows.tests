// Where things are in the window. These all run in Chromium.
import json
import test_tabs { BoundingBox, BrowserTab, css, wait }
import ./day { Meal }
import ./diary { Diary }
import ./family { Speaker, Word }
import ./helpers { said_by, said_in_turn }
import ./menu { Number }
import ./player { Extent, absorbed, choose, hold_for_a_word, is_wrung, open_game, scores, sum }
import ./staging { load_diary, start_of, verdict_on }

with test_tabs

// The README's limits, both sides of each size at which the styles change, and some between.
fn any_window() -> List<Extent> {
  var windows = List<Extent>()
  for width in [320, 335, 350, 365, 390, 480, 560, 640, 641, 700, 760, 850, 959, 960, 1366, 2560] {
    for height in [340, 480, 481, 550, 650, 1300] {
      if width >= 640 or height >= 550 { windows.push(Extent { width, height }) }
    }
  }

  windows
}

// Scrolling goes by whole pixels, and layout doesn't.
const under_a_pixel = 0.99

fn is_within(inner: BoundingBox, outer: BoundingBox, slack: F64 = under_a_pixel) -> Bool {
  inner.x >= outer.x - slack
    and inner.y >= outer.y - slack
    and inner.x + inner.width <= outer.x + outer.width + slack
    and inner.y + inner.height <= outer.y + outer.height + slack
}

fn Extent.shows(self, box: BoundingBox, slack: F64 = under_a_pixel) -> Bool {
  is_within(box, BoundingBox { x: 0.0, y: 0.0, width: F64(@width), height: F64(@height) }, slack)
}

fn buttons(tab: BrowserTab) -> List<BoundingBox> { tab.bounding_boxes(css(".controls button")) }

test "the page fits a phone and a laptop, with the button in view" {
  (width, height) = each((360, 640), (820, 1100), (1366, 680))
  tab = open_game()
  tab.resize(width, height)
  expect not tab.overflows_horizontally(css("html"))
  expect Extent { width, height }.shows(tab.bounding_box("Hold to soak"), slack: 0.0)
}

test "a mouse that rests on the soak button can click every starred word of a dinner" {
  set_time_limit(4m)
  tab = open_game(window: Extent { width: 1366, height: 650 }, diary: start_of(:dinner))
  before = buttons(tab)
  tab.hover("Hold to soak")
  while not is_wrung(tab) {
    if tab.count(css(".passing + .star")) > 0 {
      expect buttons(tab) == before
      tab.pointer_down()
      tab.pointer_up()
    }

    wait(400ms)
  }

  expect tab.texts(css(".balloon")) == ["Never lick a cardigan that faints but I hoped it reckons!"]
  expect tab.texts(css(".term:last-child b")) == ["510"]
}

test "on a laptop, the buttons stay put and in view through a midnight snack" {
  set_time_limit(3m)
  window = Extent { width: 1280, height: each(600, 720) }
  tab = open_game(window: window, diary: start_of(:midnight), has_hints: each(true, false))
  before = buttons(tab)
  expect before.all(box => window.shows(box))
  while not is_wrung(tab) {
    expect buttons(tab) == before
    hold_for_a_word(tab)
  }

  expect absorbed(tab).size == 14
}

// Where the buttons are on the page, however it's scrolled, and how long the page is.
fn measure(tab: BrowserTab, window: Extent) -> (List<BoundingBox>, F64) {
  tab.resize(window.width, window.height)
  boxes = tab.bounding_boxes(css("main, .controls button"))
  page = boxes[0]
  (boxes[1..].map(box => BoundingBox { ..box, y: box.y - page.y }), page.height)
}

// A page that got shorter would move the buttons too, if it had been scrolled to its end.
test "in any window, nothing that happens in a helping moves the buttons or shortens the page" {
  set_time_limit(5m)
  number: Number = 99_999_999
  start = Diary { ..start_of(:midnight), seed: number, menu: number }
  talk = start.checked_day()?.round.air.bubbles else panic("it's a day")
  windows = any_window()
  tab = open_game(window: windows[0], diary: start, has_hints: false)
  tab.press("p")
  var before = windows.map(window => measure(tab, window))
  for (text, heard, pace, has_hints) in [
    ("the", 1, "word_by_word", true),
    ("the {"magnificent ".repeat(6)}", talk.size / 2, "chatty", false),
    ("the {"magnificent ".repeat(6)} the the the the the the", talk.size - 1, "frantic", true),
  ] {
    choose(tab, pace, has_hints)
    load_diary(tab, Diary { ..start, soaked: said_by(:mum, text), heard })
    if pace != "chatty" { tab.press("p") }
    for i, window in windows {
      (places, length) = measure(tab, window)
      expect (window, places) == (window, before[i].0)
      expect (window, length >= before[i].1) == (window, true)
      before[i].1 = length
    }
  }
}

// The picture has the floating words and their speakers' names in it.
fn out_of_view(
  tab: BrowserTab,
  window: Extent,
  parts: [Text] = [".stage", "mark", "#soak"],
) -> List<Text> {
  parts.filter(part => not window.shows(tab.bounding_box(css(part))))
}

test "in a short window or on a phone, each of menu 42's helpings starts in view" {
  set_time_limit(4m)
  (width, height) = each(
    (950, 490),
    (900, 500),
    (700, 490),
    (640, 340),
    (390, 664),
    (360, 640),
    (320, 550),
    (844, 340),
  )
  window = Extent { width, height }
  tab = open_game(window: window, diary: Diary { seed: 1, meal: :breakfast, wrung: [], soaked: [] })
  tab.visit("/?menu=42")
  wait(200ms)
  expect out_of_view(tab, window) == [] and tab.texts(css("mark")) == ["kettle"]
  for (meal, button) in [
    (Meal.breakfast, "On to lunch"),
    (Meal.lunch, "On to tea"),
    (Meal.tea, "On to dinner"),
    (Meal.dinner, "On to midnight snack"),
    (Meal.midnight, "Seconds, please"),
  ] {
    load_diary(tab, Diary { ..start_of(meal), wrung: List.filled(Int(meal) + 1, []) })
    tab.click(button)
    wait(200ms)
    expect out_of_view(tab, window) == []
  }
}

// The first of these is smaller than README.md's limits, so the topic needn't be in view.
test "on a phone, each helping starts with the talk and the soak button in view" {
  set_time_limit(3m)
  (width, height) = each((320, 480), (360, 640), (640, 360), (844, 390))
  window = Extent { width, height }
  tab = open_game()
  if each(false, true) { tab.click("Hints") }
  tab.resize(width, height)
  for address in ["/", "/?menu=42"] {
    tab.visit(address)
    wait(200ms)
    expect out_of_view(tab, window, parts: [".stage", "#soak"]) == []
  }

  words = said_by(:gran, "geese know who knows who knows Dad {"again ".repeat(7)}")
  wrung = Meal.all.map(meal => List.filled_by(meal.capacity, i => words[i]))
  for (meal, buttons) in [
    (Meal.dinner, "On to midnight snack"),
    (Meal.midnight, "Seconds, please"),
    (Meal.midnight, "Review the day|Play it again"),
    (Meal.midnight, "Seconds, please|Today's menu|Start menu 20270301"),
  ] {
    number: Number = 99_999_999
    diary = Diary { seed: number, menu: number, meal, wrung: wrung[..Int(meal) + 1], soaked: [] }
    load_diary(tab, diary)
    expect not tab.overflows_horizontally(css("html, .menu-bar, .onward"))
    tab.scroll_by(css("html"), 0, 2000)
    for button in buttons.split('|') { tab.click(button) }
    wait(200ms)
    expect out_of_view(tab, window, parts: [".stage", "#soak"]) == []
  }
}

test "in any window, a helping starts with the talk, the topic and the soak button in view" {
  set_time_limit(5m)
  windows = any_window()
  tab = open_game(window: windows[0], diary: start_of(:midnight), has_hints: false)
  for window in windows {
    tab.resize(window.width, window.height)
    tab.reload()
    wait(200ms)
    expect (window, out_of_view(tab, window)) == (window, [])
  }
}

// A label is white, so it can only be read where it's on a bar, with no other label over it.
fn has_readable_labels(tab: BrowserTab, window: Extent) -> Bool {
  labels = tab.bounding_boxes(css(".brace span"))
  bars = tab.bounding_boxes(css(".brace"))
  labels.all(label => {
    last_letter = BoundingBox { ..label, x: label.x + label.width - 1.0, width: 1.0 }
    bars.any(bar => is_within(last_letter, bar))
      and label.x + label.width <= F64(window.width)
      and labels.count(other => other.overlaps(label)) == 1
  })
}

const three_deep = "geese know who knows who knows the sponge sneezed again again again again again"

test "on a phone, a clause that begins on a line's last word shows its points" {
  (width, meal, text, labels) = each(
    (390, Meal.lunch, "the goose tickled Mum who sneezed again", "which one +30"),
    (320, Meal.midnight, three_deep, "hearsay +30, hearsay +60, hearsay +90"),
  )
  window = Extent { width, height: 664 }
  tab = open_game(window: window, diary: verdict_on(meal, said_in_turn(text)))
  expect tab.texts(css(".brace span")).join(", ") == labels
  expect has_readable_labels(tab, window) and not tab.overflows_horizontally(css("html"))
}

test "on a phone, the longest sum fits, and only breaks before the ×" {
  set_time_limit(2m)
  words = said_in_turn("geese know who knows who knows the sponge sneezed {"again ".repeat(5)}")
  wrung: List<List<Word>> = [[], [], [], [], words]
  unaided = [false, false, false, false, true]
  tab = open_game()
  load_diary(tab, Diary { seed: 42, menu: 42, meal: :midnight, wrung, soaked: [], unaided })
  expect sum(tab)
    == "( 140 words + 180 nesting + 40 topic + 50 no hints ) × 5 speakers = 2,050 points"
  for (width, height) in [(320, 480), (360, 640), (390, 844), (667, 375), (844, 390)] {
    tab.resize(width, height)
    expect not tab.overflows_horizontally(css("html, .verdict, .sum"))
    for (first, last) in [("words", "no hints"), ("speakers", "points")] {
      expect place_of(tab, first) == place_of(tab, last)
    }
  }
}

// How far down the page a term's label is, and how tall.
fn place_of(tab: BrowserTab, label: Str) -> (F64, F64) {
  box = tab.bounding_box(css(".term small", text: label))
  (box.y, box.height)
}

// This nests as deeply as a sentence of so many words can, with short words to begin its clauses.
fn deepest(size: Int) -> Text {
  "{if size % 2 == 0 { "geese " } else { "" }}know {"who knows ".repeat((size - 3) / 2)}who sneezed"
}

test "in any window, every clause's name and points can be read" {
  set_time_limit(3m)
  text = each(
    deepest(14),
    "the goose that bit a cat that bit a wig that bit Dad wept",
    "I wept if I wept if I wept if I wept if I wept",
  )
  windows = any_window().filter(window => window.height == 550)
  tab = open_game(window: windows[0], diary: verdict_on(:midnight, said_in_turn(text)))
  for window in windows {
    tab.resize(window.width, window.height)
    expect (window, has_readable_labels(tab, window)) == (window, true)
    expect not tab.overflows_horizontally(css("html, .verdict"))
  }
}

fn has_a_whole_scoreboard(tab: BrowserTab, window: Extent) -> Bool {
  board = tab.bounding_box(css(".scoreboard"))
  parts = tab.bounding_boxes(css(".scoreboard li, .scoreboard p, .scoreboard button"))
  board.x + board.width <= F64(window.width)
    and not tab.overflows_horizontally(css(".scoreboard, .scoreboard :is(ol, li, p, button)"))
    and parts.all(
      part => is_within(part, board) and parts.count(other => other.overlaps(part)) == 1
    )
}

test "the longest day comes back whole, and its scoreboard fits a phone" {
  opening = [
    (Speaker.pip, "geese know"),
    (:dad, "who knows"),
    (:zoe, "who"),
    (:mum, "knows"),
    (:gran, "Dad"),
  ]
  words = opening.flat_map(((speaker, text)) => said_by(speaker, text))
    + said_by(:gran, "again ".repeat(7))
  meals = Meal.all.map(meal => List.filled_by(meal.capacity, i => words[i]))
  tab = open_game()
  tab.store(:local, "day", json.encode(Diary {
    seed: 1,
    meal: :midnight,
    wrung: meals,
    soaked: [],
  }))

  tab.reload()
  expect scores(tab) == ["0", "800", "900", "1,000", "1,150", "3,850"]
  tab.resize(360, 640)
  expect not tab.overflows_horizontally(css(".scoreboard, .scoreboard ol"))
}

test "on a narrow phone, New day shows whole after a four-figure midnight snack" {
  var wrung = Meal.all.map(meal => said_by(:mum, "Gran wept {"again ".repeat(meal.capacity - 2)}"))
  wrung[4] = said_in_turn(three_deep)
  window = Extent { width: 320, height: 550 }
  tab = open_game(window: window, diary: Diary { seed: 1, meal: :midnight, wrung, soaked: [] })
  expect scores(tab) == ["1,600", "1,920"]
  expect has_a_whole_scoreboard(tab, window)
}

// Each meal so far has been made by everyone, without hints, and nests as deeply as it can.
fn richest_day(meal: Meal) -> Diary {
  var diary = Diary { ..start_of(meal), wrung: [] }
  for i, eaten in Meal.all[..Int(meal) + 1] {
    diary.wrung.push(said_in_turn(deepest(eaten.capacity)))
    diary.unaided[i] = true
  }

  diary
}

test "in any window, the whole scoreboard shows, whatever the points" {
  set_time_limit(3m)
  (meal, total) = each((Meal.breakfast, "950"), (Meal.dinner, "7,700"), (Meal.midnight, "11,800"))
  windows = any_window().filter(window => window.height == 550)
  tab = open_game(window: windows[0], diary: richest_day(meal))
  expect tab.texts(css(".scoreboard p b")) == [total]
  for window in windows {
    tab.resize(window.width, window.height)
    expect (window, has_a_whole_scoreboard(tab, window)) == (window, true)
  }
}

test "a new day starts in view, though its scoreboard is shorter than the last one's" {
  set_time_limit(2m)
  (width, height) = each((320, 550), (700, 490), (960, 340))
  window = Extent { width, height }
  tab = open_game(window: window, diary: Diary {
    ..richest_day(:midnight),
    retry: :unfinished,
    seconds_left: 2,
  })

  tab.click("New day")
  tab.click("Start a new day")
  wait(200ms)
  expect out_of_view(tab, window) == []
}
