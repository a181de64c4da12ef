import json
import test_tabs { BrowserTab, css, wait }
import ./fridge { Fridge }
import ./player { open_game, pinned, splice }

with test_tabs

test "sentences are pinned with the best first, and are still there after a reload" {
  set_time_limit(2m)
  tab = open_game()
  expect tab.is_visible("Nothing here yet. Wring out a sentence, and it gets a magnet.")
  splice(tab, "the moon betrayed my lasagne")
  wait(2s)
  expect tab.is_visible("Pinned to the fridge")
  tab.click("On to lunch")
  splice(tab, "the gigantic frogs juggled the whisk once")
  expect tab.texts(css(".latest b")) == ["280"]
  tab.reload()
  expect pinned(tab)
    == ["The gigantic frogs juggled the whisk once.", "The moon betrayed my lasagne."]
  expect tab.texts(css(".note b")) == ["280", "150"]
  expect tab.count(css(".dot")) == 7 and tab.count(css(".spare-magnets .magnet")) == 4
}

test "a muddle isn't pinned" {
  tab = open_game()
  splice(tab, "moon smell like custard those")
  wait(2s)
  expect pinned(tab).is_empty() and not tab.is_visible("Pinned to the fridge")
}

test "a note can be copied, taken down and put back" {
  tab = open_game()
  splice(tab, "why does the moon smell")
  tab.click("Copy “Why does the moon smell?”")
  expect tab.copied() == "Why does the moon smell?"
  tab.press_in("Take down “Why does the moon smell?”", "space")
  expect pinned(tab).is_empty()
  tab.press_in("Undo", "space")
  expect pinned(tab) == ["Why does the moon smell?"]
}

test "a damaged save leaves an empty fridge that still works" {
  tab = open_game()
  tab.store(:local, "fridge", `{"notes": 7}`)
  expect pinned(tab).is_empty() and tells_of_a_loss(tab)
  splice(tab, "why does the moon smell")
  expect pinned(tab) == ["Why does the moon smell?"]
}

// A fridge with a note for each of these scores. They say "Note 1.", "Note 2." and so on.
fn fridge_with(scores: [Int]) -> Fridge {
  var door = Fridge()
  for i, points in scores {
    door.pin(Note { text: "Note {i + 1}.", points, speakers: [:zoe] })
  }

  door
}

fn stock_fridge(tab: BrowserTab, scores: [Int]) {
  tab.store(:local, "fridge", json.encode(fridge_with(scores)))
}

test "only the chosen note comes down, and it stays down after a reload" {
  tab = open_game()
  stock_fridge(tab, [90, 90, 90])
  tab.press_in("Take down “Note 2.”", "space")
  tab.reload()
  expect pinned(tab) == ["Note 1.", "Note 3."]
}

test "a full fridge takes a saying only if it beats the worst there, and the verdict says so" {
  (worst, last, is_pinned) = each((40, "Why does the moon smell?", true), (50, "Note 6.", false))
  tab = open_game()
  stock_fridge(tab, [900, 800, 700, 600, 500, worst])
  splice(tab, "why does the moon smell")
  expect pinned(tab) == ["Note 1.", "Note 2.", "Note 3.", "Note 4.", "Note 5.", last]
  expect tab.is_visible("Pinned to the fridge") == is_pinned
}

test "a note has a dot for each person that it quotes" {
  tab = open_game()
  splice(tab, "custard hears the vicar ducked")
  expect ["Gran", "Mum", "Dad", "Zoe", "Pip"].map(name => tab.count(css(".dot[aria-label={name}]")))
    == [1, 1, 0, 0, 1]
}

test "a save is put in order, with a repeated saying once, at its best" {
  tab = open_game()
  save_notes(tab, [saved_note("A.", "5"), saved_note("B.", "6"), saved_note("A.", "7")])
  tab.reload()
  expect pinned(tab) == ["A.", "B."] and tab.texts(css(".note b")) == ["7", "6"]
  expect not tells_of_a_loss(tab)
}

test "the keyboard can find out who a note quotes" {
  tab = open_game()
  splice(tab, "custard hears the vicar ducked")
  tab.press_in("Copy “Custard hears the vicar ducked.”", "shift+tab")
  wait(1s)
  expect tab.texts(test_tabs.role(:tooltip)) == ["Gran, Mum, Pip"]
}

test "Undo brings a note back, even if a saying that's only as good has had its magnet" {
  tab = open_game()
  stock_fridge(tab, [900, 800, 700, 600, 500, 50])
  splice(tab, "why does the moon")
  tab.press_in("Take down “Note 6.”", "space")
  splice(tab, "smell")
  tab.press_in("Undo", "space")
  expect pinned(tab).last() == "Note 6."
}

test "after Undo, the fridge is as if the note had stayed up, and the page says if it's gone" {
  set_time_limit(3m)
  scores = [90, 90, 70, 70, 50, 50]
  var untouched = fridge_with(scores), shared = fridge_with(scores)
  text = "Note {each(0..scores.size) + 1}."
  tab = open_game()
  stock_fridge(tab, scores)
  tab.press_in("Take down “{text}”", "space")
  _ = shared.unpin(text)

  // Another tab pins these meanwhile.
  (count, points) = each((0, 0), (1, 40), (1, 50), (2, 70), (1, 100))
  for i in 0..count {
    note = Note { text: "New {i}.", points, speakers: [:pip] }
    shared.pin(note)
    untouched.pin(note)
    tab.store(:local, "fridge", json.encode(shared))
  }

  tab.press_in("Undo", "space")
  expect pinned(tab) == untouched.notes.map(note => note.text)
  expect tab.is_visible("The fridge has filled up with better sayings than “{text}”")
    == not pinned(tab).has(text)
}

fn saved_note(text: Str, points: Str) -> Text {
  `{"text": "` + text + `", "points": ` + points + `, "speakers": ["zoe"]}`
}

fn save_notes(tab: BrowserTab, notes: [Text]) {
  tab.store(:local, "fridge", `{"notes": [` + notes.join(", ") + "]}")
}

fn tells_of_a_loss(tab: BrowserTab) -> Bool {
  tab.is_visible("At least one note couldn't be read or had earned nothing, and was left out.")
}

test "a note that can't be read is left out, the player is told, and the others are kept" {
  tab = open_game()
  save_notes(tab, [saved_note("A.", "900"), saved_note("B.", `"x"`), saved_note("C.", "90")])
  expect pinned(tab) == ["A.", "C."] and tells_of_a_loss(tab)
  splice(tab, "why does the moon smell")
  tab.reload()
  expect pinned(tab) == ["A.", "C.", "Why does the moon smell?"] and not tells_of_a_loss(tab)
}

table Damage   | text: Str {
  wrong_points | `{"text": "A.", "points": "x", "speakers": []}`
  no_points    | `{"text": "B.", "points": 0, "speakers": []}`
  in_debt      | `{"text": "Z.", "points": -5, "speakers": []}`
  huge_points  | `{"text": "Z.", "points": 99999999999999999999, "speakers": []}`
  no_text      | `{"points": 900, "speakers": []}`
  stranger     | `{"text": "Z.", "points": 900, "speakers": ["postman"]}`
  not_a_note   | "null"
  bare_word    | `{"text": "Z.", "points": x, "speakers": []}`
  open_quote   | `{"text": "Z., "points": 900, "speakers": []}`
  cut_short    | `{"text": "Z.", "poi`
  headless     | `"points": 900, "speakers": []}`
}

// There are few sayings and few scores, so that repeats and ties are common.
type Entry = good(saying: u8, points: u8) | damaged(Damage)
type Entries = List<Entry> where it.size <= 20

test "whatever else is in a save, the best six of its good notes are shown" (entries: Entries) {
  set_time_limit(2m)
  var saved = List<Text>(), good = List<(Text, Int)>()
  for entry in entries {
    match entry {
      :good(saying, points) => {
        note = ("{Char('A' + saying % 9)}.", 1 + Int(points) % 3)
        good.push(note)
        saved.push(saved_note(note.0, "{note.1}"))
      }
      :damaged(damage) => saved.push(damage.text)
    }
  }

  var best = List<(Text, Int)>()
  for note in good.sorted_by(note => -note.1) {
    if best.size < 6 and best.all(other => other.0 != note.0) { best.push(note) }
  }

  tab = open_game()
  save_notes(tab, saved)
  expect pinned(tab) == best.map(note => note.0)
  expect tab.texts(css(".note b")) == best.map(note => "{note.1}")
  expect tells_of_a_loss(tab) == (good.size < saved.size)
}

test "no kind of damage costs the notes on either side" {
  tab = open_game()
  save_notes(tab, [saved_note("A.", "900"), each(Damage.all).text, saved_note("C.", "90")])
  tab.reload()
  expect pinned(tab) == ["A.", "C."] and tells_of_a_loss(tab)
}

test "equal notes that are taken down and put back keep their order" {
  tab = open_game()
  stock_fridge(tab, [90, 90, 90])
  tab.press_in("Take down “Note 1.”", "space")
  tab.press_in("Take down “Note 2.”", "space")
  tab.press_in(css(".toast:{each("first", "last")}-child button", text: "Undo"), "space")
  expect pinned(tab).size == 2
  tab.press_in("Undo", "space")
  expect pinned(tab) == ["Note 1.", "Note 2.", "Note 3."]
}
