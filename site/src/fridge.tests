fn door_after(sayings: [(Str, Int)]) -> Text {
  var door = Fridge()
  for (text, points) in sayings { door.pin(Note { text, points, speakers: [:pip] }) }
  door.notes.map(note => "{note.text}{note.points}").join(" ")
}

test "the best six stay up, and the older wins a tie" {
  sayings = [("a", 2), ("b", 9), ("c", 1), ("d", 5), ("e", 5), ("f", 3), ("g", 4), ("h", 2)]
  expect door_after(sayings) == "b9 d5 e5 g4 f3 a2"
}

test "a saying that's repeated keeps its best score" {
  expect door_after([("a", 2), ("b", 3), ("a", 4), ("a", 1)]) == "a4 b3"
}

test "taking a note down leaves the others" {
  (taken, left) = each(("a", "ab c"), ("ab", "a c"), ("c", "ab a"), ("b", "ab a c"), ("", "ab a c"))
  var door = Fridge()
  for text in ["ab", "a", "c"] { door.pin(Note { text, points: 5, speakers: [:pip] }) }
  _ = door.unpin(taken)
  expect door.notes.map(note => note.text).join(" ") == left
}

type Step = pin(is_better: Bool) | take_down(u8) | undo(u8) | reload

// Each note's text is its number, in the order of pinning. The first three are from a save.
test "however notes come and go, equals stay in the order that they were pinned" (
  steps: List<Step>,
) {
  saved = ["0", "1", "2"].map(text => json.fill(`{"text": ?, "points": 5, "speakers": []}`, text))
  var door = read_save(`{"notes": [` + saved.join(",") + "]}") else panic("it's read")
  var up: List<(Int, Int)> = [(0, 5), (1, 5), (2, 5)], down = List<(TakenDown, (Int, Int))>()
  for i, step in steps {
    match step {
      :pin(is_better) => {
        points = if is_better { 6 } else { 5 }
        door.pin(Note { text: "{i + 3}", points, speakers: [] })
        up.push((i + 3, points))
      }
      :take_down(choice) => if up.size > 0 {
        note = up.remove(Int(choice) % up.size)
        down.push((door.unpin("{note.0}") else panic("it's up"), note))
      }
      :undo(choice) => if down.size > 0 {
        (taken, note) = down.remove(Int(choice) % down.size)
        _ = door.put_back(taken)
        up.push(note)
      }
      // Each tab reads what the others save.
      :reload => door = read_save(json.encode(door)) else panic("it's read")
    }

    up.sort_by(((number, points)) => (-points, number))
    up.truncate(6)
    expect door.notes.map(note => note.text) == up.map(note => "{note.0}")
  }
}

test "Undo gives a saying its old place, even if it has been said again since" {
  var door = Fridge()
  for text in ["a", "b"] { door.pin(Note { text, points: 5, speakers: [] }) }
  taken = door.unpin("a") else panic("it's up")
  door.pin(Note { text: "a", points: 5, speakers: [] })
  expect door.put_back(taken) and door.notes.map(note => note.text) == ["a", "b"]
}

test "equals keep their saved order, and a new one goes below, whatever turns are saved" {
  turns = [Int.min_value(), -1, 0, 7, (1 << 32) - 1, 1 << 32, Int.max_value()]
  notes = ["a", "b"].map(text => Note { text, points: 5, speakers: [], turn: each(turns) })
  saved = json.fill(`{"notes": ?, "next_turn": ?}`, notes, each(turns))
  var door = read_save(saved) else panic("it's read")
  door.pin(Note { text: "c", points: 5, speakers: [] })
  expect read_save(json.encode(door))?.notes.map(note => note.text) == some(["a", "b", "c"])
}
