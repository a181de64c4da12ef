fn door_after(sayings: [(Str, Int)]) -> Text {
  var door = Fridge()
  for (text, points) in sayings { door.pin(Note { text, points, speakers: [:pip] }) }
  door.notes.map(note => "{note.text}{note.points}").join(" ")
}

test "the best six stay up, and the older wins a tie" {
  sayings = [("a", 2), ("b", 9), ("c", 1), ("d", 5), ("e", 5), ("f", 3), ("g", 4), ("h", 2)]
  expect door_after(sayings) == "b9 d5 e5 g4 f3 a2"
}

test "a saying that's repeated keeps its best score" {
  expect door_after([("a", 2), ("b", 3), ("a", 4), ("a", 1)]) == "a4 b3"
}

test "taking a note down leaves the others" {
  (taken, left) = each(("a", "ab c"), ("ab", "a c"), ("c", "ab a"), ("b", "ab a c"), ("", "ab a c"))
  var door = Fridge()
  for text in ["ab", "a", "c"] { door.pin(Note { text, points: 5, speakers: [:pip] }) }
  _ = door.unpin(taken)
  expect door.notes.map(note => note.text).join(" ") == left
}
