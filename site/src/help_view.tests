import test_tabs { css, wait }
import ./helpers { said_by }
import ./player { absorbed, open_game, passing }
import ./saying { Saying }

test "each example is accepted, and is nested just as its title says" {
  lesson = each(Lesson.all)
  :sense(shape, _) =
    Saying(said_by(:mum, lesson.example), "cat").outcome else panic("it's rejected")
  titles = shape.clauses.map(clause => "Nested: {clause.role.label}").join(", ")
  expect titles == if lesson.title.starts_with("Nested") { lesson.title } else { "" }
}

test "opening the help lets go of the button, and the talk waits" with test_tabs {
  tab = open_game()
  tab.key_down("space")
  tab.press("?")
  tab.key_up("space")
  wait(10s)
  tab.click("Back to the sink")
  wait(3s)
  expect passing(tab) == "why"
}

test "Space soaks nothing while the help is open" with test_tabs {
  tab = open_game()
  wait(3s)
  tab.press("?")
  tab.press("space")
  tab.click("Back to the sink")
  expect passing(tab) == "why" and absorbed(tab).is_empty()
}

test "Space soaks again after the help is closed" with test_tabs {
  tab = open_game()
  wait(3s)
  tab.click("How to play")
  tab.click("Back to the sink")
  tab.press("space")
  expect absorbed(tab) == ["why"]
}

test "the help shows a pair, a question for the object, and one inside a sentence" with test_tabs {
  tab = open_game()
  tab.click("How to play")
  for example in ["you and I eloped", "who can you trust in the shed", "Gran knows who sneezed"] {
    expect tab.is_visible(example)
  }
}

test "the help explains seconds, set menus and reloads" with test_tabs {
  tab = open_game()
  tab.click("How to play")
  expect tab.texts(css(".help h3"))[..4] == ["Points", "Seconds", "Set menus", "Reloads"]
  for words in ["three a day", "?menu=42", "10, 15, 15, 20 and 20", "When the talk runs out"] {
    expect tab.has_text(css(".help"), words)
  }
}

test "the help explains the bonus for no hints, under Points" with test_tabs {
  tab = open_game()
  tab.click("How to play")
  under_points = tab.texts(css(".help h3:first-of-type + p + p"))[0]
  for words in ["no hints, a sentence earns 50 more", "your first word", "paused or not"] {
    expect under_points.contains(words)
  }
}
