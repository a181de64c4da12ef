import test_tabs { css, wait }
import ./helpers { said_by }
import ./player { absorbed, open_game, scores, soak_anything, splice }
import ./staging { verdict_on }

with test_tabs

test "a whole day is added up, reviewed and remembered" {
  set_time_limit(2m)
  tab = open_game()
  splice(tab, "custard hears the vicar ducked")
  wait(2s)
  tab.click("On to lunch")
  splice(tab, "the gigantic frogs juggled the whisk once")
  wait(2s)
  var sayings: List<Text> = [
    "Custard hears the vicar ducked.",
    "The gigantic frogs juggled the whisk once.",
  ]
  for (meal, bad_start) in [("tea", "my hid"), ("dinner", "them"), ("midnight snack", "which")] {
    tab.click("On to {meal}")
    splice(tab, bad_start)
    soak_anything(tab)
    sayings.push(absorbed(tab).join(" ") + "…")
    expect tab.texts(css(".balloon")).first() == sayings.last()
  }

  expect scores(tab) == ["360", "280", "0", "0", "0", "640"]
  expect tab.texts(css("[aria-current=step] span")) == ["Midnight snack"]
  tab.click("Review the day")
  expect tab.texts(css(".review li b")) == ["360", "280", "0", "0", "0"]
  expect tab.texts(css(".review q")) == sayings
  expect tab.texts(css(".review .muddled small")) == ["Tea", "Dinner", "Midnight snack"]
  expect tab.is_visible("640 points: Promising Scourer") and tab.is_visible("Your best day yet")
  expect not tab.is_visible("Copy result") and not tab.is_visible("Play it again")
  tab.press("escape")
  tab.click("Review the day")
  tab.click("Start a new day")
  expect scores(tab) == ["0"] and tab.count(css(".blank")) == 5
  expect tab.is_focused("Hold to soak")
  soak_anything(tab)
  tab.reload()
  expect tab.is_visible("Best day: 640")
}

test "the review says that a day is the best yet only if it is, and it earned something" {
  (text, points, best_day, is_best) = each<(Text, Int, Text?, Bool)>(
    ("you and I eloped again", 50, "50", true),
    ("you and I eloped again", 50, "640", false),
    ("the the", 0, none, false),
  )
  tab = open_game(diary: verdict_on(:midnight, said_by(:mum, text)))
  tab.store(:local, "best-day", best_day)
  expect tab.texts(css(".freezer p")).first() == best_day.map(best => "Best day: {best}")
  tab.click("Review the day")
  expect tab.is_visible("{points} points: Damp Dishcloth")
  expect tab.is_visible("Your best day yet") == is_best
}

test "each rank begins at its own score" {
  expect [0, 499].all(points => rank(points) == "Damp Dishcloth")
  expect [500, 1499].all(points => rank(points) == "Promising Scourer")
  expect [1500, 2999].all(points => rank(points) == "Kitchen Gossip")
  expect [3000, 4999].all(points => rank(points) == "Sage of the Sink")
  expect rank(5000) == "Porous Laureate"
}
