import ./checker
import ./helpers { said_by }

fn expect_a_fair_meal(number: Number, meal: Meal) {
  script = script_for(number, meal, "kettle")
  expect script.size == [10, 15, 15, 20, 20][Int(meal)]
  for speaker in Speaker.all {
    expect script.count(remark => remark.all(word => word.speaker == speaker)) == script.size / 5
  }

  talk = texts(talk_in(script))
  expect talk.has("kettle")

  var soaked = List<Text>()
  for word in talk {
    room = meal.capacity - soaked.size
    if room > 0 and checker.can_complete(soaked + [word], room - 1) { soaked.push(word) }
  }

  expect soaked.size == meal.capacity and checker.judge(soaked) is :accepted(_)
}

test "each meal's remarks are shared equally, mention the topic and offer a sentence" (
  number: Number,
  meal: Meal,
) {
  set_time_limit(2m)
  expect_a_fair_meal(number, meal)
}

test "the first and last menus are as fair as the rest" {
  expect_a_fair_meal(each(1, 99_999_999), each(Meal.all))
}

test "talk that can't fill the sponge with a sentence is turned down" {
  talk = said_by(:dad, "the goose sneezed the vicar ducked")
  expect stars_fill(talk, 3) and not stars_fill(talk, 6) and not stars_fill([], 1)
}

test "a menu's number is written in digits, from 1 to 99999999" {
  expect number_in("1") == 1 and number_in("042") == 42 and number_in("99999999") == 99_999_999
  for text in [
    "",
    "0",
    "100000000",
    "-1",
    "+1",
    " 1",
    "4.2",
    "1e3",
    "42x",
    "4294967338",
    "9".repeat(30),
  ] {
    expect number_in(text) is none
  }
}
