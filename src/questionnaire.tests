import ./fixtures { estimate_of, sample_estimate }
import ./screen { Screen, down, up }

test "ticking a feature reprices the others" {
  var screen = Screen.new(estimate_of(["Web"]))
  expect screen.shows("[ ] Chat add +$5,400.00") and screen.shows("Total $1,000.00")
  screen.select("Shop")
  screen.press(" ")
  expect screen.shows("[x] Shop drop -$5,800.00") and screen.shows("[ ] Chat add +$400.00")
  screen.press("{up} ")
  expect screen.shows("[x] Shop drop -$800.00") and screen.shows("Total $7,200.00")
}

test "+ and - count screens, and stop at the ends of the range" {
  var screen = Screen.new(estimate_of(["Web"]))
  screen.select("Forms")
  screen.press("-+++-")
  expect screen.shows("2 Forms next +$20.00") and screen.shows("Total $1,040.00")
  screen.app.estimate.answer("Forms", 9998)
  screen.press("++")
  expect screen.shows("9999 Forms one fewer -$20.00")
}

test "the selection steps over headings" {
  var screen = Screen.new(estimate_of([]))
  screen.press(up)
  expect screen.selection().contains("iOS")
  screen.press("{down}{down}")
  expect screen.selection().contains("French")
  screen.press(up)
  expect screen.selection().contains("Web")
}

test "it warns that prices are incomplete until a platform is ticked" {
  var screen = Screen.new(estimate_of([]))
  expect screen.shows("Tick a platform")
  screen.press(" ")
  expect not screen.shows("Tick a platform")
}

test "the selection stays on its feature when a language is added" {
  var screen = Screen.new(sample_estimate(["iOS"]))
  screen.select("Chat")
  screen.press("lWelsh\r ")
  expect screen.shows("[x] Chat") and screen.shows("[ ] User profiles")
  expect screen.shows("Total $38,000.00")
}
