import ./fixtures { estimate_of }
import ./screen { Screen, escape }

test "the header names the client, and compares the total with the budget" {
  var screen = Screen.new(estimate_of(["Web"]))
  screen.press("c Quick Bakery \rb$1,500\r")
  expect screen.shows("Quick Bakery") and screen.shows("Budget $1,500.00, $500.00 left")
  screen.press("b1000\r")
  expect screen.shows("$0.00 left")
  screen.press("b999.99\r")
  expect screen.shows("$0.01 over")
  screen.press("b\r")
  expect screen.shows("No budget")
}

test "a screen count can be typed" {
  var screen = Screen.new(estimate_of(["Web"]))
  screen.select("Forms")
  screen.press("\r12\r")
  expect screen.shows("Total $1,240.00")
}

test "a value that's refused or canceled changes nothing" {
  var screen = Screen.new(estimate_of(["Web"]))
  screen.select("Forms")
  screen.press(each("\r10000\r", "\r-1\r", "\r\r", "blots\r", "b-5\r"))
  expect screen.shows("Type a")
  screen.press(escape)
  expect screen.app.entry is none and screen.app.estimate == estimate_of(["Web"])
}

test "a language that the book doesn't list can be typed in, and isn't charged twice" {
  var screen = Screen.new(fixtures.signed_estimate(["Web"]))
  screen.press("lWelsh\rlwelsh\rlFRENCH\r")
  expect screen.shows("[x] Welsh drop -$70.00") and screen.shows("change +$140.00")
  screen.press("lChat\r")
  expect screen.shows("can't price Chat as a language")
}

test "a typed name is one language, even with a comma" {
  var screen = Screen.new(fixtures.sample_estimate(["iOS"]), (80, 24))
  screen.press("lDutch, Italian\r")
  expect screen.shows("[x] Dutch, Italian") and screen.shows("Total $12,930.00")
  screen.press("ulDutch\rlItalian\r")
  expect screen.shows("Total $13,610.00")
}

test "a budget needs one to three digits before its first comma" {
  var screen = Screen.new(estimate_of(["Web"]))
  screen.press("b{each("12345,678", ",500", "$,500")}\r")
  expect screen.shows("Type an amount") and screen.app.estimate.budget is none
  screen.press(escape)
  screen.press("b{each("12,345,678", "12345678")}\r")
  expect screen.shows("Budget $12,345,678.00")
}
