import ./fixtures { estimate_of }
import ./screen { Screen, down }

test "picking a combination ticks its features, and gives the total that was shown" {
  var screen = Screen.new(estimate_of(["Web", "Chat", "Map"]))
  screen.select("Chat")
  screen.press("o{down}ob7100\r")
  expect screen.shows("[x] Chat *")

  screen.press("2")
  expect screen.shows("Within the budget: 3 of 4 combinations")
  expect screen.shows("(x) A · $0.00 $6,650.00 $450.00 left")
  expect screen.shows("( ) A B +$800.00 $7,450.00 $350.00 over")

  screen.select("$7,050.00")
  screen.press("\r")
  expect screen.shows("Total $7,050.00")
  expect screen.app.estimate.answers == fixtures.ticked(["Web", "Shop", "Map"])
}

test "only a feature can be optional, and o again takes it off the list" {
  var screen = Screen.new(estimate_of([]))
  screen.press("o")
  screen.select("Chat")
  screen.press("oo2")
  expect screen.shows("On the form, press o")
}

test "the budget is compared with the total after the discount and tax" {
  var screen = Screen.new(fixtures.sample_estimate(["iOS"], fixtures.usual_terms), (80, 24))
  screen.select("Analytics")
  screen.press("ob12,420\r2")
  expect screen.shows("A +$1,080.00 $12,420.00 $0.00 left") and screen.shows("2 of 2 combinations")
  expect screen.shows("Total $11,340.00") and screen.shows("Budget $12,420.00, $1,080.00 left")
  screen.press("b12,419.99\r")
  expect screen.shows("A +$1,080.00 $12,420.00 $0.01 over") and screen.shows("1 of 2 combinations")
}
