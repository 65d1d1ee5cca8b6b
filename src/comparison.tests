import ./fixtures { estimate_of }
import ./money { Price }
import ./rate_book { RateBook }
import ./screen { Screen, down }

test "picking a combination ticks its features, and gives the total that was shown" {
  var screen = Screen.new(estimate_of(["Web", "Chat", "Map"]))
  screen.select("Chat")
  screen.press("o{down}ob7100\r")
  expect screen.shows("[x] Chat *")

  screen.press("2")
  expect screen.shows("Within the budget: 3 of 4 combinations")
  expect screen.shows("(x) A · $0.00 $6,650.00 $450.00 left")
  expect screen.shows("( ) A B +$800.00 $7,450.00 $350.00 over")

  screen.select("$7,050.00")
  screen.press("\r")
  expect screen.shows("Total $7,050.00")
  expect screen.app.estimate.answers == fixtures.ticked(["Web", "Shop", "Map"])
}

test "only a feature can be optional, and o again takes it off the list" {
  var screen = Screen.new(estimate_of([]))
  screen.press("o")
  screen.select("Chat")
  screen.press("oo2")
  expect screen.shows("On the form, press o")
}

test "the budget is compared with the total after the discount and tax" {
  var screen = Screen.new(fixtures.sample_estimate(["iOS"], fixtures.usual_terms), (80, 24))
  screen.select("Analytics")
  screen.press("ob12,420\r2")
  expect screen.shows("A +$1,080.00 $12,420.00 $0.00 left") and screen.shows("2 of 2 combinations")
  expect screen.shows("Total $11,340.00") and screen.shows("Budget $12,420.00, $1,080.00 left")
  screen.press("b12,419.99\r")
  expect screen.shows("A +$1,080.00 $12,420.00 $0.01 over") and screen.shows("1 of 2 combinations")
}

// iOS and Android are ticked, and the last features of the sample book are optional.
fn options_in(currency: Str, times_sample_rates: Int, optional: Size, budget: Price?) -> Screen {
  var book = RateBook { ..rate_book.sample(), currency }
  for role, rate in rate_book.sample().hourly_rates {
    book.hourly_rates[role] = rate * times_sample_rates
  }

  var draft = Estimate.new(book)
  draft.budget = budget
  for platform in ["iOS", "Android"] { draft.toggle(platform) }
  for feature in book.features.last_items(optional) { draft.toggle_optional(feature.name) }
  var screen = Screen.new(draft, (80, 24))
  screen.press("2")
  screen
}

// The rows of the table, with each run of spaces as one.
fn shown_rows(edit screen: Screen) -> List<Text> {
  frame = screen.render().text()
  frame.lines()
    .filter(line => line.starts_with("│("))
    .map(line => line.replace("│", "").replace("┃", "").words().list().join(" "))
}

test "with long amounts, each row still has all its letters" {
  var screen = options_in("Rp ", 15_000, 8, 1_000_000_000)
  rows = shown_rows(edit screen)
  expect rows[0] == "( ) · · · D · F G H Rp 709,500,000.00 Rp 290,500,000.00 left"
  expect rows[2] == "( ) · B · D · F · H Rp 840,900,000.00 Rp 159,100,000.00 left"
  expect not rows.any(row => row.contains("…"))
}
