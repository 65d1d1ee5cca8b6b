import ./fixtures { estimate_of, single_spaced }
import ./money { Price }
import ./rate_book { RateBook }
import ./screen { Screen, down, end, home, page_down }

test "picking a combination ticks its features, and gives the total that was shown" {
  var screen = Screen.new(estimate_of(["Web", "Chat", "Map"]))
  screen.select("Chat")
  screen.press("o{down}ob7100\r")
  expect screen.shows("[x] Chat *")

  screen.press("2")
  expect screen.shows("Within the budget: 3 of 4 combinations")
  expect screen.shows("(x) A · $0.00 $6,650.00 $450.00 left")
  expect screen.shows("( ) A B +$800.00 $7,450.00 $350.00 over")

  screen.select("$7,050.00")
  screen.press("\r")
  expect screen.shows("Total $7,050.00")
  expect screen.app.estimate.answers == fixtures.ticked(["Web", "Shop", "Map"])
}

test "only a feature can be optional, and o again takes it off the list" {
  var screen = Screen.new(estimate_of([]))
  screen.press("o")
  screen.select("Chat")
  screen.press("oo2")
  expect screen.shows("On the form, press o")
}

test "the budget is compared with the total after the discount and tax" {
  var screen = Screen.new(fixtures.sample_estimate(["iOS"], fixtures.usual_terms), (80, 24))
  screen.select("Analytics")
  screen.press("ob12,420\r2")
  expect screen.shows("A +$1,080.00 $12,420.00 $0.00 left") and screen.shows("2 of 2 combinations")
  expect screen.shows("Total $11,340.00") and screen.shows("Budget $12,420.00, $1,080.00 left")
  screen.press("b12,419.99\r")
  expect screen.shows("A +$1,080.00 $12,420.00 $0.01 over") and screen.shows("1 of 2 combinations")
}

// iOS and Android are ticked, and the last features of the sample book are optional.
fn options_in(currency: Str, times_sample_rates: Int, optional: Size, budget: Price?) -> Screen {
  var book = RateBook { ..rate_book.sample(), currency }
  for role, rate in rate_book.sample().hourly_rates {
    book.hourly_rates[role] = rate * times_sample_rates
  }

  var draft = Estimate.new(book)
  draft.budget = budget
  for platform in ["iOS", "Android"] { draft.toggle(platform) }
  for feature in book.features.last_items(optional) { draft.toggle_optional(feature.name) }
  var screen = Screen.new(draft, (80, 24))
  screen.press("2")
  screen
}

// The rows of the table, with each run of spaces as one.
fn shown_rows(edit screen: Screen) -> List<Text> {
  frame = screen.render().text()
  frame.lines()
    .filter(line => line.starts_with("│("))
    .map(line => single_spaced(line.replace("│", "").replace("┃", "")))
}

test "with long amounts, each row still has all its letters" {
  var screen = options_in("Rp ", 15_000, 8, 1_000_000_000)
  rows = shown_rows(edit screen)
  expect rows[0] == "( ) · · · D · F G H Rp 709,500,000.00 Rp 290,500,000.00 left"
  expect rows[2] == "( ) · B · D · F · H Rp 840,900,000.00 Rp 159,100,000.00 left"
  expect not rows.any(row => row.contains("…"))
}

table Move       | keys: Str {
  down           | down
  page_down      | page_down
  end            | end
  home           | home
  pick           | "\r"
  small_budget   | "b1\r"
  largest_budget | "b1000000000000\r"
  no_budget      | "b\r"
}

type Moves = List<Move> where it.size <= 4
type SignWidth = Int where 0 <= it <= 20
type Zeros = Int where 0 <= it <= 6
type OptionalCount = Int where 1 <= it <= 8

// All that a row could say: its mark, letters, change, total and distance from the budget.
fn whole_cells(estimate: Estimate, row: Combination) -> List<Text> {
  var included = List<Text>()
  for at, feature in estimate.shortlist {
    included.push(if row.features.has(feature) { "ABCDEFGH"[at..at + 1] } else { "·" })
  }

  is_current = estimate.shortlist.all(name => estimate.answers.has(name) == row.features.has(name))
  [
    if is_current { "(x)" } else { "( )" },
    included.join(" "),
    estimate.format_change(row.total - estimate.total()),
    estimate.format(row.total),
    estimate.budget_gap(row.total),
  ]
}

fn expect_whole_rows(edit screen: Screen) {
  shown = shown_rows(edit screen)
  estimate = screen.app.estimate
  ranked = combinations.ranked(estimate)
  expect shown.size >= min(ranked.size, 10)

  var widths = [3, 8, 6, 5, 6], is_all_shown = true  // Each column is as wide as its title.
  for text in shown {
    row = ranked.first_where(other => text[3..].starts_with(" {whole_cells(estimate, other)[1]} "))
      else panic("its letters are cut: {text}")
    cells = whole_cells(estimate, row)
    verdict = if estimate.budget is none {
      ""
    } else if row.is_within_budget {
      "within"
    } else {
      "over"
    }

    fair = ["{cells[2]} ", ""].flat_map(change => {
      [cells[4][..], verdict].map(last => "{cells[0]} {cells[1]} {change}{cells[3]} {last}")
    })

    expect fair.any(line => line.trim() == text)
    if text != fair[0].trim() { is_all_shown = false }
    for at in 0..5 { widths[at] = max(widths[at], cells[at].char_count()) }
  }

  // The panel's sides, the scroll bar and the gaps take 7 columns.
  if widths.sum() + 7 <= 80 { expect is_all_shown }
}

test "at 80 columns, a row has its letters, total and verdict, and only whole figures beside" (
  sign_width: SignWidth,
  zeros: Zeros,
  optional: OptionalCount,
  moves: Moves,
) {
  scale = 10.pow(zeros)
  var screen = options_in("R".repeat(sign_width), scale, optional, Price.units(6_000_000 * scale))
  expect_whole_rows(edit screen)
  for move in moves {
    screen.press(move.keys)
    expect_whole_rows(edit screen)
  }
}

test "that holds at each width of the amounts, as wider and narrower ones come into view" {
  var screen = options_in("R".repeat(each(1..=20)), 8, 8, 500_000)
  expect_whole_rows(edit screen)
  for move in [Move.end, Move.no_budget, Move.home, Move.largest_budget, Move.pick] {
    screen.press(move.keys)
    expect_whole_rows(edit screen)
  }
}
