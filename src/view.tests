// The frame's layout: its header, and each screen inside it at any size.
import ./fixtures { signed_estimate }
import ./rate_book { RateBook }
import ./screen { Screen, down, up }
import ./terms { Terms }

test "each screen can be drawn at any size" (columns: u8, rows: u8, tab: Tab, has_terms: Bool) {
  chosen = if has_terms { fixtures.usual_terms } else { Terms {} }
  var screen =
    Screen.new(signed_estimate(["Web", "Chat"], terms: chosen), (Int(columns), Int(rows)))
  screen.app.estimate.toggle_optional("Chat")
  screen.press(" {tab.key}b")
}

test "each screen copes with a rate book that's empty" (tab: Tab) {
  empty = RateBook { agency: "New Agency", currency: "$", hourly_rates: Map(), work: [] }
  var screen = Screen.new(Estimate.new(empty))
  screen.press("{tab.key}{down}{up} \ro")
  expect screen.shows("Total $0.00")
}

// iOS and Chat are signed for, and Android has been added since.
fn change_in(currency: Str, budget: money.Price?) -> Screen {
  var job = Estimate.new(RateBook { ..rate_book.sample(), currency })
  (job.client, job.budget) = ("Acme", budget)
  for choice in ["iOS", "Chat"] { job.toggle(choice) }
  job.sign(fixtures.today())
  job.toggle("Android")
  Screen.new(job, (80, 24))
}

test "the header has the whole amount of a change beside a budget" {
  var screen = change_in("CHF ", 60_000)
  expect screen.shows("Signed CHF 35,570.00, change +CHF 11,830.00")
  expect screen.shows("Budget CHF 60,000.00, CHF 12,600.00 left")
}

test "the header's figures are whole however wide they are, and share a row if they can" {
  var screen = change_in("R".repeat(each(0..=20)), each(none, some(1), some(1_000_000_000)))
  job = copy screen.app.estimate
  status = "Signed {job.format(35_570)}, change +{job.format(11_830)}"
  budget = if job.budget is some(amount) {
    "Budget {job.format(amount)}, {job.budget_gap(job.total())}"
  } else {
    "No budget"
  }

  expect screen.shows(status) and screen.shows(budget) and screen.shows(job.format(47_400))
  frame = screen.render().text()
  expect frame.lines()[1].contains(budget) == (status.size + budget.size + 4 <= 80)
}
