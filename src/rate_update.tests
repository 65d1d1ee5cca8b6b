// When a new rate book is offered, and what the question says. What taking it does is tested in the
// new_book files.
import system { FakeDisk }
import ./fixtures { edited_book, estimate_of, sample_estimate, signed_estimate }
import ./money
import ./revised_books { next_years_book }
import ./screen { Screen }

with Fs, Disk, FileInfo, FileControl = FakeDisk.new()

test "a draft keeps its quoted price until the producer takes the new book" {
  var screen = Screen.new(estimate_of(["Web", "Map"]))
  screen.app.estimate.toggle_optional("Map")
  offer(edit screen.app, next_years_book())
  expect screen.shows("Press r to review")
  screen.press("rn")
  expect screen.shows("Total $1,250.00")
  screen.press("r")
  expect screen.shows("from $1,250.00 to $2,120.00") and screen.shows("Map.")
  screen.press("y")
  expect screen.shows("Total $2,120.00") and screen.app.estimate.shortlist.is_empty()
}

test "a book that would change nothing isn't offered" {
  var draft = App { estimate: estimate_of(["Web"]) }
  var signed = App { estimate: signed_estimate(["Web"]) }
  offer(edit draft, fixtures.book())
  offer(edit signed, edited_book(`"Developer": 10`, `"Developer": 20`))
  expect draft.book_offer is none and signed.book_offer is none
}

test "a signed estimate doesn't mix currencies" {
  var app = App { estimate: signed_estimate(["Web"]) }
  offer(edit app, RateBook { ..next_years_book(), currency: "€" })
  expect app.book_offer is some(:refused(_)) and app.notice.contains("another currency")
}

test "r says why a book is refused, and is only among the keys if the book was once on offer" {
  var screen = Screen.meeting(["iOS"])
  in_euros = RateBook { ..rate_book.sample(), currency: "€" }
  reason = "The new rate book doesn't fit this estimate: it's in another currency"
  screen.reopen_with(in_euros)
  screen.press("3syr")
  expect screen.shows("Signed $10,500.00") and screen.app.pending is none
  expect screen.shows(reason) and screen.shows("r rates")

  screen.reopen_with(in_euros)
  expect screen.shows(reason) and not screen.shows("r rates")
  screen.toggle(["Analytics"])
  screen.press("ur")
  expect screen.shows(reason) and screen.shows("Total $10,500.00")
}

test "the question shows a budget that's about to change currency" {
  var screen = Screen.new(sample_estimate(["iOS"]), (80, 24))
  screen.press("b20,000\r")
  offer(edit screen.app, RateBook { ..rate_book.sample(), currency: "£" })
  screen.press("r")
  expect screen.shows("budget goes from $20,000.00 to £20,000.00")
  screen.press("y")
  expect screen.shows("Budget £20,000.00, £9,500.00 left")
}

test "the question gives both values of each amount in the header that a new book changes" (
  budget: money.Price?,
  ticks: List<fixtures.Pick>,
  is_dearer: Bool,
) {
  var draft = estimate_of(ticks.map(tick => tick.choice))
  draft.budget = budget
  book = if is_dearer { next_years_book() } else { fixtures.book() }
  var updated = copy draft
  updated.take_book(RateBook { ..book, currency: each("$", "£", "CHF ", "") })

  question = consequences(draft, updated)
  expect question.contains("{draft.format(draft.total())} to {updated.format(updated.total())}")
  if budget is some(amount) and draft.format(amount) != updated.format(amount) {
    expect question.contains("budget goes from {draft.format(amount)} to {updated.format(amount)}")
  } else {
    expect not question.contains("budget")
  }
}
