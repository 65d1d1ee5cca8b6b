// What a signed estimate's own choices, and those that it gains, cost once it takes a new rate
// book.
import random
import system { FakeDisk }
import ./estimate { Estimate }
import ./fixtures { signed_estimate }
import ./model
import ./pricing
import ./rate_book { Choice, Work }
import ./rate_update { offer }
import ./revised_books { before_it_had, next_years_book }
import ./screen { Screen }

with Fs, Disk, FileInfo, FileControl = FakeDisk.new()

test "a signed estimate gains the new choices, and keeps its rates and its completed work" {
  var screen = Screen.new(signed_estimate(["Web", "Map", "Chat"]))
  screen.press("4")
  screen.select("Map view")
  screen.press(" y1")
  offer(edit screen.app, next_years_book())
  screen.press("ry")
  expect screen.shows("Total $6,650.00")
  expect screen.shows("Polls add +$60.00") and screen.shows("Map drop $0.00")
}

// The proofs allow a book to be refused, so this also shows that one that fits is taken.
test "any book that fits leaves what a signed estimate's own choices cost" (seed: Int) {
  var rng = random.new(seed)
  first = model.random_book(edit rng)
  var job = Estimate.new(first)
  job.client = "Acme"
  for choice in model.random_answers(edit rng, first).choices() + ["Web"] { job.answer(choice, 1) }
  job.sign(fixtures.today())
  for at in 0..job.pieces.size {
    if job.signed_units(at) > 0 and rng.below(2) == 0 { job.complete(at, 1) }
  }

  var newer = model.random_book(edit rng)
  newer.hourly_rates["Code"] = 200
  newer.platforms[0].name = "Watch"
  newer.languages[0].name = "Welsh"
  newer.features[0].name = "Polls"

  before = copy job
  job.take_book(newer)
  expect ["Watch", "Welsh", "Polls"].all(name => job.book.kind_of(name) is not none)
  for _ in 0..5 {
    answers = model.random_answers(edit rng, first)
    expect pricing.total(job.pieces, answers) == pricing.total(before.pieces, answers)
  }
}

test "new work in a signed estimate is priced at the newer rate only if its role is new" {
  var newer = next_years_book()
  newer.hourly_rates["Writer"] = 50
  newer.features.push(Choice { name: "Help", needs: ["help"] })
  newer.work.push(Work { id: "help", name: "Help pages", role: "Writer", hours: 3 })
  var job = signed_estimate(["Web", "Chat"])
  job.take_book(newer)
  expect job.added_cost("Help") == 150 and job.added_cost("Polls") == 60
}

test "a choice that a signed estimate gains costs what the new book says" (seed: Int) {
  var rng = random.new(seed)
  newer = model.random_book(edit rng)
  var job = Estimate.new(before_it_had(newer, each("iOS", "German", "Lists", "Map")))
  job.client = "Acme"
  job.toggle("Web")
  job.add_language("Welsh")
  job.sign(fixtures.today())
  job.take_book(newer)
  job.add_language("Polish")

  var whole = copy newer
  for name in ["Welsh", "Polish"] {
    whole.languages.push(Choice { name, needs: newer.other_language_needs else [] })
  }

  for _ in 0..5 {
    answers = model.random_answers(edit rng, whole)
    expect pricing.total(job.pieces, answers).units == model.cents(model.jobs(whole, answers))
  }
}

test "a renamed platform is a new one, even if its work was completed under the old name" {
  var screen = Screen.meeting(["iOS"]), book = rate_book.sample()
  screen.press("3sy4")
  screen.select("App shell (iOS)")
  screen.press(" y1")
  book.platforms[0].name = "iPhone"
  screen.reopen_with(book)
  screen.press("ry")
  expect screen.shows("[x] iOS") and screen.shows("[ ] iPhone")
  screen.toggle(["iOS", "iPhone"])
  expect screen.shows("change +$2,500.00") and screen.shows("Total $13,000.00")
}
