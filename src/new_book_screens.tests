// A kind of screen that a new rate book adds or renames mustn't be free.
import json
import random
import ./estimate { Estimate }
import ./fixtures { sample_estimate, signed_estimate }
import ./model
import ./rate_book { Choice, RateBook, Work }
import ./rate_update { offer }
import ./revised_books { before_it_had }
import ./screen { Screen }

fn with_four_simple_screens() -> Screen {
  var screen = Screen.new(sample_estimate(["iOS"]), (80, 24))
  screen.app.estimate.answer("Simple screens", 4)
  screen.app.estimate.sign(fixtures.today())
  screen
}

fn book_with_basic_screens() -> RateBook {
  rate_book.parse(json.encode(rate_book.sample()).replace("Simple screens", "Basic screens"))
}

test "a signed estimate refuses a book that renames a kind of screen, and r says why again" {
  var screen = with_four_simple_screens()
  offer(edit screen.app, book_with_basic_screens())
  for keys in ["", "r", "yr"] {
    screen.press(keys)
    expect screen.shows(`Design simple screens is now for each of "Basic screens"`)
  }

  screen.press("y")
  expect screen.shows("Total $12,880.00") and screen.app.estimate.book == rate_book.sample()
}

test "a draft takes a book that renames a kind of screen" {
  var screen = Screen.new(sample_estimate(["iOS"]), (80, 24))
  offer(edit screen.app, book_with_basic_screens())
  screen.press("ry")
  screen.select("Basic screens")
  screen.press("\r10\r")
  expect screen.shows("Total $16,450.00")
}

test "a new kind of screen isn't free in a signed estimate when every app needs its work" {
  var newer = fixtures.book()
  newer.screens.push(Choice { name: "Lists" })
  newer.work.push(Work {
    id: "list",
    name: "Build lists",
    role: "Developer",
    hours: 3,
    per_screen: "Lists",
  })

  newer.every_app_needs.push("list")
  var job = signed_estimate(["Web"])
  job.take_book(newer)
  expect job.total() == 1000 and job.added_cost("Lists") == 30
}

// The sample book with Map screens, whose work nothing needs yet.
fn book_with_map_screens() -> RateBook {
  var book = rate_book.sample()
  book.screens.push(Choice { name: "Map screens" })
  design = Work {
    id: "design-map",
    name: "Design map screens",
    role: "Design",
    hours: 2,
    per_screen: "Map screens",
  }

  build = Work { ..design, id: "build-map", name: "Build map screens", role: "App", hours: 3 }
  book.work += [design, Work { ..build, per: [:platform] }]
  book
}

fn expect_ten_map_screens_to_be_charged(book: RateBook) {
  var screen = with_four_simple_screens()
  offer(edit screen.app, book)
  screen.press("ry")
  screen.select("Map screens")
  screen.press("\r10\r")
  expect screen.shows("change +$5,950.00") and screen.shows("Total $18,830.00")
}

test "a signed estimate charges for a new kind of screen with work of its own" {
  var book = book_with_map_screens()
  book.screens[3].needs = ["design-map", "build-map"]
  expect_ten_map_screens_to_be_charged(book)
}

test "a new kind of screen is charged even if it's needed through work that the estimate passes up" {
  var book = book_with_map_screens()
  book.every_app_needs.push("mapping")
  book.work.push(Work {
    id: "mapping",
    name: "Choose a map provider",
    role: "Producer",
    hours: 1,
    needs: ["design-map", "build-map"],
  })

  expect_ten_map_screens_to_be_charged(book)
}

test "a new kind's work can be charged where the new book wouldn't charge it" {
  var book = book_with_map_screens()
  book.every_app_needs.push("labels")
  book.work.push(Work {
    id: "labels",
    name: "Map labels",
    role: "Translator",
    hours: 1,
    per: [:language],
    needs: ["design-map"],
  })

  var screen = Screen.new(sample_estimate(["iOS"]), (80, 24))
  screen.app.estimate.sign(fixtures.today())
  offer(edit screen.app, book)
  screen.press("ry")
  screen.select("Map screens")
  screen.press("\r10\r")
  expect screen.shows("change +$2,200.00") and screen.shows("Total $12,700.00")

  var fresh = fixtures.acme_estimate_from(book, ["iOS"])
  fresh.answer("Map screens", 10)
  expect fresh.total() == 10_500
}

// The two books have the same ids, but may differ in all that their work needs and is repeated for.
test "whatever else a book changes, a new kind's work for each screen is charged, or it's refused" (
  seed: Int,
) {
  var rng = random.new(seed)
  for _ in 0..20 {
    older = before_it_had(model.random_book(edit rng), "Lists")
    var newer = model.random_book(edit rng)
    if rng.below(4) > 0 {
      for edit work in newer.work {
        is_new = not older.work.any(known => known.id == work.id)
        if is_new and rng.below(4) > 0 { work.per_screen = "Lists" }
        if not is_new and work.per_screen == "Lists" { work.per_screen = none }
      }
    }

    own_work = newer.work.filter(work => work.per_screen == "Lists").map(work => "{work.id}")
    var job = Estimate.new(older)
    job.client = "Acme"
    job.toggle("Web")
    job.sign(fixtures.today())
    if older.work.any(work => own_work.has(work.id)) {
      expect job.take_book(newer) fails estimate.InvalidEstimate { .. }
      continue
    }

    job.take_book(newer)
    for _ in 0..5 {
      answers = model.random_answers(edit rng, newer).changed("Lists", 3)
      for due in model.jobs(newer, answers).filter(listed => own_work.has(listed.id.work)) {
        piece = job.pieces.first_where(other => other.id == due.id) else panic("it wasn't gained")
        expect piece.charge(answers).units == 3 * due.unit_cents
      }
    }
  }
}
