// A new rate book that gives work another id mustn't get it charged twice.
import random
import ./estimate { Estimate }
import ./fixtures { edited_book, sample_estimate, signed_estimate }
import ./model
import ./rate_book { Choice, Work }
import ./rate_update { offer }
import ./revised_books { with_new_id }
import ./screen { Screen }

// Offers the sample rates with a new feature that needs User accounts, under this id.
fn offered_loyalty(is_signed: Bool, accounts_id: Str) -> Screen {
  var book = rate_book.sample()
  book.features.insert(0, Choice { name: "Loyalty", needs: ["points"] })
  book.work.push(Work {
    id: "points",
    name: "Loyalty points",
    role: "Server",
    hours: 10,
    needs: ["accounts"],
  })

  var screen = Screen.new(sample_estimate(["iOS", "Email sign-in"]), (80, 24))
  if is_signed { screen.app.estimate.sign(fixtures.today()) }
  offer(edit screen.app, with_new_id(book, "accounts", accounts_id))
  screen
}

test "a signed estimate refuses a book that gives its groundwork a new id" {
  var screen = offered_loyalty(true, "users")
  expect screen.shows(`User accounts has changed its id from "accounts" to "users"`)
  screen.press("ry")
  expect screen.shows("Total $23,050.00") and screen.app.estimate.book == rate_book.sample()
}

test "groundwork is charged once if it keeps its id, or if the estimate is a draft" {
  (is_signed, id) = each((true, "accounts"), (false, "users"))
  var screen = offered_loyalty(is_signed, id)
  screen.press("ry")
  screen.select("Loyalty")
  expect screen.shows("Total $23,050.00") and screen.shows("Loyalty add +$1,350.00")
}

test "a book that was offered to a draft is refused if it no longer fits after signing" {
  var screen = offered_loyalty(false, "users")
  screen.app.estimate.sign(fixtures.today())
  screen.press("r")
  expect screen.shows("User accounts has changed its id") and screen.app.pending is none
}

// What a later edition of a book does to one piece of work.
type Revision = new_id | new_id_in_capitals | new_name | new_id_and_name
type Revisions = List<Revision> where it.size <= 3

test "however a book is revised, a signed estimate never has one work under two ids" (
  seed: Int,
  revisions: Revisions,
) {
  var rng = random.new(seed)
  var newer = model.random_book(edit rng)
  var draft = Estimate.new(newer)
  draft.client = "Acme"
  draft.toggle("Web")
  var job = copy draft
  job.sign(fixtures.today())

  for at, revision in revisions {
    if revision is not :new_name { newer = with_new_id(newer, "w{at}", "x{at}") }
    if revision is :new_id_in_capitals { newer.work[at].name = "WORK {at}" }
    if revision is :new_name | :new_id_and_name { newer.work[at].name = "Task {at}" }
  }

  draft.take_book(newer)
  if revisions.any(revision => revision is :new_id | :new_id_in_capitals) {
    expect job.take_book(newer) fails estimate.InvalidEstimate { .. }
  } else {
    job.take_book(newer)
  }

  expect Set.of(job.book.work.map(work => work.name.lower_ascii())).size == job.book.work.size
}

test "two pieces of work may share a name, so long as the book keeps the id that was there" {
  var newer = fixtures.book()
  newer.features.push(Choice { name: "Staff", needs: ["staff"] })
  newer.work.push(Work { id: "staff", name: "Accounts", role: "Developer", hours: 5 })
  var job = signed_estimate(["Web", "Chat"])
  job.take_book(newer)
  expect job.added_cost("Staff") == 50

  // The estimate has both now, so a book may drop either.
  job.take_book(fixtures.book())
  job.take_book(with_new_id(fixtures.book(), "accounts", "staff"))
}

test "the whole of a refusal can be read in 80 columns, however long the names are" {
  (name, id) = ("Customer accounts, sessions and password recovery", "accounts-and-sessions-v2")
  book = edited_book(`"Accounts"`, "\"{name}\"")
  var screen = Screen.new(Estimate.new(book), (80, 24))
  screen.press(" cAcme\r")
  screen.app.estimate.sign(fixtures.today())
  offer(edit screen.app, with_new_id(book, "accounts", id))
  expect screen.shows("{name} has changed its id from \"accounts\" to \"{id}\"")
}
