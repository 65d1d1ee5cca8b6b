import json
import random
import ./fixtures { edited_book, estimate_of, sample_estimate, signed_estimate }
import ./model
import ./rate_book { Choice, Work }
import ./screen { Screen }
import ./pricing
import ./money

// The rate has doubled, Map has gone, Polls is new, and every app now needs its work.
fn next_years_book() -> RateBook {
  var book = edited_book(`"Developer": 10`, `"Developer": 20`)
  book.features.retain(feature => feature.name != "Map")
  book.features.push(Choice { name: "Polls", needs: ["polls", "server"] })
  book.work.push(Work { id: "polls", name: "Voting", role: "Developer", hours: 6 })
  book.every_app_needs.push("polls")
  book
}

test "a draft keeps its quoted price until the producer takes the new book" {
  var screen = Screen.new(estimate_of(["Web", "Map"]))
  screen.app.estimate.toggle_optional("Map")
  offer(edit screen.app, next_years_book())
  expect screen.shows("Press r to review")
  screen.press("rn")
  expect screen.shows("Total $1,250.00")
  screen.press("r")
  expect screen.shows("from $1,250.00 to $2,120.00") and screen.shows("Map.")
  screen.press("y")
  expect screen.shows("Total $2,120.00") and screen.app.estimate.shortlist.is_empty()
}

test "a signed estimate gains the new choices, and keeps its rates and its completed work" {
  var screen = Screen.new(signed_estimate(["Web", "Map", "Chat"]))
  screen.press("4")
  screen.select("Map view")
  screen.press(" y1")
  offer(edit screen.app, next_years_book())
  screen.press("ry")
  expect screen.shows("Total $6,650.00")
  expect screen.shows("Polls add +$60.00") and screen.shows("Map drop $0.00")
}

test "a book that would change nothing isn't offered" {
  var draft = App { estimate: estimate_of(["Web"]) }
  var signed = App { estimate: signed_estimate(["Web"]) }
  offer(edit draft, fixtures.book())
  offer(edit signed, edited_book(`"Developer": 10`, `"Developer": 20`))
  expect draft.newer_book is none and signed.newer_book is none
}

test "a signed estimate doesn't mix currencies" {
  var app = App { estimate: signed_estimate(["Web"]) }
  offer(edit app, RateBook { ..next_years_book(), currency: "€" })
  expect app.newer_book is none and app.notice.contains("another currency")
}

test "a language that was typed in is kept, and priced by the new book" {
  var draft = estimate_of(["Web"])
  draft.add_language("Welsh")
  before = copy draft
  draft.take_book(fixtures.book())
  expect draft == before
  draft.take_book(next_years_book())
  expect draft.saving("Welsh") == 140
}

// The proofs allow a book to be refused, so this also shows that one that fits is taken.
test "any book that fits leaves what a signed estimate's own choices cost" (seed: Int) {
  var rng = random.new(seed)
  first = model.random_book(edit rng)
  var job = Estimate.new(first)
  job.client = "Acme"
  for choice in model.random_answers(edit rng, first).choices() + ["Web"] { job.answer(choice, 1) }
  job.sign(fixtures.today())
  for at in 0..job.pieces.size {
    if job.signed_units(at) > 0 and rng.below(2) == 0 { job.complete(at, 1) }
  }

  var newer = model.random_book(edit rng)
  newer.hourly_rates["Code"] = 200
  newer.platforms[0].name = "Watch"
  newer.languages[0].name = "Welsh"
  newer.features[0].name = "Polls"

  before = copy job
  job.take_book(newer)
  expect ["Watch", "Welsh", "Polls"].all(name => job.book.kind_of(name) is not none)
  for _ in 0..5 {
    answers = model.random_answers(edit rng, first)
    expect pricing.total(job.pieces, answers) == pricing.total(before.pieces, answers)
  }
}

test "new work in a signed estimate is priced at the newer rate only if its role is new" {
  var newer = next_years_book()
  newer.hourly_rates["Writer"] = 50
  newer.features.push(Choice { name: "Help", needs: ["help"] })
  newer.work.push(Work { id: "help", name: "Help pages", role: "Writer", hours: 3 })
  var job = signed_estimate(["Web", "Chat"])
  job.take_book(newer)
  expect job.added_cost("Help") == 150 and job.added_cost("Polls") == 60
}

test "a draft loses a language that the new book can't price" {
  var draft = estimate_of(["Web", "French"])
  draft.take_book(RateBook { ..fixtures.book(), languages: [], other_language_needs: none })
  expect draft.answers == fixtures.ticked(["Web"])
  expect draft.add_language("French") fails estimate.InvalidEstimate { .. }
}

// Welsh is listed now, and needs more than a language that's typed in.
fn book_with_welsh() -> RateBook {
  var book = fixtures.book()
  book.languages.push(Choice { name: "Welsh", needs: ["translate", "map"] })
  book
}

test "a typed language becomes the one that a new book lists, whatever its case" {
  var screen = Screen.new(estimate_of(["Web"]))
  screen.press("lwelsh\r")
  offer(edit screen.app, book_with_welsh())
  screen.press("r")
  expect screen.shows("from $1,070.00 to $1,320.00") and not screen.shows("no longer")
  screen.press("ylwelsh\r")
  expect screen.shows("Total $1,320.00") and screen.shows("[x] Welsh")
}

test "a signed language isn't charged again when a new book lists it in another case" {
  var job = signed_estimate(["Web"])
  job.add_language("welsh")
  job.sign(fixtures.today())
  job.take_book(book_with_welsh())
  job.add_language("Welsh")
  expect not job.has_changes() and job.book.kind_of("Welsh") is none
}

table Spelling | text: Str | language: Str {
  welsh        | "Welsh"   | "Welsh"
  lower_welsh  | "welsh"   | "Welsh"
  upper_welsh  | "WELSH"   | "Welsh"
  french       | "French"  | "French"
  lower_french | "french"  | "French"
}

type LanguageStep = type_in(Spelling) | take_book_with(Spelling) | sign
type LanguageSteps = List<LanguageStep> where it.size <= 8

test "each language that's asked for is charged once, however it's spelled" (steps: LanguageSteps) {
  var job = estimate_of(["Web"]), asked_for = Set<Text>()
  job.client = "Acme"
  for step in steps {
    match step {
      :type_in(name) => {
        job.add_language(name.text)
        asked_for.add(name.language)
      }
      :take_book_with(name) => job.take_book(edited_book("French", name.text))
      :sign => if job.obstacle() is none { job.sign(fixtures.today()) }
    }

    expect job.total() == money.Money(1000 + 70 * asked_for.size)
    for language in ["Welsh", "French"] {
      expect job.book.languages.count(listed => listed.name.equals_no_case_ascii(language)) <= 1
    }
  }
}

test "a language that was typed and then unticked doesn't look like a change of book" {
  var app = App { estimate: estimate_of(["Web"]) }
  app.estimate.add_language("Welsh")
  app.estimate.toggle("Welsh")
  offer(edit app, fixtures.book())
  expect app.newer_book is none and app.notice.is_empty()
}

type FormStep = type_in(Spelling) | toggle_language(u8) | toggle(fixtures.Pick) | sign
type FormSteps = List<FormStep> where it.size <= 8

test "whatever is entered, the same book isn't offered, and a changed one is" (steps: FormSteps) {
  var job = estimate_of(["Web"])
  job.client = "Acme"
  for step in steps {
    match step {
      :type_in(name) => job.add_language(name.text)
      :toggle_language(at) => job.toggle(job.book.languages[at % job.book.languages.size].name)
      :toggle(pick) => job.toggle(pick.choice)
      :sign => if job.obstacle() is none { job.sign(fixtures.today()) }
    }
  }

  var app = App { estimate: job }
  offer(edit app, fixtures.book())
  expect app.newer_book is none and app.notice.is_empty()
  offer(edit app, next_years_book())
  expect app.newer_book is not none
}

test "a new kind of screen isn't free in a signed estimate when every app needs its work" {
  var newer = fixtures.book()
  newer.screens.push(Choice { name: "Lists" })
  newer.work.push(Work {
    id: "list",
    name: "Build lists",
    role: "Developer",
    hours: 3,
    per_screen: "Lists",
  })

  newer.every_app_needs.push("list")
  var job = signed_estimate(["Web"])
  job.take_book(newer)
  expect job.total() == 1000 and job.added_cost("Lists") == 30
}

// The book as it was before it had this choice, or any work for each of its screens.
fn before_it_had(later: RateBook, name: Str) -> RateBook {
  var book = copy later
  book.work.retain(work => work.per_screen != name)
  ids = book.work.map(work => "{work.id}")
  book.every_app_needs.retain(id => ids.has(id))
  book.other_language_needs =
    book.other_language_needs.map(needs => needs.filter(id => ids.has(id)))
  for edit work in book.work { work.needs.retain(id => ids.has(id)) }
  book.platforms = without(book.platforms, name, ids)
  book.languages = without(book.languages, name, ids)
  book.screens = without(book.screens, name, ids)
  book.features = without(book.features, name, ids)
  book
}

fn without(choices: [Choice], name: Str, ids: [Text]) -> List<Choice> {
  choices
    .filter(choice => choice.name != name)
    .map(choice => Choice { ..choice, needs: choice.needs.filter(id => ids.has(id)) })
}

test "a choice that a signed estimate gains costs what the new book says" (seed: Int) {
  var rng = random.new(seed)
  newer = model.random_book(edit rng)
  var job = Estimate.new(before_it_had(newer, each("iOS", "German", "Lists", "Map")))
  job.client = "Acme"
  job.toggle("Web")
  job.add_language("Welsh")
  job.sign(fixtures.today())
  job.take_book(newer)
  job.add_language("Polish")

  var whole = copy newer
  for name in ["Welsh", "Polish"] {
    whole.languages.push(Choice { name, needs: newer.other_language_needs else [] })
  }

  for _ in 0..5 {
    answers = model.random_answers(edit rng, whole)
    expect pricing.total(job.pieces, answers).units == model.cents(model.jobs(whole, answers))
  }
}

fn with_new_id(book: RateBook, from: Str, to: Str) -> RateBook {
  rate_book.parse(json.encode(book).replace("\"{from}\"", "\"{to}\""))
}

// Offers the sample rates with a new feature that needs User accounts, under this id.
fn offered_loyalty(is_signed: Bool, accounts_id: Str) -> Screen {
  var book = rate_book.sample()
  book.features.insert(0, Choice { name: "Loyalty", needs: ["points"] })
  book.work.push(Work {
    id: "points",
    name: "Loyalty points",
    role: "Server",
    hours: 10,
    needs: ["accounts"],
  })

  var screen = Screen.new(sample_estimate(["iOS", "Email sign-in"]), (80, 24))
  if is_signed { screen.app.estimate.sign(fixtures.today()) }
  offer(edit screen.app, with_new_id(book, "accounts", accounts_id))
  screen
}

test "a signed estimate refuses a book that gives its groundwork a new id" {
  var screen = offered_loyalty(true, "users")
  expect screen.shows(`User accounts has changed its id from "accounts" to "users"`)
  screen.press("ry")
  expect screen.shows("Total $23,050.00") and screen.app.estimate.book == rate_book.sample()
}

test "groundwork is charged once if it keeps its id, or if the estimate is a draft" {
  (is_signed, id) = each((true, "accounts"), (false, "users"))
  var screen = offered_loyalty(is_signed, id)
  screen.press("ry")
  screen.select("Loyalty")
  expect screen.shows("Total $23,050.00") and screen.shows("Loyalty add +$1,350.00")
}

test "a book that was offered to a draft is refused if it no longer fits after signing" {
  var screen = offered_loyalty(false, "users")
  screen.app.estimate.sign(fixtures.today())
  screen.press("r")
  expect screen.shows("User accounts has changed its id") and screen.app.pending is none
}

// What a later edition of a book does to one piece of work.
type Revision = new_id | new_id_in_capitals | new_name | new_id_and_name
type Revisions = List<Revision> where it.size <= 3

test "however a book is revised, a signed estimate never has one work under two ids" (
  seed: Int,
  revisions: Revisions,
) {
  var rng = random.new(seed)
  var newer = model.random_book(edit rng)
  var draft = Estimate.new(newer)
  draft.client = "Acme"
  draft.toggle("Web")
  var job = copy draft
  job.sign(fixtures.today())

  for at, revision in revisions {
    if revision is not :new_name { newer = with_new_id(newer, "w{at}", "x{at}") }
    if revision is :new_id_in_capitals { newer.work[at].name = "WORK {at}" }
    if revision is :new_name | :new_id_and_name { newer.work[at].name = "Task {at}" }
  }

  draft.take_book(newer)
  if revisions.any(revision => revision is :new_id | :new_id_in_capitals) {
    expect job.take_book(newer) fails estimate.InvalidEstimate { .. }
  } else {
    job.take_book(newer)
  }

  expect Set.of(job.book.work.map(work => work.name.lower_ascii())).size == job.book.work.size
}

test "two pieces of work may share a name, so long as the book keeps the id that was there" {
  var newer = fixtures.book()
  newer.features.push(Choice { name: "Staff", needs: ["staff"] })
  newer.work.push(Work { id: "staff", name: "Accounts", role: "Developer", hours: 5 })
  var job = signed_estimate(["Web", "Chat"])
  job.take_book(newer)
  expect job.added_cost("Staff") == 50

  // The estimate has both now, so a book may drop either.
  job.take_book(fixtures.book())
  job.take_book(with_new_id(fixtures.book(), "accounts", "staff"))
}

test "the whole of a refusal can be read in 80 columns, however long the names are" {
  (name, id) = ("Customer accounts, sessions and password recovery", "accounts-and-sessions-v2")
  book = edited_book(`"Accounts"`, "\"{name}\"")
  var screen = Screen.new(Estimate.new(book), (80, 24))
  screen.press(" cAcme\r")
  screen.app.estimate.sign(fixtures.today())
  offer(edit screen.app, with_new_id(book, "accounts", id))
  expect screen.shows("{name} has changed its id from \"accounts\" to \"{id}\"")
}

test "the question shows a budget that's about to change currency" {
  var screen = Screen.new(sample_estimate(["iOS"]), (80, 24))
  screen.press("b20,000\r")
  offer(edit screen.app, RateBook { ..rate_book.sample(), currency: "£" })
  screen.press("r")
  expect screen.shows("budget goes from $20,000.00 to £20,000.00")
  screen.press("y")
  expect screen.shows("Budget £20,000.00, £9,500.00 left")
}

test "the question gives both values of each amount in the header that a new book changes" (
  budget: money.Price?,
  ticks: List<fixtures.Pick>,
  is_dearer: Bool,
) {
  var draft = estimate_of(ticks.map(tick => tick.choice))
  draft.budget = budget
  book = if is_dearer { next_years_book() } else { fixtures.book() }
  var updated = copy draft
  updated.take_book(RateBook { ..book, currency: each("$", "£", "CHF ", "") })

  question = consequences(draft, updated)
  expect question.contains("{draft.format(draft.total())} to {updated.format(updated.total())}")
  if budget is some(amount) and draft.format(amount) != updated.format(amount) {
    expect question.contains("budget goes from {draft.format(amount)} to {updated.format(amount)}")
  } else {
    expect not question.contains("budget")
  }
}

fn with_four_simple_screens() -> Screen {
  var screen = Screen.new(sample_estimate(["iOS"]), (80, 24))
  screen.app.estimate.answer("Simple screens", 4)
  screen.app.estimate.sign(fixtures.today())
  screen
}

fn book_with_basic_screens() -> RateBook {
  rate_book.parse(json.encode(rate_book.sample()).replace("Simple screens", "Basic screens"))
}

test "a signed estimate refuses a book that renames a kind of screen, and r says why again" {
  var screen = with_four_simple_screens()
  offer(edit screen.app, book_with_basic_screens())
  for keys in ["", "r", "yr"] {
    screen.press(keys)
    expect screen.shows(`Design simple screens is now for each of "Basic screens"`)
  }

  screen.press("y")
  expect screen.shows("Total $12,880.00") and screen.app.estimate.book == rate_book.sample()
}

test "a draft takes a book that renames a kind of screen" {
  var screen = Screen.new(sample_estimate(["iOS"]), (80, 24))
  offer(edit screen.app, book_with_basic_screens())
  screen.press("ry")
  screen.select("Basic screens")
  screen.press("\r10\r")
  expect screen.shows("Total $16,450.00")
}

// The sample book with Map screens, whose work nothing needs yet.
fn book_with_map_screens() -> RateBook {
  var book = rate_book.sample()
  book.screens.push(Choice { name: "Map screens" })
  design = Work {
    id: "design-map",
    name: "Design map screens",
    role: "Design",
    hours: 2,
    per_screen: "Map screens",
  }

  build = Work { ..design, id: "build-map", name: "Build map screens", role: "App", hours: 3 }
  book.work += [design, Work { ..build, per: [:platform] }]
  book
}

fn expect_ten_map_screens_to_be_charged(book: RateBook) {
  var screen = with_four_simple_screens()
  offer(edit screen.app, book)
  screen.press("ry")
  screen.select("Map screens")
  screen.press("\r10\r")
  expect screen.shows("change +$5,950.00") and screen.shows("Total $18,830.00")
}

test "a signed estimate charges for a new kind of screen with work of its own" {
  var book = book_with_map_screens()
  book.screens[3].needs = ["design-map", "build-map"]
  expect_ten_map_screens_to_be_charged(book)
}

test "a new kind of screen is charged even if it's needed through work that the estimate passes up" {
  var book = book_with_map_screens()
  book.every_app_needs.push("mapping")
  book.work.push(Work {
    id: "mapping",
    name: "Choose a map provider",
    role: "Producer",
    hours: 1,
    needs: ["design-map", "build-map"],
  })

  expect_ten_map_screens_to_be_charged(book)
}

// The two books have the same ids, but may differ in all that their work needs and is repeated for.
test "whatever else a book changes, a new kind's work for each screen is charged, or it's refused" (
  seed: Int,
) {
  var rng = random.new(seed)
  for _ in 0..20 {
    older = before_it_had(model.random_book(edit rng), "Lists")
    var newer = model.random_book(edit rng)
    if rng.below(4) > 0 {
      for edit work in newer.work {
        is_new = not older.work.any(known => known.id == work.id)
        if is_new and rng.below(4) > 0 { work.per_screen = "Lists" }
        if not is_new and work.per_screen == "Lists" { work.per_screen = none }
      }
    }

    own_work = newer.work.filter(work => work.per_screen == "Lists").map(work => "{work.id}")
    var job = Estimate.new(older)
    job.client = "Acme"
    job.toggle("Web")
    job.sign(fixtures.today())
    if older.work.any(work => own_work.has(work.id)) {
      expect job.take_book(newer) fails estimate.InvalidEstimate { .. }
      continue
    }

    job.take_book(newer)
    for _ in 0..5 {
      answers = model.random_answers(edit rng, newer).changed("Lists", 3)
      for due in model.jobs(newer, answers).filter(listed => own_work.has(listed.id.work)) {
        piece = job.pieces.first_where(other => other.id == due.id) else panic("it wasn't gained")
        expect piece.charge(answers).units == 3 * due.unit_cents
      }
    }
  }
}
