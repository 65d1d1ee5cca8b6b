// Presses keys at random, and checks the rules in NOTES.md after each one.
import system { FakeDisk }
import ./documents
import ./fixtures { Pick, acme_estimate, estimate_of, signed_estimate }
import ./folder { file_text }
import ./model
import ./money { Money }
import ./payments
import ./pricing
import ./rate_book { Choice, RateBook, Work }
import ./screen { Screen, down, end, escape, left, up }
import ./terms { Percent, Terms }

with Fs, Disk, FileInfo, FileControl = FakeDisk.new()

table Move | keys: Str {
  up       | up
  down     | down
  end      | end
  tab      | "\t"
  enter    | "\r"
  escape   | escape
  tick     | "1 "
  more     | "1+"
  fewer    | "1-"
  number   | "3\r"
  optional | "1o"
  pick     | "2\r"
  sign     | "3sy"
  discard  | "3dy"
  complete | "4 y"
  yes      | "y"
  language | "1lWelsh\r"
  left     | left
  write    | "3w"
  ask      | "3s"
  rates    | "ry"
  percent  | "5\r12.5\r"
  stage    | "5aStage\r50\r"
  remove   | "5x"
  bill     | "5 y"
  budget   | "b9000\r"
  client   | "c Ltd\r"
  undo     | "u"
}

type Moves = List<Move> where it.size <= 30

// Each year's book has a higher rate, and a new platform, language and feature at the top of its
// lists. Map has gone.
fn book_for(year: Size) -> RateBook {
  var book = fixtures.edited_book(`"Developer": 10`, "\"Developer\": {11 + year}")
  book.platforms.insert(0, Choice { name: "Watch {year}", needs: ["store"] })
  book.languages.insert(0, Choice { name: "Language {year}", needs: ["translate"] })
  book.features[2] = Choice { name: "Polls {year}", needs: ["polls {year}", "server"] }
  book.work.insert(0, Work {
    id: "polls {year}",
    name: "Voting {year}",
    role: "Developer",
    hours: 6,
  })

  book
}

fn signed_documents(estimate: Estimate) -> List<Text> {
  List.filled_by(estimate.versions.size, at => file_text(documents.file_name(at)))
}

fn expect_payments_to_hold(before: Estimate, now: Estimate) {
  if payments.total_share(now.terms.stages) == 100 {
    expect now.next_payments().sum(payment => payment.amount) == now.total()
    if now.signed() is some(version) {
      expect now.signed_payments.sum(payment => payment.amount) == version.total
    }
  }

  for at, payment in before.signed_payments {
    if payment.is_billed {
      expect now.signed_payments[at] == payment and now.next_payments()[at] == payment
    }

    if now.versions == before.versions { expect now.signed_payments[at].amount == payment.amount }
  }
}

fn first_screen(is_signed: Bool, has_terms: Bool) -> Screen {
  var screen = Screen.in_folder(acme_estimate(["Web", "Chat"]))
  if has_terms { screen.app.estimate.set_terms(fixtures.usual_terms) }
  if is_signed {
    screen.app.estimate.toggle("Shop")
    screen.app.estimate.answer("Forms", 4)
    screen.press("3sy1")
  }

  screen
}

fn expect_rules_to_hold(is_signed: Bool, has_terms: Bool, moves: [Move]) {
  var screen = first_screen(is_signed, has_terms)
  for at, move in moves {
    before = copy screen.app.estimate
    documents_before = signed_documents(before)
    if move is :rates { rate_update.offer(edit screen.app, book_for(at)) }
    screen.press(move.keys)
    now = screen.app.estimate
    completed = pricing.completed_value(now.pieces)
    expect now.work() >= completed >= pricing.completed_value(before.pieces)
    expect now.total().units >= model.total(now.terms, completed.units)
    expect_payments_to_hold(before, now)
    expect now.versions[..before.versions.size] == before.versions
    expect signed_documents(before) == documents_before
    if now.signed() is some(version) and not now.has_changes() {
      expect now.total() == version.total
    }

    if before.signed() is none { continue }
    expect now.terms == before.terms
    expect storage.load("acme")?.estimate.versions == now.versions

    // Taking back a language or a rate book removes its work, but never any that's completed.
    staying = before.pieces.filter(piece => {
      move is not :undo or piece.completed > 0 or now.pieces.any(kept => kept.id == piece.id)
    })

    expect staying.all(piece => now.pieces.any(kept => {
      kept.id == piece.id
        and kept.unit_price == piece.unit_price
        and kept.completed >= piece.completed
    }))
  }

  expect Estimate.from_json(screen.app.estimate.to_json()) == screen.app.estimate
}

test "no keys credit completed work, move the signed price or spoil a file" (
  is_signed: Bool,
  has_terms: Bool,
  moves: Moves,
) {
  expect_rules_to_hold(is_signed, has_terms, moves)
}

test "the rules hold through a job that takes every kind of step" {
  job: List<Move> = [
    :percent,
    :stage,
    :end,
    :remove,
    :write,
    :rates,
    :sign,
    :write,
    :sign,
    :complete,
    :end,
    :complete,
    :language,
    :rates,
    :tick,
    :bill,
  ]
  expect_rules_to_hold(each(false, true), each(false, true), job + job + [:discard])
}

fn has_same_entries(a: Estimate, b: Estimate) -> Bool {
  (a.client, a.budget, a.book, a.answers, a.shortlist, a.terms)
    == (b.client, b.budget, b.book, b.answers, b.shortlist, b.terms)
}

fn completed_work(estimate: Estimate) -> List<(pricing.PieceId, Int, Money)> {
  estimate.pieces
    .filter(piece => piece.completed > 0)
    .map(piece => (piece.id, Int(piece.completed), Money(piece.unit_price)))
}

// Presses one key. `past` is a plain model of the steps: the whole estimate from before each key
// that changed an entry, since the latest signing.
fn press_and_compare(edit screen: Screen, edit past: List<Estimate>, key: Str) {
  before = copy screen.app.estimate
  is_undo = key == "u" and screen.app.entry is none and screen.app.pending is none
  screen.press(key)
  now = copy screen.app.estimate
  if now.versions != before.versions { past.clear() }
  if not is_undo {
    if not has_same_entries(now, before) { past.push(before) }
    return
  }

  expect screen.shows(if past.is_empty() { "nothing to take back" } else { "Took back" })
  expect has_same_entries(now, past.pop() else before)
  expect now.versions == before.versions and now.signed_payments == before.signed_payments
  expect completed_work(now) == completed_work(before)
  storage.save_changes("acme", edit screen.app)
  expect storage.load("acme")?.estimate == now
}

fn expect_steps_to_be_taken_back(is_signed: Bool, has_terms: Bool, moves: [Move]) {
  var screen = first_screen(is_signed, has_terms), past = List<Estimate>()
  for at, move in moves + [:escape] {
    if move is :rates { rate_update.offer(edit screen.app, book_for(at)) }
    keys: List<Text> = if move.keys.starts_with(escape) {
      [move.keys]
    } else {
      move.keys.char_list().map(key => "{key}")
    }

    for key in keys { press_and_compare(edit screen, edit past, key) }
  }

  for _ in 0..=past.size { press_and_compare(edit screen, edit past, "u") }
}

test "after any keys, u takes back each step in turn, and loses nothing else" (
  is_signed: Bool,
  has_terms: Bool,
  moves: Moves,
) {
  expect_steps_to_be_taken_back(is_signed, has_terms, moves)
}

test "u takes back the steps of a long job, with the rules holding" {
  terms: List<Move> = [:percent, :stage, :end, :percent, :remove, :budget, :client]
  form: List<Move> = [:tick, :end, :optional, :pick, :language, :rates, :optional, :write]
  job = terms + form + [:complete, :bill, :discard] + List.filled(8, Move.undo) + form
  (is_signed, has_terms) = (each(false, true), each(false, true))
  if each(false, true) {
    expect_steps_to_be_taken_back(is_signed, has_terms, job)
  } else {
    expect_rules_to_hold(is_signed, has_terms, job)
  }
}

test "the figure on the screen is what Space does to the total" (
  ticks: List<Pick>,
  completed: List<u8>,
  pick: Pick,
  discount: Percent,
  tax: Percent,
) {
  var estimate = signed_estimate(
    ["iOS", "Web", "French", "Chat", "Shop", "Map"],
    forms: 1,
    terms: Terms { discount, tax },
  )
  for at in 0..estimate.pieces.size {
    if estimate.signed_units(at) > 0 and completed.any(n => n % estimate.pieces.size == at) {
      estimate.complete(at, 1)
    }
  }

  for tick in ticks { estimate.toggle(tick.choice) }
  before = estimate.total()
  var screen = Screen.new(estimate)
  screen.select(pick.choice)
  row = screen.selection()
  screen.press(if pick is :forms { "+" } else { " " })
  expect row.trim().ends_with(" {estimate.format_change(screen.app.estimate.total() - before)}")
}

test "each screen can be drawn at any size" (columns: u8, rows: u8, tab: Tab, has_terms: Bool) {
  chosen = if has_terms { fixtures.usual_terms } else { Terms {} }
  var screen =
    Screen.new(signed_estimate(["Web", "Chat"], terms: chosen), (Int(columns), Int(rows)))
  screen.app.estimate.toggle_optional("Chat")
  screen.press(" {tab.key}b")
}

test "each screen copes with a rate book that's empty" (tab: Tab) {
  empty = RateBook { agency: "New Agency", currency: "$", hourly_rates: Map(), work: [] }
  var screen = Screen.new(Estimate.new(empty))
  screen.press("{tab.key}{down}{up} \ro")
  expect screen.shows("Total $0.00")
}

// iOS and Chat are signed for, and Android has been added since.
fn change_in(currency: Str, budget: money.Price?) -> Screen {
  var job = Estimate.new(RateBook { ..rate_book.sample(), currency })
  (job.client, job.budget) = ("Acme", budget)
  for choice in ["iOS", "Chat"] { job.toggle(choice) }
  job.sign(fixtures.today())
  job.toggle("Android")
  Screen.new(job, (80, 24))
}

test "the header has the whole amount of a change beside a budget" {
  var screen = change_in("CHF ", 60_000)
  expect screen.shows("Signed CHF 35,570.00, change +CHF 11,830.00")
  expect screen.shows("Budget CHF 60,000.00, CHF 12,600.00 left")
}

test "the header's figures are whole however wide they are, and share a row if they can" {
  var screen = change_in("R".repeat(each(0..=20)), each(none, some(1), some(1_000_000_000)))
  job = copy screen.app.estimate
  status = "Signed {job.format(35_570)}, change +{job.format(11_830)}"
  budget = if job.budget is some(amount) {
    "Budget {job.format(amount)}, {job.budget_gap(job.total())}"
  } else {
    "No budget"
  }

  expect screen.shows(status) and screen.shows(budget) and screen.shows(job.format(47_400))
  frame = screen.render().text()
  expect frame.lines()[1].contains(budget) == (status.size + budget.size + 4 <= 80)
}
