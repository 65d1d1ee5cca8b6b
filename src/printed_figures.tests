// Reads the figures back out of the documents for generated jobs, and compares them with the model.
import random { Rng }
import ./answers { Answers }
import ./documents
import ./estimate { Estimate }
import ./fixtures { single_spaced, today }
import ./model { Bill, Job }
import ./pricing { PieceId }
import ./rate_book { RateBook }
import ./terms { Percent, Terms }

// The lines of a section, with each run of spaces as one.
fn section(document: Str, title: Str) -> List<Text> {
  (_, rest) = document.cut_text("\n{title}\n{"-".repeat(title.size)}\n")
  (body, _) = (rest else return []).cut_text("\n\n")
  body.lines().map(line => single_spaced(line))
}

fn dollars(cents: Int) -> Text { "${(cents / 100).with_commas()}.{(cents % 100).zero_pad(2)}" }

fn signed_dollars(cents: Int) -> Text {
  if cents > 0 { "+{dollars(cents)}" } else if cents < 0 { "-{dollars(-cents)}" } else { "$0.00" }
}

fn counted(job: Job, units: Int) -> Text {
  if job.is_per_screen { "{job.title} {units} x {dollars(job.unit_cents)}" } else { job.title }
}

fn answer_at_random(edit estimate: Estimate, edit rng: Rng) {
  wanted = model.random_answers(edit rng, estimate.book)
  for choice in estimate.answers.choices() + wanted.choices() {
    estimate.answer(choice, wanted.count(choice))
  }
}

fn random_draft(edit rng: Rng) -> Estimate {
  var draft = Estimate.new(model.random_book(edit rng))
  draft.client = "Acme"
  draft.set_terms(model.random_terms(edit rng))
  answer_at_random(edit draft, edit rng)
  if draft.lacks_platform() { draft.toggle("Web") }
  draft
}

fn price(estimate: Estimate, answers: Answers) -> Int {
  model.total(estimate.terms, model.cents(model.jobs(estimate.book, answers)))
}

fn percentage(percent: Percent) -> Text { "{F64(percent.units) / 100.0}%" }

// The lines that explain going from one amount of work to another.
fn summary(terms: Terms, work: Str, from: Int, to: Int) -> List<Text> {
  var lines = List<Text>()
  if terms.discount > 0 {
    amount = signed_dollars(model.discount(terms, from) - model.discount(terms, to))
    lines.push("Discount ({percentage(terms.discount)}) {amount}")
  }

  if terms.tax > 0 {
    amount = signed_dollars(model.tax(terms, to) - model.tax(terms, from))
    lines.push("Tax ({percentage(terms.tax)}) {amount}")
  }

  if not lines.is_empty() { lines.insert(0, "Work {work}") }
  lines
}

fn work_line(job: Job) -> Text {
  line = "{counted(job, job.units)} {dollars(job.units * job.unit_cents)}"
  if job.is_for_every_app or job.is_per_screen { line } else { "{line} {job.users.join(", ")}" }
}

test "every figure in a proposal is the model's" (seed: Int) {
  var rng = random.new(seed)
  var draft = random_draft(edit rng)
  for feature in ["Chat", "Shop"] { draft.toggle_optional(feature) }
  (book, answers) = (draft.book, draft.answers)
  text = documents.next(draft, today()).text

  total = price(draft, answers)
  expect text.contains("\nPrice: {dollars(total)}\n")
    and text.contains("\nTotal: {dollars(total)}\n")

  screens = ["Forms", "Lists"]
    .filter(kind => answers.has(kind))
    .map(kind => "{kind}: {answers.count(kind)}")
  expect section(text, "Scope")
    .has("Screens {if screens.is_empty() { "None" } else { screens.join(", ") }}")

  expect section(text, "Features") == ["Chat", "Shop", "Map"]
    .filter(name => answers.has(name))
    .map(
      name => "{name} dropping it saves {dollars(total - price(draft, answers.changed(name, 0)))}"
    )
  expect section(text, "Options, not in the price")
    == ["Chat", "Shop"]
      .filter(name => not answers.has(name))
      .map(
        name => "{name} adding it costs {dollars(price(draft, answers.changed(name, 1)) - total)}"
      )

  jobs = model.jobs(book, answers)
  chosen = jobs.filter(job => not job.is_for_every_app)
  expect section(text, "Work that every app needs")
    == jobs.filter(job => job.is_for_every_app).map(work_line)
  expect section(text, "Shared groundwork, charged once")
    == chosen.filter(job => job.users.size > 1).map(work_line)
  expect section(text, "Work for one choice")
    == chosen.filter(job => job.users.size == 1).map(work_line)

  work = model.cents(jobs)
  expect section(text, "Summary") == summary(draft.terms, dollars(work), 0, work)

  var stages = List<Text>()
  for at, bill in model.bills(draft.terms.stages, [], total) {
    stages.push("{bill.name} {draft.terms.stages[at].share}% {dollars(bill.cents)}")
  }

  expect section(text, "Payments") == stages
}

// What the model expects in a change order. The work is in cents.
data Expected {
  added: List<Text> = [],
  credited: List<Text> = [],
  still_needed: List<Text> = [],
  completed: List<Text> = [],
  signed_work: Int = 0,
  new_work: Int = 0,
}

fn expected_change(
  book: RateBook,
  signed: Answers,
  now: Answers,
  done: Map<PieceId, Int>,
) -> Expected {
  var everything = Answers.new()
  for choice in book.platforms + book.languages + book.screens + book.features {
    everything = everything.changed(choice.name, 1)
  }

  (signed_jobs, new_jobs) = (model.jobs(book, signed), model.jobs(book, now))
  var expected = Expected {}
  for job in model.jobs(book, everything) {
    before = signed_jobs.first_where(other => other.id == job.id)
    after = new_jobs.first_where(other => other.id == job.id)
    (was_needed, is_needed, paid) =
      (before?.units else 0, after?.units else 0, done.get(job.id) else 0)
    expected.signed_work += max(was_needed, paid) * job.unit_cents
    expected.new_work += max(is_needed, paid) * job.unit_cents

    units = max(is_needed, paid) - max(was_needed, paid)
    line = "{counted(job, units.abs())} {signed_dollars(units * job.unit_cents)}"
    if units > 0 { expected.added.push(line) }
    if units < 0 { expected.credited.push(line) }

    withheld = was_needed - is_needed - max(-units, 0)
    if withheld > 0 {
      expected.completed.push("{counted(job, withheld)} {dollars(withheld * job.unit_cents)}")
    }

    if before is some(then) and after is some(kept) and then.users.any(user => not now.has(user)) {
      users = if kept.is_for_every_app { "every app" } else { kept.users.join(", ") }
      amount = dollars(min(was_needed, is_needed) * job.unit_cents)
      expected.still_needed.push("{job.title} {amount} {users}")
    }
  }

  expected
}

fn changed_answers(book: RateBook, signed: Answers, now: Answers) -> List<Text> {
  (book.platforms + book.languages + book.screens + book.features)
    .filter(choice => signed.count(choice.name) != now.count(choice.name))
    .map(choice => if book.screens.has(choice) {
      "{choice.name} from {signed.count(choice.name)} to {now.count(choice.name)}"
    } else {
      "{choice.name} {if now.has(choice.name) { "added" } else { "dropped" }}"
    })
}

fn complete_at_random(edit estimate: Estimate, edit done: Map<PieceId, Int>, edit rng: Rng) {
  for at in 0..estimate.pieces.size {
    units = rng.below(estimate.signed_units(at) + 1)
    if units > estimate.pieces[at].completed {
      estimate.complete(at, units)
      done[estimate.pieces[at].id] = units
    }
  }
}

fn bill_at_random(edit estimate: Estimate, edit bills: List<Bill>, edit rng: Rng) {
  for at in 0..bills.size {
    if rng.below(2) == 0 {
      estimate.bill(at)
      bills[at].is_billed = true
    }
  }
}

fn payment_line(bill: Bill) -> Text {
  line = "{bill.name} {signed_dollars(bill.cents).trim_prefix("+")}"
  if bill.is_billed {
    "{line} (billed)"
  } else if bill.cents < 0 {
    "{line} (owed to the client)"
  } else {
    line
  }
}

test "every figure in a run of change orders is the model's" (seed: Int) {
  var rng = random.new(seed), done = Map<PieceId, Int>()
  var job = random_draft(edit rng)
  var last_printed_total = price(job, job.answers)
  var bills = List<Bill>()
  for _ in 0..3 {
    if job.obstacle() is none {
      job.sign(today())
      bills = model.bills(job.terms.stages, bills, last_printed_total)
    }

    signed = copy job.answers
    complete_at_random(edit job, edit done, edit rng)
    answer_at_random(edit job, edit rng)
    bill_at_random(edit job, edit bills, edit rng)

    text = documents.next(job, today()).text
    expected = expected_change(job.book, signed, job.answers, done)
    expect section(text, "What changes") == changed_answers(job.book, signed, job.answers)
    expect section(text, "Work added") == expected.added
    expect section(text, "Work credited") == expected.credited
    expect section(text, "Not credited, because it's still needed") == expected.still_needed
    expect section(text, "Not credited, because it's completed") == expected.completed

    (from, to) = (expected.signed_work, expected.new_work)
    expect section(text, "Summary of this change")
      == summary(job.terms, signed_dollars(to - from), from, to)

    (signed_total, new_total) = (model.total(job.terms, from), model.total(job.terms, to))
    expect section(text, "Price") == [
      "Signed on 2027-01-08 {dollars(signed_total)}",
      "This change {signed_dollars(new_total - signed_total)}",
      "New total {dollars(new_total)}",
    ]

    expect signed_total == last_printed_total
    expect section(text, "Payments")
      == model.bills(job.terms.stages, bills, new_total).map(payment_line)
    expect Estimate.from_json(job.to_json()) == job

    // A change with no platform is shown, but can't be signed.
    if job.lacks_platform() { job.discard_changes() } else { last_printed_total = new_total }
  }
}
