// Presses keys at random, and checks the rules in NOTES.md after each one.
import system { FakeDisk }
import ./documents
import ./estimate { Estimate }
import ./fixtures { acme_estimate }
import ./folder { file_text }
import ./model
import ./payments
import ./pricing
import ./rate_book { Choice, RateBook, Work }
import ./rate_update
import ./screen { Screen, down, end, escape, left, up }
import ./storage

with Fs, Disk, FileInfo, FileControl = FakeDisk.new()

pub table Move | keys: Str {
  up           | up
  down         | down
  end          | end
  tab          | "\t"
  enter        | "\r"
  escape       | escape
  tick         | "1 "
  more         | "1+"
  fewer        | "1-"
  number       | "3\r"
  optional     | "1o"
  pick         | "2\r"
  sign         | "3sy"
  discard      | "3dy"
  complete     | "4 y"
  yes          | "y"
  language     | "1lWelsh\r"
  left         | left
  write        | "3w"
  ask          | "3s"
  rates        | "ry"
  percent      | "5\r12.5\r"
  stage        | "5aStage\r50\r"
  remove       | "5x"
  bill         | "5 y"
  budget       | "b9000\r"
  client       | "c Ltd\r"
  undo         | "u"
}

pub type Moves = List<Move> where it.size <= 30

// Each year's book has a higher rate, and a new platform, language and feature at the top of its
// lists. Map has gone.
pub fn book_for(year: Size) -> RateBook {
  var book = fixtures.edited_book(`"Developer": 10`, "\"Developer\": {11 + year}")
  book.platforms.insert(0, Choice { name: "Watch {year}", needs: ["store"] })
  book.languages.insert(0, Choice { name: "Language {year}", needs: ["translate"] })
  book.features[2] = Choice { name: "Polls {year}", needs: ["polls {year}", "server"] }
  book.work.insert(0, Work {
    id: "polls {year}",
    name: "Voting {year}",
    role: "Developer",
    hours: 6,
  })

  book
}

pub fn starting_job(is_signed: Bool, has_terms: Bool) -> Screen {
  var screen = Screen.in_folder(acme_estimate(["Web", "Chat"]))
  if has_terms { screen.app.estimate.set_terms(fixtures.usual_terms) }
  if is_signed {
    screen.app.estimate.toggle("Shop")
    screen.app.estimate.answer("Forms", 4)
    screen.press("3sy1")
  }

  screen
}

fn signed_documents(estimate: Estimate) -> List<Text> {
  List.filled_by(estimate.versions.size, at => file_text(documents.file_name(at)))
}

fn expect_payments_to_hold(before: Estimate, now: Estimate) {
  if payments.total_share(now.terms.stages) == 100 {
    expect now.next_payments().sum(payment => payment.amount) == now.total()
    if now.signed() is some(version) {
      expect now.signed_payments.sum(payment => payment.amount) == version.total
    }
  }

  for at, payment in before.signed_payments {
    if payment.is_billed {
      expect now.signed_payments[at] == payment and now.next_payments()[at] == payment
    }

    if now.versions == before.versions { expect now.signed_payments[at].amount == payment.amount }
  }
}

pub fn expect_rules_to_hold(is_signed: Bool, has_terms: Bool, moves: [Move]) {
  var screen = starting_job(is_signed, has_terms)
  for at, move in moves {
    before = copy screen.app.estimate
    documents_before = signed_documents(before)
    if move is :rates { rate_update.offer(edit screen.app, book_for(at)) }
    screen.press(move.keys)
    now = screen.app.estimate
    completed = pricing.completed_value(now.pieces)
    expect now.work() >= completed >= pricing.completed_value(before.pieces)
    expect now.total().units >= model.total(now.terms, completed.units)
    expect_payments_to_hold(before, now)
    expect now.versions[..before.versions.size] == before.versions
    expect signed_documents(before) == documents_before
    if now.signed() is some(version) and not now.has_changes() {
      expect now.total() == version.total
    }

    if before.signed() is none { continue }
    expect now.terms == before.terms
    expect storage.load("acme")?.estimate.versions == now.versions

    // Taking back a language or a rate book removes its work, but never any that's completed.
    staying = before.pieces.filter(piece => {
      move is not :undo or piece.completed > 0 or now.pieces.any(kept => kept.id == piece.id)
    })

    expect staying.all(piece => now.pieces.any(kept => {
      kept.id == piece.id
        and kept.unit_price == piece.unit_price
        and kept.completed >= piece.completed
    }))
  }

  expect Estimate.from_json(screen.app.estimate.to_json()) == screen.app.estimate
}

test "no keys credit completed work, move the signed price or spoil a file" (
  is_signed: Bool,
  has_terms: Bool,
  moves: Moves,
) {
  expect_rules_to_hold(is_signed, has_terms, moves)
}

test "the rules hold through a job that takes every kind of step" {
  job: List<Move> = [
    :percent,
    :stage,
    :end,
    :remove,
    :write,
    :rates,
    :sign,
    :write,
    :sign,
    :complete,
    :end,
    :complete,
    :language,
    :rates,
    :tick,
    :bill,
  ]
  expect_rules_to_hold(each(false, true), each(false, true), job + job + [:discard])
}
