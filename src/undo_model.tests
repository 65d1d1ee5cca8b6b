// Presses keys at random, and compares what `u` takes back with a plain model of the steps.
import system { FakeDisk }
import ./estimate { Estimate }
import ./money { Money }
import ./pricing
import ./random_keys { Move, Moves, book_for, expect_rules_to_hold, starting_job }
import ./rate_update
import ./screen { Screen, escape }
import ./storage

with Fs, Disk, FileInfo, FileControl = FakeDisk.new()

fn has_same_entries(a: Estimate, b: Estimate) -> Bool {
  (a.client, a.budget, a.book, a.answers, a.shortlist, a.terms)
    == (b.client, b.budget, b.book, b.answers, b.shortlist, b.terms)
}

fn completed_work(estimate: Estimate) -> List<(pricing.PieceId, Int, Money)> {
  estimate.pieces
    .filter(piece => piece.completed > 0)
    .map(piece => (piece.id, Int(piece.completed), Money(piece.unit_price)))
}

// Presses one key. `past` is a plain model of the steps: the whole estimate from before each key
// that changed an entry, since the latest signing.
fn press_and_compare(edit screen: Screen, edit past: List<Estimate>, key: Str) {
  before = copy screen.app.estimate
  is_undo = key == "u" and screen.app.entry is none and screen.app.pending is none
  screen.press(key)
  now = copy screen.app.estimate
  if now.versions != before.versions { past.clear() }
  if not is_undo {
    if not has_same_entries(now, before) { past.push(before) }
    return
  }

  expect screen.shows(if past.is_empty() { "nothing to take back" } else { "Took back" })
  expect has_same_entries(now, past.pop() else before)
  expect now.versions == before.versions and now.signed_payments == before.signed_payments
  expect completed_work(now) == completed_work(before)
  storage.save_changes("acme", edit screen.app)
  expect storage.load("acme")?.estimate == now
}

fn expect_steps_to_be_taken_back(is_signed: Bool, has_terms: Bool, moves: [Move]) {
  var screen = starting_job(is_signed, has_terms), past = List<Estimate>()
  for at, move in moves + [:escape] {
    if move is :rates { rate_update.offer(edit screen.app, book_for(at)) }
    keys: List<Text> = if move.keys.starts_with(escape) {
      [move.keys]
    } else {
      move.keys.char_list().map(key => "{key}")
    }

    for key in keys { press_and_compare(edit screen, edit past, key) }
  }

  for _ in 0..=past.size { press_and_compare(edit screen, edit past, "u") }
}

test "after any keys, u takes back each step in turn, and loses nothing else" (
  is_signed: Bool,
  has_terms: Bool,
  moves: Moves,
) {
  expect_steps_to_be_taken_back(is_signed, has_terms, moves)
}

test "u takes back the steps of a long job, with the rules holding" {
  terms: List<Move> = [:percent, :stage, :end, :percent, :remove, :budget, :client]
  form: List<Move> = [:tick, :end, :optional, :pick, :language, :rates, :optional, :write]
  job = terms + form + [:complete, :bill, :discard] + List.filled(8, Move.undo) + form
  (is_signed, has_terms) = (each(false, true), each(false, true))
  if each(false, true) {
    expect_steps_to_be_taken_back(is_signed, has_terms, job)
  } else {
    expect_rules_to_hold(is_signed, has_terms, job)
  }
}
