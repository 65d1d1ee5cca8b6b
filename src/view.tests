// Presses keys at random, and checks the rules in NOTES.md after each one.
import io
import system { FakeDisk }
import ./fixtures { Pick, estimate_of, signed_estimate }
import ./pricing
import ./rate_book { RateBook }
import ./screen { Screen, down, up }

with Fs, Disk, FileInfo, FileControl = FakeDisk.new()

table Move | keys: Str {
  up       | "\x1b[A"
  down     | "\x1b[B"
  end      | "\x1b[F"
  tab      | "\t"
  enter    | "\r"
  escape   | "\x1b"
  tick     | "1 "
  more     | "1+"
  fewer    | "1-"
  number   | "3\r"
  optional | "1o"
  pick     | "2\r"
  sign     | "3sy"
  discard  | "3dy"
  complete | "4 y"
  yes      | "y"
  language | "1lWelsh\r"
}

type Moves = List<Move> where it.size <= 30

test "no keys credit completed work, move the signed price or spoil the file" (
  is_signed: Bool,
  moves: Moves,
) {
  io.make_folders("acme")
  var screen = Screen.new(
    if is_signed {
      signed_estimate(["Web", "Chat", "Shop"], forms: 4)
    } else {
      estimate_of(["Web", "Chat"])
    }
  )
  screen.app.estimate.client = "Acme"
  for move in moves {
    before = copy screen.app.estimate
    screen.press(move.keys)
    now = screen.app.estimate
    expect now.total()
      >= pricing.completed_value(now.pieces)
      >= pricing.completed_value(before.pieces)
    expect now.versions[..before.versions.size] == before.versions
    if now.signed() is some(version) and not now.has_changes() {
      expect now.total() == version.total
    }
  }

  expect Estimate.from_json(screen.app.estimate.to_json()) == screen.app.estimate
}

test "the figure on the screen is what Space does to the total" (
  ticks: List<Pick>,
  completed: List<u8>,
  pick: Pick,
) {
  var estimate = signed_estimate(["iOS", "Web", "French", "Chat", "Shop", "Map"], forms: 1)
  for at in 0..estimate.pieces.size {
    if estimate.signed_units(at) > 0 and completed.any(n => n % estimate.pieces.size == at) {
      estimate.complete(at, 1)
    }
  }

  for tick in ticks { estimate.toggle(tick.choice) }
  before = estimate.total()
  var screen = Screen.new(estimate)
  screen.select(pick.choice)
  row = screen.selection()
  screen.press(if pick is :forms { "+" } else { " " })
  expect row.trim().ends_with(" {estimate.format_change(screen.app.estimate.total() - before)}")
}

test "each screen can be drawn at any size" (columns: u8, rows: u8, tab: Tab) {
  var screen = Screen.new(signed_estimate(["Web", "Chat"]), (Int(columns), Int(rows)))
  screen.app.estimate.toggle_optional("Chat")
  screen.press(" {tab.key}b")
}

test "each screen copes with a rate book that's empty" (tab: Tab) {
  empty = RateBook { agency: "New Agency", currency: "$", hourly_rates: Map(), work: [] }
  var screen = Screen.new(Estimate.new(empty))
  screen.press("{tab.key}{down}{up} \ro")
  expect screen.shows("Total $0.00")
}
