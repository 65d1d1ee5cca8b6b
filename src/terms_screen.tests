import io
import system { FakeDisk }
import ./fixtures { sample_estimate, single_spaced, usual_terms }
import ./folder { file_text }
import ./screen { Screen, down, end, escape, home, up }
import ./terms { Terms }

with Fs, Disk, FileInfo, FileControl = FakeDisk.new()

test "Enter edits the discount and the tax, which are 0 at first" {
  var screen = Screen.in_folder(sample_estimate(["iOS"]), :terms)
  expect screen.shows("Discount 0% $0.00") and screen.shows("Tax 0% $0.00")
  screen.press("\r10\r{down}\r20%\r")
  expect screen.shows("Work $10,500.00") and screen.shows("Discount 10% -$1,050.00")
  expect screen.shows("Tax 20% +$1,890.00") and screen.shows("│Total $11,340.00")
}

test "a percentage that's refused changes nothing" {
  var screen = Screen.in_folder(sample_estimate(["iOS"], usual_terms), :terms)
  screen.press("{each("", down)}\r{each("100.01", "-5", "7.125", "12,5", "1e1", "ten", "")}\r")
  expect screen.shows("Type a percentage from 0 to 100")
  screen.press(escape)
  expect screen.app.estimate.terms == usual_terms
}

test "the selection stays on the rows that can be edited" {
  var screen = Screen.in_folder(sample_estimate(["iOS"]), :terms)
  screen.press(up)
  expect screen.selection().contains("Discount")
  screen.press("{down}{down}")
  expect screen.selection().contains("Tax")
}

test "a change shows the new figures beside the signed ones, and the percentages are fixed" {
  var screen = Screen.in_folder(sample_estimate(["iOS"], usual_terms), :terms)
  screen.app.estimate.sign(fixtures.today())
  expect screen.shows("The proposal is signed, so")
  screen.press("\r")
  expect screen.app.entry is none and screen.app.notice.contains("can't be edited")

  screen.toggle(["Analytics"])
  expect screen.shows("Signed New") and screen.shows("Total $11,340.00 $12,420.00")
  expect screen.shows("Discount 10% -$1,050.00 -$1,150.00")
}

test "stages are added in order, and Enter and x change the one that's selected" {
  var screen = Screen.in_folder(sample_estimate(["iOS"]), :terms)
  expect screen.shows("No payment stages")
  screen.press("a Deposit \r30\raBeta\r20%\raLaunch\r50\r")
  expect screen.shows("Deposit 30% $3,150.00") and screen.shows("Launch 50% $5,250.00")

  screen.select("Beta")
  screen.press("x")
  expect screen.shows("The shares come to 80%") and screen.shows("Deposit 30% -")
  screen.press("\r70\r")
  expect screen.shows("Launch 70% $7,350.00") and not screen.shows("The shares come to")
  screen.press("xxx")
  expect screen.app.estimate.terms == Terms {} and screen.selection().contains("Tax")
}

test "a stage needs a name and a whole share from 1 to 100" {
  var screen = Screen.in_folder(sample_estimate(["iOS"], usual_terms), :terms)
  screen.select("Beta")
  if each(false, true) {
    screen.press("a{each("", " ", "\u{3000}")}\r")
    expect screen.shows("Type a name")
  } else {
    screen.press("{each("\r", "aExtra\r")}{each("0", "101", "33.5", "")}\r")
    expect screen.shows("Type a whole number from 1 to 100.")
  }

  screen.press(escape)
  expect screen.app.entry is none and screen.app.estimate.terms == usual_terms
}

test "eight stages fit on the screen, however long their names, and a ninth is refused" {
  var screen = Screen.in_folder(sample_estimate(["iOS"]), :terms)
  for number in 1..=7 { screen.press("aStage {number}\r10\r") }
  screen.press("a{"Long ".repeat(30)}\r30\ra")
  expect screen.shows("8 stages at most") and screen.app.entry is none
  expect screen.shows("Work $10,500.00") and screen.shows("30% $3,150.00")
}

// Two simple screens on iOS, with stages whose shares come to 70.
fn screen_with_two_stages() -> Screen {
  var screen = Screen.in_folder(sample_estimate(["iOS"]), :terms)
  screen.app.estimate.answer("Simple screens", 2)
  screen.press("\r12.5\r{down}\r8.25\raDeposit\r40\raBeta\r30\r")
  screen
}

test "nothing is written or signed until the shares come to 100" {
  var screen = screen_with_two_stages()
  for keys in ["3w", "sy"] {
    screen.press(keys)
    expect screen.app.estimate.signed() is none and not io.exists("acme/proposal.txt")
  }

  screen.press(each("w", "s"))
  expect screen.shows("shares don't come to 100%")
  screen.press("5aLaunch\r30\r3sy")
  proposal = single_spaced(file_text("proposal.txt"))
  expect proposal.contains("Work $11,690.00 Discount (12.5%) -$1,461.25 Tax (8.25%) +$843.87")
  expect proposal.contains("Deposit 40% $4,429.04 Beta 30% $3,321.78 Launch 30% $3,321.80")
}

fn bill(edit screen: Screen, payment: Str) {
  screen.press("5")
  screen.select(payment)
  screen.press(" y")
}

test "Space asks before it bills, and only once the proposal is signed" {
  var screen = Screen.in_folder(sample_estimate(["iOS"], usual_terms), :terms)
  screen.select("Launch")
  screen.press(" ")
  expect screen.shows("can't be billed until the client has signed") and screen.app.pending is none

  screen.press("3sy5 ")
  expect screen.shows("It's billed at $4,536.00")
  screen.press("n")
  expect screen.shows("Billed so far: $0.00")
  screen.press(" y ")
  expect screen.shows("Launch billed 40% $4,536.00") and screen.shows("Billed so far: $4,536.00")
  expect screen.shows("That payment is billed, which can't be undone.")
}

test "billing moves no other amount, and after reopening the terms still can't be edited" {
  var screen = screen_with_two_stages()
  screen.press("aLaunch\r30\r3sy")
  bill(edit screen, "Deposit")
  screen.reopen()
  saved = copy screen.app.estimate

  expect screen.shows("Deposit billed 40% $4,429.04")
  expect screen.shows("Beta 30% $3,321.78") and screen.shows("Launch 30% $3,321.80")

  (row, key) = each(("Discount", "\r"), ("Beta", "\r"), ("Beta", "x"), ("Beta", "a"))
  screen.select(row)
  screen.press(key)
  expect screen.app.notice.contains("The proposal is signed")
  expect screen.app.entry is none and screen.app.estimate == saved
}

test "during a change, a payment is billed at its signed amount" {
  var screen = Screen.in_folder(sample_estimate(["iOS", "Chat"], usual_terms), :terms)
  screen.press("3sy5")
  expect screen.shows("Signed $38,415.60") and screen.shows("Launch 40% $15,366.24")
  screen.toggle(["Analytics"])
  expect screen.shows("Deposit 30% $11,524.68 $11,848.68")
  screen.press("3w")
  bill(edit screen, "Deposit")
  expect screen.shows("Deposit billed 30% $11,524.68 $11,524.68")
  expect screen.shows("Beta 30% $11,524.68 $11,987.53")

  screen.press("3sy")
  expect screen.shows("change-1.txt differs") and screen.shows("Signed $38,415.60")
  screen.press("wsy")
  expect screen.shows("Signed $39,495.60")
  change = single_spaced(file_text("change-1.txt"))
  expect change.contains("Work +$1,000.00 Discount (10%) -$100.00 Tax (20%) +$180.00")
  expect change.contains("This change +$1,080.00 New total $39,495.60")
  expect change.contains("Deposit $11,524.68 (billed) Beta $11,987.53 Launch $15,983.39 Accepted")
}

test "a total below what's billed leaves a Balance that's owed to the client" {
  var screen = Screen.in_folder(sample_estimate(["iOS", "Chat"], usual_terms), :terms)
  screen.press("3sy")
  bill(edit screen, "Deposit")
  screen.toggle(["Chat"])
  expect screen.shows("Total $38,415.60 $11,340.00") and screen.shows("Balance - -$184.68")
  expect screen.shows("Beta 30% $11,524.68 $0.00") and screen.shows("Launch 40% $15,366.24 $0.00")
  screen.select("Balance")
  screen.press("3wdy5")
  expect single_spaced(file_text("change-1.txt")).contains("Balance -$184.68 (owed to the client)")
  expect screen.shows("Beta 30% $11,524.68") and not screen.shows("$0.00")

  screen.press("4")
  screen.select("Live connection")
  screen.press(" y5")
  screen.toggle(["Chat"])
  expect screen.shows("Total $38,415.60 $16,588.80") and not screen.shows("Balance")
  expect screen.shows("Beta 30% $11,524.68 $2,170.33")
  expect screen.shows("Launch 40% $15,366.24 $2,893.79")
}

test "with every stage billed, a change is a Balance, which is worked out afresh until it's billed" {
  var screen = Screen.in_folder(sample_estimate(["iOS"]), :terms)
  screen.press("aUp front\r100\r3sy")
  bill(edit screen, "Up front")
  screen.toggle(["Analytics"])
  bill(edit screen, "Balance")
  expect screen.shows("Balance - $1,000.00") and screen.shows("Billed so far: $10,500.00")

  screen.press("3sy")
  is_marked = each(true, false)
  if is_marked { bill(edit screen, "Balance") }
  screen.toggle(["French"])
  screen.press("3w")
  balances = if is_marked { "$1,000.00 (billed) Balance $2,430.00" } else { "$3,430.00" }
  expect single_spaced(file_text("change-2.txt")).contains(
    "New total $13,930.00 Payments -------- Up front $10,500.00 (billed) Balance {balances} Accepted"
  )
}

test "the screen scrolls through more Balances than fit, and back to the work" {
  var screen = Screen.in_folder(sample_estimate(["iOS"]), :terms)
  screen.press("aUp front\r100\r3sy5{end} y")
  for count in 1..=15 {
    screen.app.estimate.answer("Simple screens", count)
    screen.press("3sy5{end} y")
  }

  expect screen.shows("Billed so far: $19,425.00") and not screen.shows("Work $19,425.00")
  expect screen.selection().contains("Balance")
  screen.press(each(home, up.repeat(20)))
  expect screen.shows("Work $19,425.00")
}
