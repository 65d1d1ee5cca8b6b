import io
import system { FakeDisk }
import ./fixtures { sample_estimate, usual_terms }
import ./screen { Screen, down, up }
import ./terms { Terms }

with Fs, Disk, FileInfo, FileControl = FakeDisk.new()

fn terms_screen(choices: [Str], chosen: Terms = Terms {}) -> Screen {
  io.make_folders("acme")
  var screen = Screen.new(sample_estimate(choices, chosen), (80, 24))
  screen.press("5")
  screen
}

test "Enter edits the discount and the tax, which are 0 at first" {
  var screen = terms_screen(["iOS"])
  expect screen.shows("Discount 0% $0.00") and screen.shows("Tax 0% $0.00")
  screen.press("\r10\r{down}\r20%\r")
  expect screen.shows("Work $10,500.00") and screen.shows("Discount 10% -$1,050.00")
  expect screen.shows("Tax 20% +$1,890.00") and screen.shows("│Total $11,340.00")
}

test "a percentage that's refused changes nothing" {
  var screen = terms_screen(["iOS"], usual_terms)
  screen.press("{each("", down)}\r{each("100.01", "-5", "7.125", "12,5", "1e1", "ten", "")}\r")
  expect screen.shows("Type a percentage from 0 to 100")
  screen.press("\x1b")
  expect screen.app.estimate.terms == usual_terms
}

test "the selection stays on the rows that can be edited" {
  var screen = terms_screen(["iOS"])
  screen.press(up)
  expect screen.selection().contains("Discount")
  screen.press("{down}{down}")
  expect screen.selection().contains("Tax")
}

test "a change shows the new figures beside the signed ones, and the percentages are fixed" {
  var screen = terms_screen(["iOS"], usual_terms)
  screen.app.estimate.sign(fixtures.today())
  expect screen.shows("The proposal is signed, so")
  screen.press("\r")
  expect screen.app.entry is none and screen.app.notice.contains("can't be edited")

  screen.toggle(["Analytics"])
  expect screen.shows("Signed New") and screen.shows("Total $11,340.00 $12,420.00")
  expect screen.shows("Discount 10% -$1,050.00 -$1,150.00")
}

test "stages are added in order, and Enter and x change the one that's selected" {
  var screen = terms_screen(["iOS"])
  expect screen.shows("No payment stages")
  screen.press("a Deposit \r30\raBeta\r20%\raLaunch\r50\r")
  expect screen.shows("Deposit 30% $3,150.00") and screen.shows("Launch 50% $5,250.00")

  screen.select("Beta")
  screen.press("x")
  expect screen.shows("The shares come to 80%") and screen.shows("Deposit 30% -")
  screen.press("\r70\r")
  expect screen.shows("Launch 70% $7,350.00") and not screen.shows("The shares come to")
  screen.press("xxx")
  expect screen.app.estimate.terms == Terms {} and screen.selection().contains("Tax")
}

test "a stage needs a name and a whole share from 1 to 100" {
  var screen = terms_screen(["iOS"], usual_terms)
  screen.select("Beta")
  if each(false, true) {
    screen.press("a{each("", " ", "\u{3000}")}\r")
    expect screen.shows("Type a name")
  } else {
    screen.press("{each("\r", "aExtra\r")}{each("0", "101", "33.5", "")}\r")
    expect screen.shows("Type a whole number from 1 to 100.")
  }

  screen.press("\x1b")
  expect screen.app.entry is none and screen.app.estimate.terms == usual_terms
}

test "eight stages fit on the screen, however long their names, and a ninth is refused" {
  var screen = terms_screen(["iOS"])
  for number in 1..=7 { screen.press("aStage {number}\r10\r") }
  screen.press("a{"Long ".repeat(30)}\r30\ra")
  expect screen.shows("8 stages at most") and screen.app.entry is none
  expect screen.shows("Work $10,500.00") and screen.shows("30% $3,150.00")
}

// Two simple screens on iOS, with stages whose shares come to 70.
fn screen_with_two_stages() -> Screen {
  var screen = terms_screen(["iOS"])
  screen.app.estimate.answer("Simple screens", 2)
  screen.press("\r12.5\r{down}\r8.25\raDeposit\r40\raBeta\r30\r")
  screen
}

test "nothing is written or signed until the shares come to 100" {
  var screen = screen_with_two_stages()
  for keys in ["3w", "sy"] {
    screen.press(keys)
    expect screen.app.estimate.signed() is none and not io.exists("acme/proposal.txt")
  }

  screen.press(each("w", "s"))
  expect screen.shows("shares don't come to 100%")
  screen.press("5aLaunch\r30\r3sy")
  proposal = io.read_text("acme/proposal.txt").words().list().join(" ")
  expect proposal.contains("Work $11,690.00 Discount (12.5%) -$1,461.25 Tax (8.25%) +$843.87")
  expect proposal.contains("Deposit 40% $4,429.04 Beta 30% $3,321.78 Launch 30% $3,321.80")
}
