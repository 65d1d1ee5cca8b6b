import ./fixtures { sample_estimate, usual_terms }
import ./screen { Screen, down, up }
import ./terms { Terms }

fn terms_screen(choices: [Str], chosen: Terms = Terms {}) -> Screen {
  var screen = Screen.new(sample_estimate(choices, chosen), (80, 24))
  screen.press("5")
  screen
}

test "Enter edits the discount and the tax, which are 0 at first" {
  var screen = terms_screen(["iOS"])
  expect screen.shows("Discount 0% $0.00") and screen.shows("Tax 0% $0.00")
  screen.press("\r10\r{down}\r20%\r")
  expect screen.shows("Work $10,500.00") and screen.shows("Discount 10% -$1,050.00")
  expect screen.shows("Tax 20% +$1,890.00") and screen.shows("│Total $11,340.00")
}

test "a percentage that's refused changes nothing" {
  var screen = terms_screen(["iOS"], usual_terms)
  screen.press("{each("", down)}\r{each("100.01", "-5", "7.125", "12,5", "1e1", "ten", "")}\r")
  expect screen.shows("Type a percentage from 0 to 100")
  screen.press("\x1b")
  expect screen.app.estimate.terms == usual_terms
}

test "the selection stays on the rows that can be edited" {
  var screen = terms_screen(["iOS"])
  screen.press(up)
  expect screen.selection().contains("Discount")
  screen.press("{down}{down}")
  expect screen.selection().contains("Tax")
}

test "a change shows the new figures beside the signed ones, and the percentages are fixed" {
  var screen = terms_screen(["iOS"], usual_terms)
  screen.app.estimate.sign(fixtures.today())
  expect screen.shows("The proposal is signed, so")
  screen.press("\r")
  expect screen.app.entry is none and screen.app.notice.contains("can't be edited")

  screen.toggle(["Analytics"])
  expect screen.shows("Signed New") and screen.shows("Total $11,340.00 $12,420.00")
  expect screen.shows("Discount 10% -$1,050.00 -$1,150.00")
}
