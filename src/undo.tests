import io
import system { FakeDisk }
import ./fixtures
import ./folder { file_text }
import ./rate_book { RateBook }
import ./rate_update
import ./screen { Screen, down, end, escape }

with Fs, Disk, FileInfo, FileControl = FakeDisk.new()

fn doubled_rates() -> RateBook {
  var book = rate_book.sample()
  for role, rate in rate_book.sample().hourly_rates { book.hourly_rates[role] = rate * 2 }
  book
}

test "u takes back one change at a time, until there's nothing left" {
  var screen = Screen.meeting(["iOS", "Chat"])
  expect screen.shows("Total $35,570.00")
  screen.press("u")
  expect screen.shows("Took back ticking Chat.") and screen.shows("[ ] Chat")
  expect screen.shows("Total $10,500.00")
  screen.press("u")
  expect screen.shows("for Acme Total $5,920.00")
  screen.press("u")
  expect screen.shows("for a new client") and screen.shows("Took back changing the client's name.")
  screen.press("u")
  expect screen.shows("There's nothing to take back.")
  expect screen.app.estimate == Estimate.new(rate_book.sample())
}

test "using a combination is one step, and so is each optional mark" {
  var screen = Screen.meeting(["iOS"])
  for feature in ["Chat", "Analytics"] {
    screen.select(feature)
    screen.press("o")
  }

  screen.press("2")
  screen.select("A B")
  screen.press("\r")
  expect screen.shows("Total $36,570.00")
  screen.press("\ru")
  expect screen.shows("Total $10,500.00") and screen.shows("Took back using a combination.")
  expect screen.app.estimate.answers == fixtures.ticked(["iOS"])
  expect screen.app.estimate.shortlist == ["Chat", "Analytics"]
  screen.press("u")
  expect screen.shows("Took back marking Analytics as optional.")
  expect screen.app.estimate.shortlist == ["Chat"]
}

test "an entry that changes nothing, or is refused or cancelled, isn't a step" {
  var screen = Screen.meeting(["iOS"])
  screen.select("Simple screens")
  screen.press("\r12\r")
  expect screen.shows("Total $17,640.00")
  screen.press("+")
  expect screen.shows("Total $18,235.00")
  screen.press("\r13\rbabc\r")
  expect screen.shows("Type an amount")
  screen.press(escape)
  screen.press("u")
  expect screen.shows("12 Simple screens") and screen.shows("Total $17,640.00")
  expect screen.shows("Took back setting Simple screens to 13.")
  screen.press("u")
  expect screen.shows("0 Simple screens") and screen.shows("Total $10,500.00")
}

test "a stage goes back in its place, and a percentage to what it was" {
  var screen = Screen.meeting(["iOS"])
  screen.press("5\r10\r{down}\r20\raDeposit\r30\raBeta\r30\raLaunch\r40\r")
  screen.select("Discount")
  screen.press("\r15\r")
  expect screen.shows("Total $10,710.00")
  screen.select("Beta")
  screen.press("xu")
  expect screen.shows("Took back removing the stage Beta.") and screen.shows("Total $10,710.00")
  expect screen.app.estimate.terms.stages == fixtures.usual_terms.stages
  screen.press("u")
  expect screen.shows("Total $11,340.00") and screen.shows("Deposit 30% $3,402.00")
  expect screen.shows("Beta 30% $3,402.00") and screen.shows("Launch 40% $4,536.00")

  // The selection is on the row that goes.
  screen.select("Launch")
  screen.press("u")
  expect screen.shows("Took back adding the stage Launch.") and screen.selection().contains("Beta")
  screen.press("\r70\ru")
  expect screen.shows("Took back changing the share of Beta.") and screen.shows("Beta 30%")
  screen.press("uuu")
  expect screen.shows("Took back changing the tax.") and screen.shows("Total $9,450.00")
}

test "a typed language leaves the form, and u is just a letter in it" {
  var screen = Screen.meeting(["iOS"])
  screen.press("lUrdu\r")
  expect screen.shows("[x] Urdu") and screen.shows("Total $12,930.00")
  screen.select("Urdu")
  screen.press("u")
  expect screen.shows("Took back adding Urdu.") and screen.shows("Total $10,500.00")
  screen.press(down)
  expect not screen.shows("Urdu") and screen.shows("Arabic")
}

test "a typed language that was listed before is only unticked" {
  var screen = Screen.meeting(["iOS"])
  screen.press("lUrdu\r")
  screen.toggle(["Urdu"])
  language = each("French", "Urdu")
  screen.press("l{language.lower_ascii()}\ru")
  expect screen.shows("[ ] {language}") and screen.shows("Total $10,500.00")
}

test "discarded changes come back" {
  var screen = Screen.meeting(["iOS"])
  screen.press("3sy")
  screen.toggle(["French", "Analytics"])
  expect screen.shows("Total $13,930.00")
  screen.press("dy")
  expect screen.shows("Total $10,500.00")
  screen.press("u")
  expect screen.shows("change +$3,430.00") and screen.shows("Took back discarding the changes.")
  expect screen.app.estimate.answers == fixtures.ticked(["iOS", "French", "Analytics"])
}

test "u touches no document, its result is saved, and the steps aren't" {
  var screen = Screen.meeting(["iOS", "French"])
  screen.press("3w")
  proposal = file_text("proposal.txt")
  screen.press("u")
  expect screen.shows("Total $10,500.00") and file_text("proposal.txt") == proposal
  screen.reopen()
  screen.press("u")
  expect screen.shows("Total $10,500.00") and screen.shows("nothing to take back")
  expect io.list_names("acme") == ["estimate.json", "proposal.txt"]
}

test "a rate book that's taken back is offered again" {
  var screen = Screen.meeting(["iOS"])
  screen.reopen_with(doubled_rates())
  screen.press("ry")
  expect screen.shows("Total $21,000.00") and not screen.shows("r rates")
  screen.press("u")
  expect screen.shows("Total $10,500.00") and screen.shows("Took back using the new rate book.")
  screen.press("r")
  expect screen.shows("from $10,500.00 to $21,000.00")
}

test "u is among the keys on every screen, and they fit at 80 by 24" {
  var screen = Screen.meeting(["iOS"])
  screen.press("5aUp front\r100\r1")
  screen.select("Chat")
  screen.press("o")
  if each(false, true) { screen.press("3sy1 ") }

  is_offered = each(false, true)
  if is_offered { screen.app.book_offer = :open(doubled_rates()) }
  (tab, row) = each(("1", "Chat"), ("1", "Simple"), ("2", ""), ("3", ""), ("4", ""), ("5", "front"))
  screen.press(tab)
  screen.select(row)
  expect screen.shows("b budget c client u undo q quit{if is_offered { " r rates" } else { "" }}")

  // Only a screen count has so many keys that r goes on to a second line.
  last_line = screen.render().text().lines()[23]
  expect last_line.contains("u undo") or (is_offered and row == "Simple")
}

test "u can't reach past a signing" {
  var screen = Screen.meeting(["iOS"])
  screen.press("5\r10\r3sy")
  if each(false, true) {
    screen.toggle(["Analytics"])
    screen.press("sy")
  }

  signed = copy screen.app.estimate
  screen.toggle(["French"])
  screen.press("uuuuuu")
  expect screen.shows("There's nothing to take back. What's signed, completed or billed stays.")
  expect screen.app.estimate == signed
}

test "a signing that's refused leaves the steps" {
  var screen = Screen.meeting(["iOS"])
  screen.press("3w")
  screen.toggle(["French"])
  screen.press("sy")
  expect screen.shows("proposal.txt differs")
  screen.press("usy")
  expect screen.shows("Signed $10,500.00")
}

test "u passes over completed work and a billed payment, which stay" {
  var screen = Screen.meeting(["iOS", "Analytics"])
  screen.press("5aDeposit\r30\raLaunch\r70\r3sy")
  screen.press("1lUrdu\r4{end} y5{end} yu")
  expect screen.shows("Took back adding Urdu.") and screen.shows("Launch billed 70% $8,050.00")
  screen.press("u")
  screen.reopen()
  expect screen.shows("Total $11,500.00") and screen.app.estimate.book == rate_book.sample()
  expect screen.app.estimate.signed_payments[1].is_billed
  expect screen.app.estimate.saving("Analytics") == 0
}

test "a signed estimate gives back the choices of a book that's taken back" {
  var screen = Screen.meeting(["iOS"]), book = doubled_rates()
  book.features.insert(0, rate_book.Choice { name: "Polls" })
  screen.press("3sy1")
  signed = copy screen.app.estimate
  rate_update.offer(edit screen.app, book)
  screen.press("ry")
  screen.toggle(["Polls"])
  screen.press("uu")
  expect screen.app.estimate == signed and screen.app.book_offer == :open(book)
}

test "a book that was taken with no effect is offered again once it would have one" {
  var screen = Screen.meeting(["iOS"]), book = rate_book.sample()
  _ = book.add_language("Urdu")
  rate_update.offer(edit screen.app, book)
  screen.press("lUrdu\rryu")
  expect screen.shows("Took back adding Urdu.") and screen.shows("r rates")
}

test "u does nothing during a question" {
  var screen = Screen.meeting(["iOS"])
  screen.press("5aUp front\r100\r3sy")
  screen.toggle(["French"])
  screen.app.book_offer = :open(doubled_rates())
  before = copy screen.app.estimate
  screen.press(each("s", "d", "r", "4 ", "5{end} "))
  screen.press("u")
  expect screen.shows("y yes") and screen.app.estimate == before
  screen.press("nu")
  expect screen.shows("Took back ticking French.")
}

test "the latest 100 steps can be taken back" {
  var screen = Screen.meeting([])
  screen.select("Simple screens")
  screen.press("+".repeat(105) + "u".repeat(100))
  expect screen.shows(" 5 Simple screens")
    and screen.shows("Took back setting Simple screens to 6.")
}
