import file_details
import io
import system { FakeDisk }
import ./fixtures { acme_estimate, estimate_of, sample_estimate }
import ./folder { file_text }
import ./screen { Screen }
import ./rate_book
import ./rate_update

with Fs, Disk, FileInfo, FileControl = FakeDisk.new()

test "w writes the proposal that's on the screen" {
  var screen = Screen.in_folder(acme_estimate(["Web", "Chat"]), :paperwork)
  expect screen.shows("Price: $6,400.00")
  screen.press("w")
  expect screen.shows("Wrote proposal.txt")
  expect file_text("proposal.txt").contains("Price: $6,400.00")
}

test "a proposal needs a client and a platform" {
  var screen = Screen.new(estimate_of(["Chat"]))
  screen.press("3w")
  expect screen.shows("Press c to name the client")
  screen.press("cAcme\rw")
  expect screen.shows("Tick a platform") and Fs.files.is_empty()
}

test "it says so if the file can't be written" {
  var screen = Screen.in_folder(acme_estimate(["Web"]), :paperwork)
  Fs.free_bytes = 0
  screen.press("w")
  expect screen.shows("Not written")
}

test "signing asks first, and leaves the signed version in the file" {
  var screen = Screen.in_folder(acme_estimate(["Web"]), :paperwork)
  screen.press("wsn1 3")
  expect screen.shows("Not signed")
  screen.press("wsy")
  expect screen.shows("Signed $1,100.00") and screen.shows("2027-01-08 proposal.txt $1,100.00")
  expect file_text("proposal.txt").contains("Price: $1,100.00")
}

test "nothing is signed unless its document is written" {
  var screen = Screen.in_folder(acme_estimate(["Web"]), :paperwork)
  Fs.free_bytes = 0
  screen.press("sy")
  expect screen.shows("Not written") and screen.shows("Not signed")
}

test "a change is priced against the latest signed version, and can be discarded" {
  var screen = Screen.in_folder(acme_estimate(["Web"]), :paperwork)
  screen.press("sy1 ")
  proposal = file_text("proposal.txt")
  expect screen.shows("Signed $1,000.00, change +$100.00")
  screen.press("3sy1 ")
  expect screen.shows("Signed $1,100.00, change -$100.00")
  screen.press("3dy")
  expect screen.shows("Total $1,100.00") and screen.shows("change-1.txt $1,100.00")
  expect file_text("proposal.txt") == proposal
}

fn set_mode(name: Str, mode: Int) {
  file_details.set_metadata(io.Folder.open_to_edit("acme"), name, mode: mode)
}

test "a proposal isn't signed if the form has changed since it was written" {
  var screen = Screen.in_folder(sample_estimate(["iOS", "French"]), :paperwork)
  screen.press("w")
  french = file_text("proposal.txt")
  screen.toggle(["French", "German"])
  for _ in 0..2 {
    screen.press("sy")
    expect screen.app.estimate.signed() is none
    expect screen.shows("proposal.txt differs") and screen.shows("Press w to write it again")
    expect file_text("proposal.txt") == french and french.contains("French")
    screen.reopen()
  }

  screen.press("w")
  expect file_text("proposal.txt").contains("German")
  expect screen.shows("proposal.old-1.txt") and file_text("proposal.old-1.txt") == french
  screen.press("sy")
  expect screen.shows("Signed $12,930.00")
  expect io.list_names("acme") == ["estimate.json", "proposal.old-1.txt", "proposal.txt"]
}

test "signing leaves a document as it was sent, and a change order has to match too" {
  var screen = Screen.in_folder(sample_estimate(["iOS"]), :paperwork)
  screen.press("ww")
  proposal = file_text("proposal.txt").replace("2027-01-08", "2026-12-01")
  io.save("acme/proposal.txt", proposal)
  screen.press("sy")
  expect screen.shows("Signed $10,500.00") and file_text("proposal.txt") == proposal

  screen.toggle(["Analytics"])
  screen.press("w")
  change = file_text("change-1.txt")
  screen.toggle(["Android"])
  screen.press("sy")
  expect screen.shows("change-1.txt differs") and screen.shows("Signed $10,500.00")
  screen.toggle(["Android"])
  screen.press("sy")
  expect screen.shows("Signed $11,500.00") and file_text("change-1.txt") == change
  expect io.list_names("acme") == ["change-1.txt", "estimate.json", "proposal.txt"]
}

test "a signed proposal is kept when its estimate is lost, and so is a file that has a copy's name" {
  var screen = Screen.in_folder(sample_estimate(["iOS"]), :paperwork)
  screen.press("sy")
  signed = file_text("proposal.txt")
  io.remove("acme/estimate.json")
  io.save("acme/proposal.old-1.txt", "my own")

  screen = Screen.in_folder(sample_estimate(["Android"]), :paperwork)
  screen.press("w")
  expect screen.shows("proposal.old-2.txt") and file_text("proposal.txt").contains("Android")
  expect file_text("proposal.old-2.txt") == signed and file_text("proposal.old-1.txt") == "my own"
}

test "a document that can't be kept isn't replaced" {
  var screen = Screen.in_folder(sample_estimate(["iOS"]), :paperwork)
  io.save("acme/proposal.txt", "my terms")
  Fs.denied.push(each("acme/proposal.txt", "acme/proposal.old-1.txt"))
  screen.press("w")
  expect screen.shows("Not written: the old proposal.txt can't be kept") and screen.shows("denied")
  expect Fs.files["acme/proposal.txt"] == "my terms"
}

test "a document that's read-only can be signed, but not one that can't be read" {
  var screen = Screen.in_folder(sample_estimate(["iOS"]), :paperwork)
  screen.press("w")
  (mode, status) = each((0o400, "Signed $10,500.00"), (0o200, "Not signed"))
  set_mode("proposal.txt", mode)
  screen.press("sy")
  expect screen.shows(status)
}

test "a copy is named even if the document then can't be written" {
  var screen = Screen.in_folder(sample_estimate(["iOS"]), :paperwork)
  io.save("acme/proposal.txt", "my terms")
  set_mode("proposal.txt", 0o400)
  screen.press("w")
  expect screen.shows("Not written") and screen.shows("kept as proposal.old-1.txt")
  expect file_text("proposal.txt") == "my terms" and file_text("proposal.old-1.txt") == "my terms"
}

test "a change order needs a platform, as a proposal does" {
  var screen = Screen.in_folder(sample_estimate(["iOS", "Chat"]), :paperwork)
  screen.press("sy")
  screen.toggle(["iOS"])
  expect screen.shows("Signed $35,570.00")
  for key in ["w", "s"] {
    screen.press(key)
    expect screen.shows("Tick a platform first") and screen.app.pending is none
  }

  expect not io.exists("acme/change-1.txt")
  screen.toggle(["Web"])
  expect screen.shows("change +$550.00")
  screen.press("sy")
  expect screen.shows("Signed $36,120.00")
}

test "a change that drops the last platform can be discarded" {
  var screen = Screen.in_folder(sample_estimate(["iOS", "Chat"]), :paperwork)
  screen.press("sy")
  screen.toggle(["iOS"])
  screen.press("dy")
  expect screen.shows("Total $35,570.00") and not screen.app.estimate.has_changes()
}

fn book_with_terms(sentence: Str) -> rate_book.RateBook {
  rate_book.RateBook { ..rate_book.sample(), terms: [sentence] }
}

test "a draft takes a new book's terms, and a signed estimate keeps its own" {
  var screen = Screen.in_folder(sample_estimate(["iOS"]), :paperwork)
  screen.app.estimate.set_terms(fixtures.usual_terms)
  screen.press("w")
  screen.reopen_with(book_with_terms("Invoices are due in 30 days."))
  screen.press("r")
  expect screen.shows("The terms in the proposal change.")
  screen.press("ysy")
  expect screen.shows("Total $11,340.00") and screen.shows("proposal.txt differs")
  expect screen.app.estimate.terms == fixtures.usual_terms

  screen.press("wsy")
  expect screen.shows("Signed $11,340.00")
  expect file_text("proposal.txt")
    .contains("Terms\n-----\nInvoices are due in 30 days.\n\nAccepted by")

  screen.reopen()
  var later = book_with_terms("Invoices are due in 14 days.")
  rate_update.offer(edit screen.app, later)
  expect screen.app.book_offer is none

  later.features.push(rate_book.Choice { name: "Polls" })
  screen.app.estimate.take_book(later)
  expect screen.app.estimate.book.terms == ["Invoices are due in 30 days."]
}
