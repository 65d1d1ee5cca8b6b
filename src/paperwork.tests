import io
import system { FakeDisk }
import ./fixtures { estimate_of }
import ./screen { Screen }

with Fs, Disk, FileInfo, FileControl = FakeDisk.new()

fn screen_for_acme(choices: [Str]) -> Screen {
  io.make_folders("acme")
  var screen = Screen.new(estimate_of(choices))
  screen.press("cAcme\r3")
  screen
}

test "w writes the proposal that's on the screen" {
  var screen = screen_for_acme(["Web", "Chat"])
  expect screen.shows("Price: $6,400.00")
  screen.press("w")
  expect screen.shows("Wrote proposal.txt")
  expect io.read_text("acme/proposal.txt").contains("Price: $6,400.00")
}

test "a proposal needs a client and a platform" {
  var screen = Screen.new(estimate_of(["Chat"]))
  screen.press("3w")
  expect screen.shows("Press c to name the client")
  screen.press("cAcme\rw")
  expect screen.shows("Tick a platform") and Fs.files.is_empty()
}

test "it says so if the file can't be written" {
  var screen = screen_for_acme(["Web"])
  Fs.free_bytes = 0
  screen.press("w")
  expect screen.shows("Not written")
}

test "signing asks first, and leaves the signed version in the file" {
  var screen = screen_for_acme(["Web"])
  screen.press("wsn1 3")
  expect screen.shows("Not signed")
  screen.press("sy")
  expect screen.shows("Signed $1,100.00") and screen.shows("2027-01-08 proposal.txt $1,100.00")
  expect io.read_text("acme/proposal.txt").contains("Price: $1,100.00")
}

test "nothing is signed unless its document is written" {
  var screen = screen_for_acme(["Web"])
  Fs.free_bytes = 0
  screen.press("sy")
  expect screen.shows("Not written") and screen.shows("Not signed")
}

test "a change is priced against the latest signed version, and can be discarded" {
  var screen = screen_for_acme(["Web"])
  screen.press("sy1 ")
  proposal = io.read_text("acme/proposal.txt")
  expect screen.shows("Signed $1,000.00, change +$100.00")
  screen.press("3sy1 ")
  expect screen.shows("Signed $1,100.00, change -$100.00")
  screen.press("3dy")
  expect screen.shows("Total $1,100.00") and screen.shows("change-1.txt $1,100.00")
  expect io.read_text("acme/proposal.txt") == proposal
}
