import io
import system { FakeDisk }
import ./fixtures { estimate_of }
import ./screen { Screen }

with Fs, Disk, FileInfo, FileControl = FakeDisk.new()

fn screen_for_acme(choices: [Str]) -> Screen {
  io.make_folders("acme")
  var screen = Screen.new(estimate_of(choices))
  screen.press("cAcme\r3")
  screen
}

test "w writes the proposal that's on the screen" {
  var screen = screen_for_acme(["Web", "Chat"])
  expect screen.shows("Price: $6,400.00")
  screen.press("w")
  expect screen.shows("Wrote proposal.txt")
  expect io.read_text("acme/proposal.txt").contains("Price: $6,400.00")
}

test "a proposal needs a client and a platform" {
  var screen = Screen.new(estimate_of(["Chat"]))
  screen.press("3w")
  expect screen.shows("Press c to name the client")
  screen.press("cAcme\rw")
  expect screen.shows("Tick a platform") and Fs.files.is_empty()
}

test "it says so if the file can't be written" {
  var screen = screen_for_acme(["Web"])
  Fs.free_bytes = 0
  screen.press("w")
  expect screen.shows("Not written")
}
