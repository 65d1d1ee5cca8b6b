// Runs the North Studio rate book, as README.md gives it.
import system { FakeDisk }
import ./estimate { Estimate }
import ./rate_book
import ./screen { Screen }

with Fs, Disk, FileInfo, FileControl = FakeDisk.new()

const readme: Str = embed "../README.md"

fn north_studio_estimate() -> Estimate {
  (_, some(rest)) = readme.cut_text("```json") else panic("README.md has no rate book")
  Estimate.new(rate_book.parse(rest.cut_text("```").0))
}

test "dropping Sign-in saves nothing until Chat has gone too" {
  var screen = Screen.in_folder(north_studio_estimate())
  screen.press("cAcme\r")
  screen.toggle(["iOS", "Android", "Chat", "Sign-in"])
  screen.select("Forms")
  screen.press("\r3\r")
  expect screen.shows("Total £6,975.00")
  expect screen.shows("Chat drop -£3,600.00") and screen.shows("Sign-in drop £0.00")
  screen.toggle(["Chat"])
  expect screen.shows("Total £3,375.00") and screen.shows("Sign-in drop -£2,700.00")
}
