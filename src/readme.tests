// Runs README.md's worked example, with the rate book and the keys that it gives.
import system { FakeDisk }
import ./estimate { Estimate }
import ./fixtures { single_spaced }
import ./folder { file_text }
import ./rate_book
import ./screen { Screen, down, up }

with Fs, Disk, FileInfo, FileControl = FakeDisk.new()

const readme: Str = embed "../README.md"

fn north_studio_estimate() -> Estimate {
  (_, some(rest)) = readme.cut_text("```json") else panic("README.md has no rate book")
  Estimate.new(rate_book.parse(rest.cut_text("```").0))
}

table keys_for(name: Str) -> Str {
  "Enter" => "\r"
  "Space" => " "
  "Up"    => up
  "Down"  => down
  else    => name
}

fn in_backticks(cell: Str) -> List<Text> {
  parts = cell.split('`').list()
  List.filled_by(parts.size / 2, at => "{parts[2 * at + 1]}")
}

test "the worked example runs as it's shown" {
  (_, some(rest)) =
    readme.cut_text("The screen then shows |\n|-|-|-|\n") else panic("README.md has no example")
  var screen = Screen.in_folder(north_studio_estimate())
  for row in rest.cut_text("\n\n").0.lines() {
    cells = row.split('|').list()
    for name in in_backticks(cells[2]) { screen.press(keys_for(name)) }
    for text in in_backticks(cells[3]) { expect screen.shows(text) }
  }

  change = single_spaced(file_text("change-1.txt"))
  expect change.contains("This change -£3,600.00")
  expect change.contains("still needed") and change.contains("User accounts £2,700.00 Sign-in")
}

test "dropping Sign-in saves nothing until Chat has gone too" {
  var screen = Screen.in_folder(north_studio_estimate())
  screen.press("cAcme\r")
  screen.toggle(["iOS", "Android", "Chat", "Sign-in"])
  screen.select("Forms")
  screen.press("\r3\r")
  expect screen.shows("Total £6,975.00")
  expect screen.shows("Chat drop -£3,600.00") and screen.shows("Sign-in drop £0.00")
  screen.toggle(["Chat"])
  expect screen.shows("Total £3,375.00") and screen.shows("Sign-in drop -£2,700.00")
}
