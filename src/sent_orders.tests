// Bills payments and completes work while a change order is with the client.
import io
import system { FakeDisk }
import ./fixtures { sample_estimate, usual_terms }
import ./screen { Screen }
import ./terms { Terms }

with Fs, Disk, FileInfo, FileControl = FakeDisk.new()

const warning = "would have to be written and sent again"

// iOS and Chat are signed for, and change-1.txt adds or drops the feature.
fn with_order_for(feature: Str, chosen: Terms) -> Screen {
  io.make_folders("acme")
  var screen = Screen.new(sample_estimate(["iOS", "Chat"], chosen), (80, 24))
  screen.press("3sy")
  screen.toggle([feature])
  screen.press("w")
  screen
}

// Opens the question for a row of the screen that has this key.
fn ask_about(edit screen: Screen, key: Str, row: Str) {
  screen.press(key)
  screen.select(row)
  screen.press(" ")
}

test "billing says first if it would spoil the change order that was sent" {
  var screen = with_order_for("Analytics", Terms { stages: usual_terms.stages })
  ask_about(edit screen, "5", "Deposit")
  expect screen.shows("change-1.txt") and screen.shows(warning)
  screen.press("n3sy")
  expect screen.shows("Signed change-1.txt as it was sent") and screen.shows("Signed $36,570.00")

  ask_about(edit screen, "5", "Deposit")
  expect screen.shows("It's billed at $10,971.00") and not screen.shows(".txt")
}

test "completing work says so too, but only for work that the order would credit" {
  var screen = with_order_for("Chat", Terms {})
  expect screen.shows("change -$25,070.00")
  ask_about(edit screen, "4", "Kick-off and planning")
  expect screen.shows("Is this work completed?") and not screen.shows(".txt")
  screen.press("y")
  ask_about(edit screen, "4", "Live connection")
  expect screen.shows("change-1.txt") and screen.shows(warning)
  screen.press("n3sy")
  expect screen.shows("Signed change-1.txt as it was sent") and screen.shows("Signed $10,500.00")
}
