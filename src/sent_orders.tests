// Bills payments and completes work while a change order is with the client.
import io
import system { FakeDisk }
import ./app { App }
import ./documents
import ./fixtures { Pick, sample_estimate, usual_terms }
import ./folder { file_text }
import ./screen { Screen, down, escape, home }
import ./terms { Terms }

with Fs, Disk, FileInfo, FileControl = FakeDisk.new()

const warning = "would have to be written and sent again"

// iOS and Chat are signed for, and change-1.txt adds or drops the feature.
fn with_order_sent_for(feature: Str, chosen: Terms) -> Screen {
  var screen = Screen.in_folder(sample_estimate(["iOS", "Chat"], chosen))
  screen.press("3sy")
  screen.toggle([feature])
  screen.press("w")
  screen
}

// Opens the question for a row of the screen that has this key.
fn ask_about(edit screen: Screen, key: Str, row: Str) {
  screen.press(key)
  screen.select(row)
  screen.press(" ")
}

test "billing says first if it would spoil the change order that was sent" {
  var screen = with_order_sent_for("Analytics", Terms { stages: usual_terms.stages })
  ask_about(edit screen, "5", "Deposit")
  expect screen.shows("change-1.txt") and screen.shows(warning)
  screen.press("n3sy")
  expect screen.shows("Signed change-1.txt as it was sent") and screen.shows("Signed $36,570.00")

  ask_about(edit screen, "5", "Deposit")
  expect screen.shows("It's billed at $10,971.00") and not screen.shows(".txt")
}

test "completing work says so too, but only for work that the order would credit" {
  var screen = with_order_sent_for("Chat", Terms {})
  expect screen.shows("change -$25,070.00")
  ask_about(edit screen, "4", "Kick-off and planning")
  expect screen.shows("Is this work completed?") and not screen.shows(".txt")
  screen.press("y")
  ask_about(edit screen, "4", "Live connection")
  expect screen.shows("change-1.txt") and screen.shows(warning)
  screen.press("n3sy")
  expect screen.shows("Signed change-1.txt as it was sent") and screen.shows("Signed $10,500.00")
}

test "completing screens only spoils an order once it's more than the order keeps" {
  var screen = Screen.meeting(["iOS"])
  screen.select("Simple screens")
  screen.press("\r4\r3sy1\r2\r3w")
  sent = file_text("change-1.txt")
  expect screen.shows("change -$1,190.00")
  ask_about(edit screen, "4", "Design simple screens")
  screen.press("2\r")
  expect screen.shows("Is this work completed?") and not screen.shows(".txt")
  screen.press("y 3\r")
  expect screen.shows("change-1.txt") and screen.shows(warning)

  screen.press("y3sy")
  expect screen.shows("change -$970.00") and screen.shows("change-1.txt differs")
  screen.press("wsy")
  expect file_text("change-1.old-1.txt") == sent and screen.shows("Signed $11,910.00")
}

// Finds out by trying it, on a copy of the app. It leaves the folder as it was.
fn can_sign_the_file(app: App) -> Bool {
  if not io.exists("acme/{documents.next_file_name(app.estimate)}") { return false }
  saved = io.read("acme/estimate.json")
  var trial = Screen.new(app.estimate)
  trial.app.saved = app.saved
  trial.press("3sy")
  io.save("acme/estimate.json", saved)
  trial.app.estimate.versions.size > app.estimate.versions.size
}

// The last three open a question, which is answered yes.
type Event =
  | toggle(Pick)
  | write
  | sign
  | wait_a_day
  | edit_by_hand
  | bill(Row)
  | complete(Row)
  | complete_one_screen

type Row = Int where 0 <= it <= 7
type Events = List<Event> where it.size <= 8

fn expect_fair_warning(edit screen: Screen) {
  if screen.app.pending is none { return screen.press(escape) }
  name = documents.next_file_name(screen.app.estimate)
  (names_file, warns) = (screen.shows(name), screen.shows(warning))
  could_sign = can_sign_the_file(screen.app)
  screen.press("y")
  is_spoiled = could_sign and not can_sign_the_file(screen.app)
  expect names_file == is_spoiled and warns == is_spoiled
}

// It begins by writing a change order for one choice.
fn expect_fair_warnings(first_change: Pick, events: [Event]) {
  var screen = Screen.in_folder(fixtures.signed_estimate(["Web", "Chat"], 3, usual_terms))
  screen.wait_for_save()
  opening: List<Event> = [:toggle(first_change), :write]
  for event in opening + events {
    name = documents.next_file_name(screen.app.estimate)
    match event {
      :toggle(pick) => screen.app.estimate.toggle(pick.choice)
      :write => screen.press("3w")
      :sign => screen.press("3sy")
      :wait_a_day => screen.today = screen.today.plus_days(1) else panic("that's a date")
      :edit_by_hand => io.append_lines("acme/{name}", "Agreed.\n")
      :bill(row) => screen.press("5{home}{down.repeat(2 + row % 4)} ")
      :complete(row) => screen.press("4{home}{down.repeat(row)} ")
      :complete_one_screen => screen.press("4{home}{down} 1\r")
    }

    expect_fair_warning(edit screen)
  }
}

test "a question names the file just when a yes stops it from being signed" (
  first_change: Pick,
  events: Events,
) {
  expect_fair_warnings(first_change, events + [:complete_one_screen, :complete(2), :bill(0)])
}

test "that holds for each choice that an order changes, and after each kind of event" {
  questions: List<Event> = [:complete(0), :complete_one_screen, :complete(2), :bill(0), :bill(1)]
  between: Event = each(:wait_a_day, :edit_by_hand, :toggle(:web), :sign)
  expect_fair_warnings(each(Pick.all), [between] + questions)
}
