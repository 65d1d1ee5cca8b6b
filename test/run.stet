// Types into the built program, PROGRAM, on a terminal of its own.
import exec
import io
import net
import tasks
import extra/tui

const up = "\x1b[A"
const down = "\x1b[B"
const home = "\x1b[H"
const end = "\x1b[F"

// Plays the program's output on `screen`, which is a terminal emulator, until that shows `text`.
fn wait_for(terminal: net.Conn, edit screen: tui.Pane, text: Str) {
  while not screen.frame(0).text().contains(text) {
    output = tasks.limit_waits(10s, () => terminal.next()) catch _ { none }
    _ = screen.push(output else panic("it didn't show {text}, but {screen.frame(0).text()}"))
  }
}

// Each exchange is some keys to type, and the text that they should bring up.
fn type_and_wait(terminal: net.Conn, edit screen: tui.Pane, exchanges: [(Str, Str)]) {
  for (keys, text) in exchanges {
    terminal.add(keys.bytes)
    wait_for(terminal, edit screen, text)
  }
}

fn run_session(command: Command, exchanges: [(Str, Str)]) {
  _ = run_interrupted(command, exchanges, () => {}, [], 0)
}

// Calls `meanwhile` between the two lists of exchanges, and returns what's printed after the last.
fn run_interrupted<E>(
  command: Command,
  exchanges: [(Str, Str)],
  meanwhile: fn() fails E,
  later_exchanges: [(Str, Str)],
  exit_code: Int,
) -> Text {
  options = exec.Start {
    input: :terminal,
    output: :terminal,
    rows: 24,
    columns: 80,
    input_permit: exec.any_input(),
  }

  :started(child) = exec.start(command, options) else panic("it didn't start")
  terminal = Exec.stream(child, :input) else panic("it has no terminal")
  var screen = tui.Pane.new(80, 24, 0)
  wait_for(terminal, edit screen, "Total")
  type_and_wait(terminal, edit screen, exchanges)
  meanwhile()
  type_and_wait(terminal, edit screen, later_exchanges)
  terminal.add("q".bytes)

  // Read to the end, since it can't end while the terminal's buffer is full.
  var printed = List<u8>()
  while tasks.limit_waits(10s, () => terminal.next()) is some(output) { printed.extend(output) }
  if not (exec.wait_for_end(child) is :exited(code) and code == exit_code) {
    panic("it didn't exit with {exit_code}")
  }

  printed.utf8_lossy()
}

// Three sittings with one client, each of which carries on from the last.
fn follow_a_job(program: Setting) {
  // Sign for iOS and Analytics, and complete the work for Analytics.
  run_session("{program} acme", [
    (" ", "[x] iOS"),
    ("{end} cAcme\r3sy", "Signed $11,500.00"),
    ("4{end} y", "Completed so far: $1,000.00"),
  ])

  // Later, dropping it saves nothing.
  run_session("{program} acme", [("{end} ", "change $0.00"), ("3w", "Wrote change-1.txt")])
  if not io.read_text("acme/change-1.txt").contains("because it's completed") {
    panic("the change order doesn't list the completed work")
  }

  // Terms that were added by hand stop the signing, and are kept when it's written again.
  with_terms = io.read_text("acme/change-1.txt") + "Payment is due in 30 days.\n"
  io.save("acme/change-1.txt", with_terms)
  run_session("{program} acme", [
    ("3sy", "change-1.txt differs"),
    ("w", "kept as change-1.old-1.txt"),
    ("sy", "Signed change-1.txt as it was sent"),
  ])

  if io.read_text("acme/change-1.old-1.txt") != with_terms { panic("the terms are lost") }
}

// Its work comes to a trillion for each screen, which is the most that a book may have.
const dearest_book = `
  {"agency": "Dear", "currency": "$", "hourly_rates": {"A": 1000000000000},
    "screens": [{"name": "Forms", "needs": ["form"]}], "terms": ["Invoices are due in 30 days."],
    "work": [{"id": "form", "name": "Form", "role": "A", "hours": 1, "per_screen": "Forms"}]}
  `

// The largest total, with the most tax and stages, is billed in part and then dropped.
fn bill_the_largest_total(program: Setting) {
  io.save("dearest.json", dearest_book)
  run_session("{program} dearest --rates dearest.json", [
    ("\r9999\r5{down}\r100\r", "Total $19,998,000,000,000,000.00"),
    ("aFirst\r93\r" + "aNext\r1\r".repeat(7), "$18,598,140,000,000,000.00"),
    ("cAcme\r3sy5{down} y", "Billed so far: $18,598,140,000,000,000.00"),
  ])

  run_session("{program} dearest", [
    ("\r0\r5{end}", "-$18,598,140,000,000,000.00"),
    ("3sy5 y", "Billed so far: $0.00"),
  ])

  if not io.read_text("dearest/proposal.txt").contains("due in 30 days") {
    panic("the proposal doesn't have the book's terms")
  }
}

// Once iOS has been saved, this moves the folder aside and puts a copy in its place.
fn replace_folder(folder: Path) {
  file: Path = "{folder}/estimate.json"
  for _ in 0..500 {
    if io.exists(file) and io.read_text(file).contains(`"iOS": 1`) { break }
    _ = tasks.sleep(20ms)
  }

  // A save is over once an update has had its turn.
  io.update(file, found => copy (found else panic("it wasn't saved")))
  io.rename(folder, "{folder}.old")
  io.make_folders(folder)
  io.copy_file("{folder}.old/estimate.json", file)
}

// A second copy gets in and signs, and the first then neither saves nor writes.
fn sign_in_a_replaced_folder(program: Setting) {
  var proposal = ""
  printed = run_interrupted(
    "{program} shared",
    [("cAcme\r ", "[x] iOS")],
    () => {
      replace_folder("shared")
      run_session("{program} shared", [("{end} 3sy", "Signed $11,500.00")])
      proposal = io.read_text("shared/proposal.txt")
    },
    [("b20,000\r", "Not saved: estimate.json was changed"), ("3w", "Not written")],
    exit_code: 1,
  )

  if not printed.contains(`"budget": 20000.00`) { panic("the estimate isn't printed") }
  run_session("{program} shared", [("", "Signed $11,500.00")])
  if io.read_text("shared/proposal.txt") != proposal { panic("the signed proposal has changed") }
}

// With no second copy, the first saves as before.
fn carry_on_in_a_replaced_folder(program: Setting) {
  _ = run_interrupted(
    "{program} copied",
    [("cAcme\r ", "[x] iOS")],
    () => replace_folder("copied"),
    [(down.repeat(4) + " ", "[x] French")],
    exit_code: 0,
  )

  run_session("{program} copied", [("", "Total $12,930.00")])
}

// Repeats the JSON, with # as its number and ^ as an earlier one.
fn numbered(count: Size, item: Str) -> Text {
  List.filled_by(count, i => item.replace("#", "{i}").replace("^", "{i / 2}")).join(",")
}

// Far larger than an agency's book: 300 features on 4 platforms, each built on an earlier feature.
fn large_book() -> Text {
  platforms = numbered(4, `{"name": "Platform #"}`)
  features = numbered(300, `{"name": "Feature #", "needs": ["#"]}`)
  work = numbered(
    300,
    `{"id": "#", "name": "Work #", "role": "A", "hours": 1, "per": ["platform"], "needs": ["^"]}`,
  )

  """
    \{"agency": "Large", "currency": "$", "hourly_rates": \{"A": 100},
      "platforms": [{platforms}], "features": [{features}], "work": [{work}]}
    """
}

// The estimate is signed, and then refuses a book in which one id has changed.
fn sign_with_many_features(program: Setting) {
  io.save("large.json", large_book())
  run_session("{program} large --rates large.json", [
    (" {end} ", "Total $1,000.00"),
    ("o{up}".repeat(8) + "2", "256 combinations"),
    ("{end}\r", "Total $0.00"),
    ("{home}\rcLarge\r3sy4", "Completed so far"),
  ])

  io.save("renamed.json", large_book().replace(`"299"`, `"last"`))
  run_session("{program} large --rates renamed.json", [("", `"299" to "last"`)])
}

// 120 features, each with a check for every one of 4 platforms and 40 languages.
fn multilingual_book() -> Text {
  platforms = numbered(4, `{"name": "Platform #"}`)
  languages = numbered(40, `{"name": "Language #"}`)
  features = numbered(120, `{"name": "Feature #", "needs": ["#"]}`)
  work = numbered(
    120,
    `{"id": "#", "name": "#", "role": "A", "hours": 1, "per": ["platform", "language"], "needs": ["^"]}`,
  )

  """
    \{"agency": "Large", "currency": "$", "hourly_rates": \{"A": 100}, "platforms": [{platforms}],
      "languages": [{languages}], "other_language_needs": [], "features": [{features}],
      "work": [{work}]}
    """
}

// Every screen keeps up with the keys. The limit leaves room for a slow machine.
fn keep_up_with_many_languages(program: Setting) {
  io.save("languages.json", multilingual_book())
  start = Clock.monotonic()
  run_session("{program} languages --rates languages.json", [
    (" " + down.repeat(4) + " {end} ", "Total $800.00"),
    ("o{up}".repeat(4) + "2", "16 combinations"),
    ("1" + "o{up}".repeat(4) + "2", "256 combinations"),
    (down.repeat(5) + "{end}\r", "Total $0.00"),
    ("{home}\rcA\r3sy4", "Completed so far"),
    ("5", "No payment stages"),
  ])

  elapsed = Clock.monotonic() - start
  if elapsed > 45s { panic("the session took {elapsed}") }
}

// With the largest book, 100 steps are taken back, and the first of them changed the book.
fn take_back_a_hundred_steps(program: Setting) {
  io.save("undone.json", multilingual_book())

  // Keys that come together are drawn together, so these go to Progress, which is quick to draw.
  budgets = "b1\rb2\r".repeat(16)
  run_session("{program} undone --rates undone.json", [
    (" {end} lUrdu\r4", "Once the client has signed"),
    (budgets + "b3\r", "Budget $3.00"),
    (budgets + "b4\r", "Budget $4.00"),
    (budgets + "b5\r", "Budget $5.00"),
    ("u".repeat(100), "Took back adding Urdu."),
  ])

  if io.read_text("undone/estimate.json").contains("Urdu") { panic("the language is still saved") }
  run_session("{program} undone", [("{end}u", "nothing to take back"), ("", "[x] Feature 119")])
}

// Each scenario has its own folder and writes its own rate book, so they can run in any order.
fn main() {
  program = Env.get("PROGRAM") else panic("PROGRAM isn't set")
  follow_a_job(program)
  bill_the_largest_total(program)
  sign_in_a_replaced_folder(program)
  carry_on_in_a_replaced_folder(program)
  sign_with_many_features(program)
  keep_up_with_many_languages(program)
  take_back_a_hundred_steps(program)
}
