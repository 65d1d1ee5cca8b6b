// Replaces a client's folder while it's open, so that its lock no longer keeps a second copy out.
import io
import sim
import system { FakeDisk }
import tasks
import ./app { App }
import ./fixtures { sample_estimate }
import ./folder { finished_files }
import ./money { Price }
import ./screen { Screen, end }
import ./storage

with Fs, Disk, FileInfo, FileControl = FakeDisk.new()

fn with_ios_saved() -> Screen {
  var screen = Screen.in_folder(sample_estimate(["iOS"]))
  screen.wait_for_save()
  screen
}

fn replace_folder() {
  originals = finished_files()
  io.remove_tree("aside")
  io.rename("acme", "aside")
  io.make_folders("acme")
  for name, contents in originals { io.save("acme/{name}", contents) }
}

test "a signing by a second copy survives whatever the first does next, and the first says why" {
  var first = with_ios_saved()
  replace_folder()
  var second = Screen.reopened()
  second.toggle(["Analytics"])
  second.press("3sy")
  signed = finished_files()

  first.press(each("b20,000\r", "3w", "3sy", "b20,000\r3w"))
  first.wait_for_save()
  expect Screen.reopened().app.estimate == second.app.estimate and finished_files() == signed
  expect second.shows("Signed $11,500.00") and first.shows("Not signed")
  expect first.shows("Not saved: estimate.json was changed by another copy")
    and first.app.is_unsaved()
}

test "a folder that's replaced by an exact copy is saved to as before" {
  var first = with_ios_saved()
  replace_folder()
  first.toggle(["French"])
  first.wait_for_save()
  expect not first.shows("Not saved") and Screen.reopened().app.estimate.total() == 12_930
}

test "an estimate.json that has gone is saved again" {
  var first = with_ios_saved()
  io.remove("acme/estimate.json")
  first.press("b20,000\r")
  first.wait_for_save()
  expect Screen.reopened().app.estimate == first.app.estimate
}

test "a copy that was refused saves once its own folder is back" {
  var first = with_ios_saved()
  io.rename("acme", "aside")
  if each(false, true) {
    io.make_folders("acme")
    io.save("acme/estimate.json", "something else")
  }

  first.press("b20,000\r")
  first.wait_for_save()
  expect first.shows("Not saved")

  io.remove_tree("acme")
  io.rename("aside", "acme")
  first.wait_for_save()
  expect not first.shows("Not saved") and Screen.reopened().app.estimate == first.app.estimate
}

test "a hand edit of one byte stops the saving and the signing until it's taken out" {
  var screen = with_ios_saved()
  saved = estimate_file()
  edited = concat([saved, "\n"])
  io.save("acme/estimate.json", edited)
  screen.toggle(["Analytics"])
  screen.press("3sy")
  screen.wait_for_save()
  expect screen.shows("Not saved") and screen.shows("Not written") and screen.shows("Not signed")
  expect io.list_names("acme") == ["estimate.json"] and estimate_file() == edited

  io.save("acme/estimate.json", saved)
  screen.wait_for_save()
  expect not screen.shows("Not saved")
  screen.press("sy")
  expect screen.shows("Signed $11,500.00")
}

table Action | keys: Str {
  tick       | "1{end} "
  budget     | "b9000\r"
  undo       | "u"
  write      | "3w"
  sign       | "3sy"
  complete   | "4 y"
}

type Who = Int where 0 <= it <= 1

// With `fault`, the disk fails once, after that many changes.
type Event =
  | act(Who, Action)
  | act_with_fault(Who, Action, fault: Fault)
  | reopen(Who)
  | replace_folder
  | edit_by_hand
  | restore_first_estimate

type Fault = Int where 0 <= it <= 15
type Events = List<Event> where it.size <= 10

// A copy of the program, with what estimate.json held when it last read or changed it.
type Running { screen: Screen, seen: List<u8> }

fn estimate_file() -> List<u8> { io.read("acme/estimate.json") }

fn start() -> Running { Running { screen: Screen.reopened(), seen: estimate_file() } }

fn act(edit running: Running, action: Action, faults: [Int]) {
  (before, is_behind) = (finished_files(), estimate_file() != running.seen)
  Fs.failing_changes = copy faults
  running.screen.press(action.keys)
  running.screen.wait_for_save()
  Fs.failing_changes = []
  if is_behind { expect finished_files() == before } else { running.seen = estimate_file() }
}

test "a copy changes no file after another has saved, and otherwise saves even after a fault" (
  events: Events,
) {
  io.make_folders("acme")
  first_estimate =
    fixtures.estimate_of(["Web"]).to_json().replace(`"client": ""`, `"client":"Acme"`)
  io.save("acme/estimate.json", first_estimate)
  var copies = [start(), start()]
  for event in events {
    match event {
      :act(who, action) => act(edit copies[who], action, [])
      :act_with_fault(who, action, fault) => act(edit copies[who], action, [fault])
      :reopen(who) => copies[who] = start()
      :replace_folder => replace_folder()
      :edit_by_hand => io.save("acme/estimate.json", estimate_file().replace("Acme", "Acme Ltd"))
      :restore_first_estimate => io.save("acme/estimate.json", first_estimate)
    }
  }

  for edit running in copies {
    is_behind = estimate_file() != running.seen
    running.screen.app.estimate.client += " plc"
    act(edit running, :budget, [])
    expect running.screen.shows("Not saved") == is_behind
    expect is_behind or Screen.reopened().app.estimate == running.screen.app.estimate
  }
}

// Returns whether the copy has saved this budget.
fn saves_budget(opened: App, budget: Price) -> Bool {
  var app = copy opened
  app.estimate.budget = budget
  storage.save_changes("acme", edit app) catch _ { return false }
  true
}

test "if two copies save at the same moment, one that says it has saved isn't erased" {
  opened = with_ios_saved().app
  (is_first_saved, is_second_saved) = simulate(() => {
    tasks.all(() => saves_budget(opened, 100), () => saves_budget(opened, 200))
  })

  budget = Screen.reopened().app.estimate.budget
  expect (not is_first_saved or budget == 100) and (not is_second_saved or budget == 200)
}

fn try_to_write(opened: App) {
  var app = copy opened
  _ = storage.write_document("acme", edit app, fixtures.today()) catch _ { return }
}

// Adds Analytics, and returns the proposal if that's then written and signed.
fn try_to_sign(opened: App) -> Text? {
  var app = copy opened
  app.estimate.toggle("Analytics")
  _ = storage.write_document("acme", edit app, fixtures.today()) catch _ { return none }
  _ = storage.sign("acme", edit app, fixtures.today()) catch _ { return none }
  io.read_text("acme/proposal.txt") catch _ { none }
}

test "a copy that's held up as it writes a document doesn't replace one that's signed meanwhile" {
  opened = with_ios_saved().app
  if each(false, true) { io.save("acme/proposal.txt", "an earlier proposal") }
  (_, signed) = simulate(() => tasks.all(() => try_to_write(opened), () => try_to_sign(opened)))
  if signed is some(text) {
    expect io.read_text("acme/proposal.txt") == text and text.contains("Price: $11,500.00")
    expect Screen.reopened().app.estimate.signed()?.total == 11_500
  }
}
