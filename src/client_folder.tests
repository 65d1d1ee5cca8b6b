// Changes the form and the folder at random, and checks what w and s then do to the documents.
import io
import system { FakeDisk }
import ./documents
import ./fixtures { Pick, estimate_of }
import ./screen { Screen }

with Fs, Disk, FileInfo, FileControl = FakeDisk.new()

type Step =
  | toggle(Pick)
  | rename_client
  | offer_map
  | wait_a_day
  | add_to_line(u8)
  | add_bytes(List<u8>)
  | delete_document
  | write
  | sign

type Steps = List<Step> where it.size <= 12

// Every file in the folder but the estimate.
fn papers() -> Map<Text, List<u8>> {
  names = io.list_names("acme").filter(name => name != "estimate.json")
  Map.of(names, name => (name, io.read("acme/{name}")))
}

fn next_name(screen: Screen) -> Text { documents.file_name(screen.app.estimate.versions.size) }

fn edit_by_hand(name: Str, change: fn(List<u8>) -> List<u8>) {
  io.save("acme/{name}", change(papers().get(name) else []))
}

fn with_note(text: [u8], line: u8) -> List<u8> {
  var lines = text.utf8_lossy().split('\n').map(part => "{part}")
  at = line % lines.size
  lines[at] += " (agreed)"
  lines.join("\n").into_bytes()
}

fn take_step(edit screen: Screen, step: Step) {
  match step {
    :toggle(pick) => screen.app.estimate.toggle(pick.choice)
    :rename_client => screen.app.estimate.client += " Ltd"
    :offer_map => screen.app.estimate.toggle_optional("Map")
    :wait_a_day => screen.today = screen.today.plus_days(1) else panic("that's a date")
    :add_to_line(line) => edit_by_hand(next_name(screen), text => with_note(text, line))
    :add_bytes(bytes) => edit_by_hand(next_name(screen), text => text + bytes)
    :delete_document => io.remove("acme/{next_name(screen)}")
    :write => screen.press("w")
    :sign => screen.press("sy")
  }
}

// A proposal or a change order has just been sent.
fn screen_with_document(is_change: Bool) -> Screen {
  io.make_folders("acme")
  var screen = Screen.new(estimate_of(["Web", "French"]))
  screen.press("cAcme\r3")
  if is_change {
    screen.press("sy")
    screen.app.estimate.toggle("Chat")
  }

  screen.press("w")
  screen
}

test "signing succeeds just when the folder has no document or the right one, and leaves it alone" (
  is_change: Bool,
  steps: Steps,
) {
  var screen = screen_with_document(is_change)
  for step in steps + [:sign] {
    (before, name, earlier) = (copy screen.app.estimate, next_name(screen), papers())
    take_step(edit screen, step)
    if step is not :sign { continue }

    days = fixtures.today().through(screen.today)
    is_right = earlier.get(name) is not some(sent)
      or days.any(day => documents.next(before, day).text.bytes == sent)
    var expected = copy earlier
    if is_right and before.obstacle() is none {
      expect screen.app.estimate.versions.size == before.versions.size + 1
      expect screen.app.estimate.signed()?.answers == before.answers
      _ = expected.get_or_insert(name, documents.next(before, screen.today).text.into_bytes())
    } else {
      expect screen.app.estimate == before
    }

    expect papers() == expected
  }
}
