// Changes the form and the folder at random, and checks what w and s then do to the documents.
import io
import system { FakeDisk }
import ./app { App }
import ./documents
import ./fixtures { Pick, acme_estimate, estimate_of }
import ./folder { papers }
import ./screen { Screen }

with Fs, Disk, FileInfo, FileControl = FakeDisk.new()

type Event =
  | toggle(Pick)
  | rename_client
  | offer_map
  | wait_a_day
  | add_to_line(u8)
  | add_bytes(List<u8>)
  | delete_document
  | add_own_copy(CopyNumber)
  | lose_estimate
  | write
  | sign

type CopyNumber = Int where 1 <= it <= 3
type Events = List<Event> where it.size <= 12

fn next_name(screen: Screen) -> Text { documents.next_file_name(screen.app.estimate) }

fn copy_name(name: Str, number: Int) -> Text { name.replace(".txt", ".old-{number}.txt") }

fn edit_by_hand(name: Str, change: fn(List<u8>) -> List<u8>) {
  io.save("acme/{name}", change(papers().get(name) else []))
}

fn with_note(text: [u8], line: u8) -> List<u8> {
  var lines = text.utf8_lossy().split('\n').map(part => "{part}")
  at = line % lines.size
  lines[at] += " (agreed)"
  lines.join("\n").into_bytes()
}

fn play(edit screen: Screen, event: Event) {
  match event {
    :toggle(pick) => screen.app.estimate.toggle(pick.choice)
    :rename_client => screen.app.estimate.client += " Ltd"
    :offer_map => screen.app.estimate.toggle_optional("Map")
    :wait_a_day => screen.today = screen.today.plus_days(1) else panic("that's a date")
    :add_to_line(line) => edit_by_hand(next_name(screen), text => with_note(text, line))
    :add_bytes(bytes) => edit_by_hand(next_name(screen), text => text + bytes)
    :delete_document => io.remove("acme/{next_name(screen)}")
    :add_own_copy(number) => io.save("acme/{copy_name(next_name(screen), number)}", "my own")
    :lose_estimate => {
      io.remove("acme/estimate.json")
      screen.app = App { estimate: estimate_of(["iOS"]) }
      screen.press("cAcme\r3")
    }
    :write => screen.press("w")
    :sign => screen.press("sy")
  }
}

// A proposal or a change order has just been sent.
fn screen_with_document(is_change: Bool) -> Screen {
  var screen = Screen.in_folder(acme_estimate(["Web", "French"]), :paperwork)
  if is_change {
    screen.press("sy")
    screen.app.estimate.toggle("Chat")
  }

  screen.press("w")
  screen
}

test "signing succeeds just when the folder has no document or the right one, and leaves it alone" (
  is_change: Bool,
  events: Events,
) {
  var screen = screen_with_document(is_change)
  for event in events + [:sign] {
    (before, name, earlier) = (copy screen.app.estimate, next_name(screen), papers())
    play(edit screen, event)
    if event is not :sign { continue }

    days = fixtures.today().through(screen.today)
    is_right = earlier.get(name) is not some(sent)
      or days.any(day => documents.next(before, day).text.bytes == sent)
    var expected = copy earlier
    if is_right and before.obstacle() is none {
      expect screen.app.estimate.versions.size == before.versions.size + 1
      expect screen.app.estimate.signed()?.answers == before.answers
      _ = expected.get_or_insert(name, documents.next(before, screen.today).text.into_bytes())
    } else {
      expect screen.app.estimate == before
    }

    expect papers() == expected
  }
}

test "w keeps what it replaces under the lowest free number, and changes no other file" (
  is_change: Bool,
  events: Events,
) {
  var screen = screen_with_document(is_change)
  for event in events + [:write] {
    (name, earlier) = (next_name(screen), papers())
    play(edit screen, event)
    if event is not :write { continue }

    var expected = copy earlier
    if screen.app.estimate.obstacle() is none {
      expected[name] = documents.next(screen.app.estimate, screen.today).text.into_bytes()
    }

    if earlier.get(name) is some(replaced) and replaced != expected[name] {
      var number = 1
      while earlier.has(copy_name(name, number)) { number += 1 }
      expected[copy_name(name, number)] = replaced
      expect screen.shows(copy_name(name, number))
    }

    expect papers() == expected
  }
}
