// Replaces a client's folder while it's open, so that its lock no longer keeps a second copy out.
import io
import system { FakeDisk }
import ./fixtures { sample_estimate }
import ./screen { Screen }

with Fs, Disk, FileInfo, FileControl = FakeDisk.new()

// The first copy has saved an estimate with iOS ticked, and is still open.
fn first_copy() -> Screen {
  io.make_folders("acme")
  var screen = Screen.new(sample_estimate(["iOS"]), (80, 24))
  screen.wait_for_save()
  screen
}

fn files() -> Map<Text, List<u8>> {
  Map.of(io.list_names("acme"), name => (name, io.read("acme/{name}")))
}

fn replace_folder() {
  originals = files()
  io.remove_tree("aside")
  io.rename("acme", "aside")
  io.make_folders("acme")
  for name, contents in originals { io.save("acme/{name}", contents) }
}

test "a signing by a second copy survives whatever the first does next, and the first says why" {
  var first = first_copy()
  replace_folder()
  var second = Screen.reopened()
  second.toggle(["Analytics"])
  second.press("3sy")
  signed = files()

  first.press(each("b20,000\r", "3w", "3sy", "b20,000\r3w"))
  first.wait_for_save()
  expect Screen.reopened().app.estimate == second.app.estimate and files() == signed
  expect second.shows("Signed $11,500.00") and first.shows("Not signed")
  expect first.shows("Not saved: estimate.json was changed by another copy")
    and first.app.is_unsaved()
}

test "a folder that's replaced by an exact copy is saved to as before" {
  var first = first_copy()
  replace_folder()
  first.toggle(["French"])
  first.wait_for_save()
  expect not first.shows("Not saved") and Screen.reopened().app.estimate.total() == 12_930
}
