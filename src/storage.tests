import sim
import system { FakeDisk }
import ./fixtures { estimate_of }

with Fs, Disk, FileInfo, FileControl = FakeDisk.new()

test "whatever fails, the file holds the old estimate or the new, and the new if it's called saved" {
  io.make_folders("acme")
  var app = App { estimate: estimate_of(["Web"]) }
  save_changes("acme", edit app)

  app.estimate.toggle("Chat")
  is_unsaved = simulate(() => sim.with_crashes(() => {
    var running = copy app
    save_changes("acme", edit running) catch _ {}
    running.is_unsaved()
  }))

  Disk.restart(Sim.below(9))

  found = load("acme")
  expect found == app.estimate or (is_unsaved and found == estimate_of(["Web"]))
}
