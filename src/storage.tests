import sim
import system { FakeDisk, FakeLog }
import ./fixtures { estimate_of, today }
import ./money

with Fs, Disk, FileInfo, FileControl = FakeDisk.new(), Log = FakeLog.new()

test "whatever fails, the file holds the old estimate or the new, and the new if it's called saved" {
  io.make_folders("acme")
  var app = App { estimate: estimate_of(["Web"]) }
  save_changes("acme", edit app)

  app.estimate.toggle("Chat")
  is_unsaved = simulate(() => sim.with_crashes(() => {
    var running = copy app
    save_changes("acme", edit running) catch _ {}
    running.is_unsaved()
  }))

  Disk.restart(Sim.below(9))

  found = load("acme")?.estimate
  expect found == app.estimate or (is_unsaved and found == estimate_of(["Web"]))
}

test "a save that succeeds after one that failed outlasts a power cut" {
  io.make_folders("acme")
  var app = App { estimate: estimate_of(["Web"]) }
  save_changes("acme", edit app)

  app.estimate.toggle("Chat")
  Fs.failing_changes = [each(0..12)]
  save_changes("acme", edit app) catch _ {}
  Fs.failing_changes = []
  save_changes("acme", edit app)

  Disk.restart(each(0..9))
  expect load("acme")?.estimate == app.estimate
}

test "an estimate.json that's a link is opened and saved through it" {
  io.make_folders("acme")
  io.save("acme/2027.json", estimate_of(["Web"]).to_json())
  file_details.make_symlink("2027.json", "acme/estimate.json")
  var app = load("acme") else panic("it was saved")
  app.estimate.toggle("Chat")
  save_changes("acme", edit app)
  expect io.read_text("acme/2027.json") == app.estimate.to_json()
}

fn sign_or_write_again(edit app: App) -> Outcome {
  sign("acme", edit app, today()) catch DocumentDiffers(_) {
    _ = write_document("acme", edit app, today())
    sign("acme", edit app, today())
  }
}

// Adds a feature and signs for it. It logs the number of each version that the screen would show.
fn sign_for(feature: Str, edit app: App) {
  app.estimate.answer(feature, 1)
  if app.estimate.obstacle() is not none { return }
  _ = sign_or_write_again(edit app) catch _ { return }
  Log.line("{app.estimate.versions.size}")
}

test "whatever fails, a signing that was shown is kept, and each version has its own document" {
  io.make_folders("acme")
  var first = App { estimate: estimate_of(["Web"]) }
  first.estimate.client = "Acme"
  save_changes("acme", edit first)

  simulate(() => sim.with_crashes(() => {
    saved = load("acme") catch _ { none } else return
    var app = copy saved

    // If a signing fails, the next one writes the same file with another price.
    for feature in ["Chat", "Shop"] { sign_for(feature, edit app) }
  }))

  Disk.restart(Sim.below(9))

  versions = load("acme")?.estimate.versions else panic("the estimate is lost")
  expect Log.lines.all(line => line.to_int() is some(shown) and shown <= versions.size)
  for at, version in versions {
    price = money.format(version.total, "$")
    text = io.read_text("acme/{documents.file_name(at)}")
    expect text.contains(if at == 0 { "Total: {price}" } else { "{price}\n\nAccepted by" })
  }
}

test "a document that was signed as it was sent outlasts a power cut" {
  io.make_folders("acme")
  var app = App { estimate: fixtures.sample_estimate(["iOS"]) }
  sent = documents.next(app.estimate, today()).text
  io.save("acme/proposal.txt", sent, durable: false)
  expect sign("acme", edit app, today()) == :left_as_sent

  Disk.restart(each(0..9))
  expect load("acme")?.estimate == app.estimate and io.read_text("acme/proposal.txt") == sent
}

// Whether some file in the folder has just this text.
fn has_text(text: Str) -> Bool {
  Fs.files.any((path, contents) => path.ends_with(".txt") and contents == text.bytes)
}

test "whatever fails, writing and signing lose no text that was in the folder" {
  io.make_folders("acme")
  io.save("acme/proposal.txt", "my terms")
  io.save("acme/proposal.old-1.txt", "my notes")

  always(
    () => has_text("my terms") and has_text("my notes"),
    () => {
      simulate(() => sim.with_crashes(() => {
        var app = App { estimate: estimate_of(["Web"]) }
        app.estimate.client = "Acme"
        sign_for("Chat", edit app)
      }))

      Disk.restart(Sim.below(9))
    },
  )
}
