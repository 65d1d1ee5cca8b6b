// These tests run the real main on a fake terminal. Time is simulated, so waiting takes no time.
import sockets { FakeSignals }
import system { FakeDisk, FakeEnv, FakeLog, FakeStdin, FakeStdout }
import tasks
import unix { FakeTerminal }
import ./fixtures { book_json, estimate_of }
import ./money
import ./screen { down }

fn disk_with_rates() -> FakeDisk {
  var disk = FakeDisk.new()
  disk.files["rates.json"] = copy book_json.bytes
  disk
}

with Env = FakeEnv { vars: Map(), arguments: ["acme", "--rates", "rates.json"] },
  Fs, Disk, FileInfo, FileControl = disk_with_rates(),
  Log = FakeLog.new(),
  Signals = FakeSignals.new(),
  Stdin = FakeStdin { input: [], stays_open: true },
  Stdout, Console = FakeStdout.new(),
  Terminal = FakeTerminal.new()

test "q quits, and the terminal is put back" {
  // If the q were lost, the program would rightly keep running.
  run_as_written()
  Stdin.after(1s, " ")
  Stdin.after(2s, "q")
  expect main() == 0 and Terminal.mode is :normal
  expect Stdout.out.contains("Total")
}

test "Ctrl-C isn't a success" {
  run_as_written()
  Stdin.after(1s, "\x03")
  expect main() == 130
}

test "the terminal is put back after SIGTERM" {
  run_as_written()  // If the signal were lost, the program would rightly keep running.
  Signals.after(1s, :term)
  _ = main()
  expect Terminal.mode is :normal and Signals.exit_signal == :term
}

test "it says so if there's no terminal" {
  Terminal.attached = false
  expect main() == 1 and Log.lines.any(line => line.contains("can't use the terminal"))
}

test "the last key is saved, however the program ends" {
  run_as_written()
  Stdin.after(1s, each(" q", " \x03", " "))
  Signals.after(1010ms, :term)
  _ = main()
  expect storage.load("acme")?.estimate == estimate_of(["iOS"])
}

test "an estimate that can't be saved is printed at the end" {
  run_as_written()
  Fs.free_bytes = 0
  Stdin.after(1s, " ")
  Stdin.after(2s, "q")
  expect main() == 1
  expect Stdout.out.contains("Not saved") and Stdout.out.contains(estimate_of(["iOS"]).to_json())
}

test "a file that isn't an estimate is left alone" {
  run_as_written()
  Fs.files["acme/estimate.json"] = copy "notes".bytes
  expect main() == 1 and Fs.files["acme/estimate.json"] == "notes"
  expect Log.lines.any(line => line.contains("estimate.json can't be used"))
}

test "a rate book with a mistake stops the program" {
  run_as_written()
  Fs.files["rates.json"] = book_json.replace(`["map"]`, `["nap"]`).into_bytes()
  expect main() == 1
  expect Log.lines == [`scope: the rate book has a mistake: no work has the id "nap"`]
}

test "an estimate is saved within a fifth of a second, even while keys keep coming" {
  run_as_written()
  Stdin.after(1s, " ")
  for at in 1..20 { Stdin.after(1s + 30ms * at, down) }
  Stdin.after(2s, "q")
  (_, found) = tasks.all(
    () => main(),
    () => {
      _ = tasks.sleep(1210ms)
      storage.load("acme")?.estimate
    },
  )

  expect found == estimate_of(["iOS"])
}

test "a save that fails is tried again" {
  run_as_written()
  Fs.free_bytes = 0
  Stdin.after(1s, " ")
  Stdin.after(4s, "q")
  (_, found) = tasks.all(
    () => main(),
    () => {
      _ = tasks.sleep(2s)
      Fs.free_bytes = 1_000_000
      _ = tasks.sleep(210ms)
      storage.load("acme")?.estimate
    },
  )

  expect Stdout.out.contains("Not saved") and found == estimate_of(["iOS"])
}

test "q is a success once a hand edit that stopped the saving has been taken out" {
  run_as_written()
  Stdin.after(1s, "cAcme\r")
  Stdin.after(3s, " 3sy")
  Stdin.after(5s, "syq")
  (exit_code, _) = tasks.all(
    () => main(),
    () => {
      _ = tasks.sleep(2s)
      saved = io.read_text("acme/estimate.json")
      io.save("acme/estimate.json", saved + "\n")
      _ = tasks.sleep(2s)
      io.save("acme/estimate.json", saved)
    },
  )

  expect Stdout.out.contains("Not saved") and exit_code == 0
  expect storage.load("acme")?.estimate.versions.size == 1
}

test "an estimate that's opened with other rates keeps its own until r takes them" {
  run_as_written()
  Fs.files["acme/estimate.json"] = estimate_of(["Web"]).to_json().into_bytes()
  Fs.files["rates.json"] = book_json.replace(`"Developer": 10`, `"Developer": 20`).into_bytes()
  (keys, total) = each(("q", 1000), ("rnq", 1000), ("ryq", 2000))
  Stdin.after(1s, keys)
  expect main() == 0 and storage.load("acme")?.estimate.total() == money.Money(total)
}
