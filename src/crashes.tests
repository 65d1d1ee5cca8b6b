// Runs the real main on a simulated machine, where it's killed or meets a second copy of itself.
import tasks
import extra/tui
import server/scenarios { HostProcess, power_loss, read_file, start_command }
import ./estimate { Estimate }
import ./main
import ./screen { end }

// This looks far more often than the program saves, so that a kill can come before the next save.
fn shows(program: HostProcess, text: Str) -> Bool {
  var pane = tui.Pane.new(80, 24, 0), seen = 0
  for _ in 0..100 {
    output = program.terminal_output()
    if output.size > seen {
      _ = pane.push(output.bytes[seen..])
      seen = output.size
      if pane.frame(0).text().contains(text) { return true }
    }

    if program.exit_code() is not none { return false }
    _ = tasks.sleep(20ms)
  }

  false
}

test "a second copy is kept out, and carries on once the first is killed" with scenarios {
  scenarios.run(main.main, autostart: false, () => {
    first = start_command("acme", has_terminal: true)
    expect shows(first, "These are sample rates")
    first.type_text(" ")
    expect start_command("acme", has_terminal: true).wait_for_exit(5s) == 1

    _ = tasks.sleep(1s)
    first.signal(:kill)
    _ = first.wait_for_exit(5s)
    expect shows(start_command("acme", has_terminal: true), "[x] iOS")
  })
}

test "a kill just after the screen says Signed doesn't lose the signing" with scenarios {
  scenarios.run(main.main, autostart: false, () => {
    first = start_command("acme", has_terminal: true)
    first.type_text(" cAcme\r3sy")
    expect shows(first, "Signed $10,500.00")
    first.signal(:kill)
    _ = first.wait_for_exit(5s)
    proposal = read_file("acme/proposal.txt") else ""
    expect proposal.contains("Price: $10,500.00")

    second = start_command("acme", has_terminal: true)
    expect shows(second, "Signed $10,500.00")
    second.type_text("{end} 3w")
    expect shows(second, "Wrote change-1.txt") and read_file("acme/proposal.txt") == proposal
  })
}

test "with a kill, a power cut or a bad disk at any write, Signed means signed" with scenarios {
  scenarios.run(main.main, autostart: false, () => {
    first = start_command("acme", has_terminal: true)
    first.type_text(" cAcme\r3s")
    expect shows(first, "Has the client signed?")
    _ = tasks.sleep(1s)

    was_shown = simulate(() => {
      first.type_text("y")
      shows(first, "Signed $10,500.00")
    })

    power_loss()
    saved = read_file("acme/estimate.json") else panic("the estimate is lost")
    is_signed = Estimate.from_json(saved).signed() is not none
    expect is_signed or not was_shown
    expect not is_signed or scenarios.holds(read_file("acme/proposal.txt"), "Total: $10,500.00")
  })
}
