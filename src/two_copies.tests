// Runs two copies of the real main on one simulated machine.
import tasks
import extra/tui
import server/scenarios { HostProcess, becomes_true, start_command }
import ./main

fn shows(program: HostProcess, text: Str) -> Bool {
  becomes_true(5s, () => {
    var pane = tui.Pane.new(80, 24, 0)
    _ = pane.push(program.terminal_output().bytes)
    pane.frame(0).text().contains(text)
  })
}

test "a second copy is kept out, and carries on once the first is killed" with scenarios {
  scenarios.run(main.main, autostart: false, () => {
    first = start_command("acme", has_terminal: true)
    expect shows(first, "These are sample rates")
    first.type_text(" ")
    expect start_command("acme", has_terminal: true).wait_for_exit(5s) == 1

    _ = tasks.sleep(1s)
    first.signal(:kill)
    _ = first.wait_for_exit(5s)
    expect shows(start_command("acme", has_terminal: true), "[x] iOS")
  })
}
