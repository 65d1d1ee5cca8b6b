// Runs the interface with no terminal, for the tests of each screen.
import io
import time { Date }
import extra/term_ui as ui
import extra/tui { Frame }
import ./app { App, Tab }
import ./estimate { Estimate }
import ./fixtures { single_spaced }
import ./rate_book { RateBook }
import ./rate_update
import ./storage
import ./view

pub const up = "\x1b[A"
pub const down = "\x1b[B"
pub const left = "\x1b[D"
pub const home = "\x1b[H"
pub const end = "\x1b[F"
pub const page_down = "\x1b[6~"
pub const escape = "\x1b"

pub data Screen { app: App, session: ui.Session, today: Date = fixtures.today() }

// This has no folder, so it suits a test that saves and writes nothing.
pub fn Screen.new(take estimate: Estimate, size: (Int, Int) = (100, 30)) -> Screen {
  Screen { app: App { estimate }, session: ui.Session.new(size) }
}

// Makes the client's folder, and shows the estimate at 80 by 24. Nothing has been saved yet, and
// there's nothing for `u` to take back.
pub fn Screen.in_folder(take estimate: Estimate, tab: Tab = :form) -> Screen {
  io.make_folders("acme")
  var screen = Screen.new(estimate, (80, 24))
  screen.press("{tab.key}")
  screen
}

// Begins a new estimate at the sample rates. It names Acme and ticks the choices by their keys, so
// each is a step for `u`.
pub fn Screen.meeting(choices: [Str]) -> Screen {
  var screen = Screen.in_folder(Estimate.new(rate_book.sample()))
  screen.press("cAcme\r")
  screen.toggle(choices)
  screen
}

// Opens the estimate that's in the folder.
pub fn Screen.reopened() -> Screen {
  Screen { app: storage.load("acme") else panic("it was saved"), session: ui.Session.new((80, 24)) }
}

// Quits, opens the estimate again, and goes back to the screen that it was on.
pub fn Screen.reopen(edit self) {
  tab = @app.tab
  storage.save_changes("acme", edit @app)
  self = Screen.reopened()
  @press("{tab.key}")
}

// The same, with --rates naming this book.
pub fn Screen.reopen_with(edit self, book: RateBook) {
  @reopen()
  rate_update.offer(edit @app, book)
}

pub fn Screen.render(edit self) -> Frame {
  @session.render((edit provider) => with ui.View = edit provider {
    view.show(edit @app, "acme", @today)
  })
}

pub fn Screen.press(edit self, keys: Str) {
  @session.send_keys(keys)
  _ = @render()
}

pub fn Screen.wait_for_save(edit self) {
  _ = @render()
  @session.advance(200ms)
  _ = @render()
}

// Looks for the text, counting each run of spaces on the screen as one.
pub fn Screen.shows(edit self, text: Str) -> Bool { single_spaced(@render().text()).contains(text) }

pub fn Screen.selection(edit self) -> Text { ui.highlighted_text(@render()) }

// Moves to the first row that has this text.
pub fn Screen.select(edit self, text: Str) {
  @press(home)
  for _ in 0..50 {
    if @selection().contains(text) { return }
    @press(down)
  }

  panic("no row has {text}")
}

// Presses Space on each of these choices, and goes back to the screen that it was on.
pub fn Screen.toggle(edit self, choices: [Str]) {
  tab = @app.tab
  @press("1")
  for choice in choices {
    @select(choice)
    @press(" ")
  }

  @press("{tab.key}")
}
