// scope FOLDER [--rates FILE]
//
// A questionnaire that prices an app's features, with shared groundwork counted once.
import cli
import io
import screen_io { ScreenIo }
import system
import terminal
import zone
import extra/term_ui as ui
import ./app { App }
import ./estimate { InvalidEstimate, Estimate }
import ./rate_book { InvalidBook }
import ./rate_update
import ./storage
import ./view

// Prices an app's features, with shared groundwork counted once. FOLDER holds one client's estimate
// and documents, and is made if it's missing.
data Options {
  folder: cli.File,
  rates: cli.File?,  // the agency's rate book. Without it, a new estimate uses a sample
}

Options is cli.Cli { folder as "FOLDER", rates as "--rates FILE" }

// Nothing can sign or write a file without going through storage's rules.
claim never uses Estimate.sign except [storage.sign]

claim never uses storage.save_document except [storage.write_document]

claim never uses files except [
  files.read,
  io.make_folders,
  io.lock,
  io.sync,
  storage.keep_copy,
  storage.save,
  storage.save_document,
]

// How long the program has to finish after a signal such as SIGTERM.
const time_to_stop = 5s

type Failure { message: LogLine }

fn open(folder: Path, book: rate_book.RateBook?) -> App {
  if storage.load(folder) is some(saved) {
    var app = copy saved
    if book is some(given) { rate_update.offer(edit app, given) }
    return app
  }

  if book is some(given) { return App { estimate: Estimate.new(given) } }
  App {
    estimate: Estimate.new(rate_book.sample()),
    notice: "These are sample rates. To use your own, start with --rates FILE.",
  }
}

// Takes over the terminal, runs the view until it ends, and then puts the terminal back.
fn run_on_screen(edit app: App, folder: Path) -> ui.Ending {
  local = zone.local(system.time_zone()) catch e {
    fail Failure { message: "can't tell the date: {e}" }
  }

  (ending, received) = terminal.full_screen(time_to_stop, screen => with ScreenIo = screen.io() {
    ui.run(
      edit app,
      ui.Options { uses_alt: false },
      (edit draft, edit provider) => with ui.View = edit provider {
        view.show(edit draft, folder, local.to_local(Clock.now()).date)
      },
    )
  }) catch e {
    fail Failure { message: "can't use the terminal: {e}" }
  }

  // If a signal stopped the program, it exits by that signal once main has returned.
  if received is some(signal) { Signals.exit_with_signal(signal) }
  ending
}

fn save_or_print(edit app: App, folder: Path) {
  storage.save_changes(folder, edit app) catch e {
    Console.print(app.estimate.to_json())
    fail Failure { message: "can't save the estimate, so it's printed above: {e}" }
  }
}

fn run(options: Options) -> ui.Ending {
  book = if options.rates is some(file) {
    some(rate_book.parse(io.read_text(file.path())))
  } else {
    none
  }

  folder = options.folder.path()
  io.make_folders(folder)
  _lock = io.lock("{folder}/", 0s) catch io.Error { reason: :busy, .. } {
    fail Failure { message: "that estimate is already open somewhere else" }
  }

  var app = open(folder, book)
  ending = run_on_screen(edit app, folder)
  save_or_print(edit app, folder)
  ending
}

pub fn main() -> u8 {
  options = cli.read<Options>("scope") catch e { return cli.report(e) }
  ending = run(options) catch e {
    message: LogLine = match e {
      Failure(failure) => failure.message
      io.Error(error) => "{error}"
      InvalidBook(book) => "the rate book has a mistake: {system.unquoted_line(book.reason)}"
      InvalidEstimate(file) => "estimate.json can't be used: {system.unquoted_line(file.reason)}"
    }

    return io.report(1, "scope: {message}")
  }

  match ending {
    :quit => 0
    :interrupted => 130  // as a shell reports Ctrl-C
  }
}
