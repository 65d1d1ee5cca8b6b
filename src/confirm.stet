// Asks before doing something that can't be undone, or that changes a lot at once.
import extra/term_ui as ui
import ./app { App }
import ./documents
import ./estimate { Estimate }
import ./storage

// Draws the question, and returns true when the producer agrees. Either answer closes it.
pub fn ask(edit app: App, title: Str, explanation: Str) -> Bool {
  var agrees = false
  ui.dialog("confirm", title, width: :fixed(60), gap: 1, () => {
    ui.text(explanation)
    agrees = ui.is_pressed(:char('y'), help: "yes")
    declines = ui.is_pressed(:char('n'), help: "no") or ui.is_pressed(:escape)
    if agrees or declines { app.pending = none }
    ui.key_help()
  })

  agrees
}

// Asks before recording a completion or a billing, which can't be undone. It says if that would
// spoil a change order that has been sent, and records it if the producer agrees.
pub fn ask_to_record(
  edit app: App,
  folder: Path,
  title: Str,
  explanation: Str,
  record: fn(edit Estimate),
) {
  var text = "{explanation}"
  if storage.would_spoil(folder, app.estimate, record) {
    text += "\n\n{documents.next_file_name(app.estimate)} could no longer be signed.\n"
      + "It would have to be written and sent again."
  }

  if ask(edit app, title, text) { record(edit app.estimate) }
}
