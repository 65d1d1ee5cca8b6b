// The screen that shows the client's next document, writes it and records its signing.
import time { Date }
import unicode
import extra/term_ui as ui
import ./app { App }
import ./confirm
import ./documents
import ./estimate { Estimate }
import ./storage

pub fn show(edit app: App, folder: Path, today: Date) {
  if app.estimate.signed() is not none and not app.estimate.has_changes() {
    return history(app.estimate)
  }

  document = documents.next(app.estimate, today)
  lines = document.text.lines()
  ui.panel(
    document.file_name,
    () => ui.scroll_list("document", lines.size, at => ui.text(lines[at])),
  )
  if ui.is_pressed(:char('w'), help: "write the file") { _ = write(edit app, folder, document) }
  if ui.is_pressed(:char('s'), help: "sign") {
    if app.estimate.obstacle() is some(refusal) {
      app.notice = refusal.message
    } else {
      app.pending = :sign
    }
  }

  if app.estimate.has_changes() and ui.is_pressed(:char('d'), help: "discard") {
    app.pending = :discard_changes
  }

  if app.pending == :sign { ask_to_sign(edit app, folder, document, today) }
  if app.pending == :discard_changes { ask_to_discard(edit app) }
}

fn ask_to_sign(edit app: App, folder: Path, document: documents.Document, today: Date) {
  price = app.estimate.format(app.estimate.total())
  explanation =
    "This fixes the price at {price}. Later changes are priced against it, at the same rates."

  // The document is written first, so that the file is always the version that was signed.
  if confirm.ask(edit app, "Has the client signed?", explanation)
      and write(edit app, folder, document) {
    app.estimate.sign(today) catch _ { panic("an estimate that can be written can be signed") }
  }
}

fn ask_to_discard(edit app: App) {
  if confirm.ask(edit app, "Discard the changes?", "The form goes back to the signed answers.") {
    app.estimate.discard_changes()
  }
}

fn history(estimate: Estimate) {
  var rows = List<List<Text>>()
  for at, version in estimate.versions {
    rows.push(["{version.date}", documents.file_name(at), estimate.format(version.total)])
  }

  ui.panel("Signed versions", gap: 1, padding: (1, 1), () => {
    ui.text("To price a change, alter the answers on the form.")
    ui.scroll("versions", () => ui.text(unicode.format_table(rows, [:left, :left, :right])))
  })
}

// Returns whether the document was written, and tells the producer either way.
fn write(edit app: App, folder: Path, document: documents.Document) -> Bool {
  if app.estimate.obstacle() is some(refusal) {
    app.notice = refusal.message
    return false
  }

  storage.write_document(folder, document) catch e {
    app.notice = "Not written: {e}"
    return false
  }

  app.notice = "Wrote {document.file_name} in {folder.display()}."
  true
}
