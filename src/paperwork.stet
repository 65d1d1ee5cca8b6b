// The screen that shows the client's next document, and writes it.
import time { Date }
import extra/term_ui as ui
import ./app { App }
import ./documents
import ./storage

pub fn show(edit app: App, folder: Path, today: Date) {
  document = documents.next(app.estimate, today)
  lines = document.text.lines()
  ui.panel(
    document.file_name,
    () => ui.scroll_list("document", lines.size, at => ui.text(lines[at])),
  )
  if ui.is_pressed(:char('w'), help: "write the file") { _ = write(edit app, folder, document) }
}

// Returns whether the document was written, and tells the producer either way.
fn write(edit app: App, folder: Path, document: documents.Document) -> Bool {
  if app.estimate.obstacle() is some(refusal) {
    app.notice = refusal.message
    return false
  }

  storage.write_document(folder, document) catch e {
    app.notice = "Not written: {e}"
    return false
  }

  app.notice = "Wrote {document.file_name} in {folder.display()}."
  true
}
