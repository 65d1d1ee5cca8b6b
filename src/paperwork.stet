// The screen that shows the client's next document, writes it and records its signing.
import time { Date }
import unicode
import extra/term_ui as ui
import ./app { App }
import ./confirm
import ./documents
import ./estimate { Estimate }
import ./storage { DocumentDiffers, Outcome }
import ./undo

pub fn show(edit app: App, folder: Path, today: Date) {
  if app.estimate.signed() is not none and not app.estimate.has_changes() {
    return history(app.estimate)
  }

  document = documents.next(app.estimate, today)
  lines = document.text.lines()
  ui.panel(
    document.file_name,
    () => ui.scroll_list("document", lines.size, at => ui.text(lines[at])),
  )
  if ui.is_pressed(:char('w'), help: "write the file") and is_ready(edit app) {
    write(edit app, folder, today)
  }

  if ui.is_pressed(:char('s'), help: "sign") and is_ready(edit app) { app.pending = :sign }
  if app.estimate.has_changes() and ui.is_pressed(:char('d'), help: "discard") {
    app.pending = :discard_changes
  }

  if app.pending == :sign { ask_to_sign(edit app, folder, today) }
  if app.pending == :discard_changes { ask_to_discard(edit app) }
}

fn ask_to_sign(edit app: App, folder: Path, today: Date) {
  price = app.estimate.format(app.estimate.total())
  explanation =
    "This fixes the price at {price}. Later changes are priced against it, at the same rates."

  if confirm.ask(edit app, "Has the client signed?", explanation) and is_ready(edit app) {
    file_name = documents.next_file_name(app.estimate)

    // allow(slow-guard): it runs once, when the producer agrees.
    app.notice = describe(storage.sign(folder, edit app, today), file_name, folder) catch e {
      match e {
        DocumentDiffers(_) =>
          "{file_name} differs from this. Nothing is signed. Press w to write it again."
        else => "Not written: {e}"
      }
    }
  }
}

fn ask_to_discard(edit app: App) {
  if confirm.ask(edit app, "Discard the changes?", "The form goes back to the signed answers.") {
    undo.step(edit app, "discarding the changes", (edit estimate) => estimate.discard_changes())
  }
}

fn history(estimate: Estimate) {
  var rows = List<List<Text>>()
  for at, version in estimate.versions {
    rows.push(["{version.date}", documents.file_name(at), estimate.format(version.total)])
  }

  ui.panel("Signed versions", gap: 1, padding: (1, 1), () => {
    ui.text("To price a change, alter the answers on the form.")
    ui.scroll("versions", () => ui.text(unicode.format_table(rows, [:left, :left, :right])))
  })
}

// Returns whether there's a document to put to the client, and tells the producer why if not.
fn is_ready(edit app: App) -> Bool {
  refusal = app.estimate.obstacle() else return true
  app.notice = refusal.message
  false
}

fn write(edit app: App, folder: Path, today: Date) {
  file_name = documents.next_file_name(app.estimate)
  app.notice = describe(
    storage.write_document(folder, edit app, today),
    file_name,
    folder,
  ) catch e {
    "Not written: {e}"
  }
}

fn describe(outcome: Outcome, file_name: Str, folder: Path) -> Text {
  match outcome {
    :written => "Wrote {file_name} in {folder.display()}."
    :replaced(kept_as) =>
      "Wrote {file_name} in {folder.display()}.\nThe old one is kept as {kept_as}."
    :left_as_sent => "Signed {file_name} as it was sent."
  }
}
