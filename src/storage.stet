// Keeps an estimate and its documents in the client's folder.
import io
import ./app { App }
import ./documents { Document }
import ./estimate { Estimate }

// Returns none if the folder has no estimate yet.
pub fn load(folder: Path) -> Estimate? {
  source = io.read("{folder}/estimate.json") catch io.Error { reason: :missing, .. } { return none }
  Estimate.from_json(source)
}

pub fn save_changes(folder: Path, edit app: App) {
  if not app.is_unsaved() { return }

  // A save that fails may still have replaced the file.
  app.saved = none
  io.save("{folder}/estimate.json", app.estimate.to_json())
  app.saved = app.estimate
}

pub fn write_document(folder: Path, document: Document) {
  io.save("{folder}/{document.file_name}", document.text)
}
