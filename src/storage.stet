// Keeps an estimate and its documents in the client's folder.
import io
import time { Date }
import ./app { App }
import ./documents { Document }
import ./estimate { Estimate }

// Returns none if the folder has no estimate yet.
pub fn load(folder: Path) -> Estimate? {
  source = io.read("{folder}/estimate.json") catch io.Error { reason: :missing, .. } { return none }
  Estimate.from_json(source)
}

pub fn save_changes(folder: Path, edit app: App) {
  if app.is_unsaved() { save(folder, app.estimate, edit app.saved) }
}

fn save(folder: Path, estimate: Estimate, edit saved: Estimate?) {
  claim if succeeds { io.save returned _ and identical(saved, some(estimate)) }
  claim if fails { saved is none }

  // A save that fails may still have replaced the file.
  saved = none
  io.save("{folder}/estimate.json", estimate.to_json())
  saved = estimate
}

// Writes the document that the client would sign next.
pub fn write_document(folder: Path, edit app: App, today: Date) {
  claim identical(app.estimate, old app.estimate)
  claim if succeeds { save_document returned _ }

  // **A signed document is never written over.** It's the one after those that the file has signed.
  claim before save_document(_, document) {
    last save(_, written, _) returned _
      and document.file_name == documents.file_name(written.versions.size)
  }

  // After a signing that failed, the file may say that this document is signed. Saving first takes
  // that back, so the file never calls a document signed once it has been written over.
  save(folder, app.estimate, edit app.saved)
  save_document(folder, documents.next(app.estimate, today))
}

fn save_document(folder: Path, document: Document) {
  claim if succeeds { io.save returned _ }

  io.save("{folder}/{document.file_name}", document.text)
}

// Records that the client has signed. The screen only hears of it once both files are on the disk.
pub fn sign(folder: Path, edit app: App, today: Date) {
  require app.estimate.obstacle() is none

  claim before save(_, estimate, _) {
    estimate.versions.size == (old app.estimate).versions.size or write_document returned _
  }

  claim if succeeds {
    app.estimate.versions.size == (old app.estimate).versions.size + 1
  }

  claim if succeeds {
    last save(_, written, _) returned _ and identical(written, app.estimate)
  }

  claim if fails { identical(app.estimate, old app.estimate) }

  write_document(folder, edit app, today)
  var signed = copy app.estimate
  signed.sign(today) catch _ { panic("there's no obstacle") }
  save(folder, signed, edit app.saved)
  app.estimate = signed
}
