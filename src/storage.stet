// Keeps an estimate and its documents in the client's folder.
import file_details
import io
import time { Date }
import ./app { App, SavedFile }
import ./documents { Document }
import ./estimate { Estimate }

// What writing or signing did to the document's file.
pub type Outcome = written | replaced(kept_as: Text) | left_as_sent

// The file isn't the document for the answers on the form.
pub data DocumentDiffers {}

// The file holds other text, which couldn't be kept, or was kept and then couldn't be replaced.
pub data NotReplaced { reason: Text }

pub NotReplaced is Shown {
  fn text(self) -> Text { @reason }
}

// estimate.json isn't what this copy last read or saved.
pub data ChangedElsewhere {}

pub ChangedElsewhere is Shown {
  fn text(self) -> LogLine {
    "estimate.json was changed by another copy of the program, or by hand"
  }
}

// The folder's lock doesn't keep a second copy out once the folder has been replaced, so copies
// take turns at each file. This is how long one waits for its turn.
const max_wait = 1s

// Returns none if the folder has no estimate yet.
pub fn load(folder: Path) -> App? {
  contents = try read_estimate(folder)
  estimate = Estimate.from_json(contents)
  App { estimate, saved: SavedFile { estimate, contents } }
}

pub fn save_changes(folder: Path, edit app: App) {
  if app.is_unsaved() { save(folder, app.estimate, edit app.saved) }
}

fn save(folder: Path, estimate: Estimate, edit saved: SavedFile) {
  claim if succeeds {
    io.update returned _ and identical(saved.estimate, some(estimate))
  }

  claim if fails { saved.estimate is none }

  saved.estimate = none
  contents = estimate.to_json().into_bytes()
  io.update("{folder}/estimate.json", wait: max_wait, found => {
    reconcile_or_fail(found, edit saved)
    saved.attempt = contents
    copy contents
  }) catch io.Error(e) {
    // A save that fails may still have replaced the file. If this can't tell, the next save will.
    reconcile_or_fail(read_estimate(folder), edit saved) catch _ {}
    fail e
  }

  saved = SavedFile { estimate, contents }
}

fn read_estimate(folder: Path) -> List<u8>? {
  io.read("{folder}/estimate.json") catch io.Error { reason: :missing, .. } { none }
}

// Brings `saved` up to date with what was found in estimate.json, which settles any attempt to
// save. If that isn't this copy's own, it marks the estimate unsaved and fails. A missing file has
// nothing to lose, so it passes.
fn reconcile_or_fail(found: [u8]?, edit saved: SavedFile) {
  if found is some(contents) {
    if saved.contents != contents and saved.attempt != contents {
      saved.estimate = none
      fail ChangedElsewhere {}
    }

    saved.contents = copy contents
  }

  saved.attempt = none
}

// Writes the document that the client would sign next.
pub fn write_document(folder: Path, edit app: App, today: Date) -> Outcome {
  claim identical(app.estimate, old app.estimate)
  claim if succeeds { save_document returned _ }

  // **A signed document is never written over.** It's the one after those that the file has signed.
  claim before save_document(_, document, _) {
    last save(_, written, _) returned _
      and document.file_name == documents.file_name(written.versions.size)
  }

  // **No text is lost.** A file that has other text is only replaced once it has been copied.
  claim before save_document(_, document, _) {
    any read_document(_, name) returned found {
      name == document.file_name
        and (found is not some(earlier)
          or earlier == document.text.bytes
          or keep_copy(file_name: name) returned _)
    }
  }

  // After a signing that failed, the file may say that this document is signed. Saving first takes
  // that back, so the file never calls a document signed once it has been written over.
  save(folder, app.estimate, edit app.saved)
  document = documents.next(app.estimate, today)
  kept_as = keep_if_different(folder, document) catch e {
    fail NotReplaced { reason: "the old {document.file_name} can't be kept: {e}" }
  }

  save_document(folder, document, edit app.saved) catch e {
    copy_name = kept_as else fail e
    fail NotReplaced { reason: "{e}. The old one is kept as {copy_name}." }
  }

  if kept_as is some(copy_name) { :replaced(copy_name) } else { :written }
}

// Returns the name of the copy, or none if the document would replace no other text.
fn keep_if_different(folder: Path, document: Document) -> Text? {
  earlier = try read_document(folder, document.file_name)
  if earlier == document.text.bytes { none } else { keep_copy(folder, document.file_name) }
}

// Copies the file to the first free name, and returns that. The copy is on the disk by then.
fn keep_copy(folder: Path, file_name: Str) -> Text {
  claim if succeeds { file_details.copy_new returned _ }
  claim never uses files except [files.read, file_details.copy_new]

  var number = 1
  while io.exists("{folder}/{documents.copy_name(file_name, number)}") { number += 1 }
  name = documents.copy_name(file_name, number)
  file_details.copy_new("{folder}/{file_name}", "{folder}/{name}")
  name
}

fn save_document(folder: Path, document: Document, edit saved: SavedFile) {
  claim if succeeds { io.update returned _ }

  io.update("{folder}/{document.file_name}", wait: max_wait, _ => {
    // Another copy may have signed this document since the estimate was saved.
    reconcile_or_fail(read_estimate(folder), edit saved)
    copy document.text.bytes
  })
}

// Returns none if there's no such file.
fn read_document(folder: Path, file_name: Str) -> List<u8>? {
  // A file that can't be read is never taken for a missing one.
  claim if succeeds and result is none { io.read failed io.Error { reason: :missing, .. } }
  claim if succeeds and result is some(found) {
    any io.read(_, _) returned contents { contents == found }
  }

  io.read("{folder}/{file_name}") catch io.Error { reason: :missing, .. } { none }
}

// Whether the next document's file could be signed now, and couldn't once this was recorded.
pub fn would_spoil(folder: Path, estimate: Estimate, record: fn(edit Estimate)) -> Bool {
  if estimate.obstacle() is not none { return false }

  // A file that can't be read can't be signed either.
  found = read_document(folder, documents.next_file_name(estimate)) catch _ { return false }

  sent = found else return false
  if not documents.is_next(estimate, sent) { return false }

  var later = copy estimate
  record(edit later)
  not documents.is_next(later, sent)
}

// Records that the client has signed. The screen only hears of it once both files are on the disk.
pub fn sign(folder: Path, edit app: App, today: Date) -> Outcome {
  require app.estimate.obstacle() is none

  // **What's signed is what the file says,** and it's on the disk first.
  claim before save(_, estimate, _) {
    estimate.versions.size == (old app.estimate).versions.size
      or any read_document(_, name) returned found {
        name == documents.file_name((old app.estimate).versions.size)
          and if found is some(sent) {
            documents.is_written_for(old app.estimate, sent) and io.sync returned _
          } else {
            write_document returned _
          }
      }
  }

  claim before write_document(_, _, _) { last read_document returned none }
  claim if succeeds {
    app.estimate.signed() is some(version)
      and identical(version.answers, (old app.estimate).answers)
  }

  claim if succeeds {
    app.estimate.versions.size == (old app.estimate).versions.size + 1
  }

  claim if succeeds {
    last save(_, written, _) returned _ and identical(written, app.estimate)
  }

  claim if fails { identical(app.estimate, old app.estimate) }

  // This comes first, so that another copy's document isn't taken for one to write again.
  reconcile_or_fail(read_estimate(folder), edit app.saved)
  file_name = documents.next_file_name(app.estimate)
  outcome = if read_document(folder, file_name) is some(sent) {
    if not documents.is_next(app.estimate, sent) { fail DocumentDiffers {} }

    // It can be read before it's on the disk, if an editor or a write that failed left it.
    io.sync("{folder}/{file_name}")
    Outcome.left_as_sent
  } else {
    write_document(folder, edit app, today)
  }

  var signed = copy app.estimate
  signed.sign(today) catch _ { panic("there's no obstacle") }
  save(folder, signed, edit app.saved)
  app.estimate = signed
  outcome
}
