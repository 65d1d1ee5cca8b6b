// The state of the interface.
import ./answers { Count }
import ./estimate { Estimate }
import ./rate_book { Kind, Name, RateBook }
import ./undo

pub data App {
  estimate: Estimate,
  saved: SavedFile = SavedFile {},
  save_error: Text? = none,
  // A message that's shown until the next key.
  notice: Text = "",
  // It's none if the agency's current rate book has nothing new for the estimate.
  book_offer: BookOffer? = none,
  // What `u` can take back, latest last. They're frozen because the app is copied at every key.
  steps: List<Frozen<undo.Step>> = [],
  tab: Tab = :form,
  // The form's selection follows this choice as rows come and go. If it's gone, the row is used.
  selected_choice: (Kind, Text)? = none,
  form_row: Size = 0,
  combination_row: Size = 0,
  progress_row: Size = 0,
  terms_row: Size = 0,
  entry: Entry? = none,
  pending: Question? = none,
}

// The agency's current rate book, or why the estimate couldn't take it when the folder was opened.
pub type BookOffer = open(RateBook) | refused(reason: Text)

// What this copy of the program knows of estimate.json.
pub data SavedFile {
  // What it's known to hold. After a save that failed, that's none.
  estimate: Estimate? = none,
  // Its bytes, as this copy last read or saved them.
  contents: List<u8>? = none,
  // The bytes of a save that may or may not have replaced those.
  attempt: List<u8>? = none,
}

// What the producer is being asked to confirm.
pub type Question =
  | sign
  | discard_changes
  | update_rates
  | complete(piece: Size, units: Count)
  | bill(payment: Size)

pub table Tab | title: Str  | key: Char {
  form        | "Form"      | '1'
  options     | "Options"   | '2'
  paperwork   | "Paperwork" | '3'
  progress    | "Progress"  | '4'
  terms       | "Terms"     | '5'
}

// A value that the producer is typing.
pub data Entry { field: Field, typed: Text = "", problem: Text = "" }

pub type Field =
  | client
  | budget
  | language
  | screens(Text)
  | completed(piece: Size)
  | discount
  | tax
  | stage_name
  | new_share(name: Name)
  | share(stage: Size)

pub fn App.is_unsaved(self) -> Bool { not (@saved.estimate is some(saved) and saved == @estimate) }
