// The state of the interface.
import ./answers { Count }
import ./estimate { Estimate }
import ./rate_book { Kind, Name, RateBook }
import ./undo

pub data App {
  estimate: Estimate,
  // What the file is known to hold.
  saved: Estimate? = none,
  save_error: Text? = none,
  // A message that's shown until the next key.
  notice: Text = "",
  // The agency's current rate book, while the estimate could take something from it.
  newer_book: RateBook? = none,
  // What `u` can take back, latest last. They're frozen because the app is copied at every key.
  steps: List<Frozen<undo.Step>> = [],
  tab: Tab = :form,
  // The form's selection follows this choice as rows come and go. If it's gone, the row is used.
  selected_choice: (Kind, Text)? = none,
  question_row: Size = 0,
  combination_row: Size = 0,
  progress_row: Size = 0,
  terms_row: Size = 0,
  entry: Entry? = none,
  pending: Step? = none,
}

// A step that waits for the producer to confirm it.
pub type Step =
  | sign
  | discard_changes
  | update_rates
  | complete(piece: Size, units: Count)
  | bill(payment: Size)

pub table Tab | title: Str  | key: Char {
  form        | "Form"      | '1'
  options     | "Options"   | '2'
  paperwork   | "Paperwork" | '3'
  progress    | "Progress"  | '4'
  terms       | "Terms"     | '5'
}

// A value that the producer is typing.
pub data Entry { field: Field, typed: Text = "", problem: Text = "" }

pub type Field =
  | client
  | budget
  | language
  | screens(Text)
  | completed(piece: Size)
  | discount
  | tax
  | stage_name
  | new_share(name: Name)
  | share(stage: Size)

pub fn App.is_unsaved(self) -> Bool { not (@saved is some(saved) and saved == @estimate) }
