// Offers the agency's current rate book to an estimate that was made with an earlier one.
import extra/term_ui as ui
import ./app { App }
import ./confirm
import ./estimate { Estimate }
import ./rate_book { RateBook }
import ./undo

pub fn offer(edit app: App, take book: RateBook) {
  if app.estimate.book.is_copy_of(book) { return }
  updated = updated_estimate(edit app, book) else {
    app.book_refusal = app.notice
    return
  }

  if updated != app.estimate {
    app.newer_book = book
    app.notice = "The rate book has changed since this estimate was made. Press r to review."
  }
}

fn updated_estimate(edit app: App, book: RateBook) -> Estimate? {
  var updated = copy app.estimate
  updated.take_book(book) catch e {
    app.notice = "The new rate book doesn't fit this estimate: {e.reason}"
    return none
  }

  updated
}

pub fn show(edit app: App) {
  if app.newer_book is none {
    if app.book_refusal is some(reason) and ui.is_pressed(:char('r')) { app.notice = reason }
    return
  }

  if ui.is_pressed(:char('r'), help: "rates") { app.pending = :update_rates }
  if app.pending == :update_rates and app.newer_book is some(book) { ask(edit app, book) }
}

fn ask(edit app: App, book: RateBook) {
  updated = updated_estimate(edit app, book) else {
    app.pending = none
    return
  }

  if confirm.ask(edit app, "Use the new rate book?", consequences(app.estimate, updated)) {
    undo.step(edit app, "using the new rate book", (edit estimate) => estimate = updated)
    app.newer_book = none
  }
}

fn consequences(current: Estimate, updated: Estimate) -> Text {
  if current.signed() is not none {
    return "Its new choices are added to the form. The signed rates and hours stay as they are."
  }

  var text = ""
  if current.budget is some(budget) and current.book.currency != updated.book.currency {
    text += "The budget goes from {current.format(budget)} to {updated.format(budget)}.\n"
  }

  if current.book.terms != updated.book.terms { text += "The terms in the proposal change.\n" }
  text += "The total goes from {current.format(current.total())} to {updated.format(updated.total())}."
  lost = current.answers.choices()
    .filter(choice => not updated.answers.has(updated.book.find_language(choice) else choice))
  if lost.is_empty() { text } else { "{text} It no longer has {lost.join(", ")}." }
}
