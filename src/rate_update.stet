// Offers the agency's current rate book to an estimate that was made with an earlier one.
import extra/term_ui as ui
import ./app { App }
import ./confirm
import ./estimate { Estimate }
import ./rate_book { RateBook }
import ./undo

pub fn offer(edit app: App, take book: RateBook) {
  if app.estimate.book.is_copy_of(book) { return }
  updated = with_book(app.estimate, book) catch e {
    app.book_offer = :refused(e.reason)
    app.notice = refusal_notice(e.reason)
    return
  }

  if updated != app.estimate {
    app.book_offer = :open(book)
    app.notice = "The rate book has changed since this estimate was made. Press r to review."
  }
}

fn with_book(estimate: Estimate, book: RateBook) -> Estimate {
  var updated = copy estimate
  updated.take_book(book)
  updated
}

fn refusal_notice(reason: Str) -> Text { "The new rate book doesn't fit this estimate: {reason}" }

pub fn show(edit app: App) {
  book_offer = app.book_offer else return
  if ui.is_pressed(:char('r'), help: if book_offer is :open(_) { "rates" } else { "" }) {
    match book_offer {
      :open(_) => app.pending = :update_rates
      :refused(reason) => app.notice = refusal_notice(reason)
    }
  }

  if app.pending == :update_rates and app.book_offer is some(:open(book)) { ask(edit app, book) }
}

fn ask(edit app: App, book: RateBook) {
  // A book that fitted when it was offered may not now, as after a signing. The offer stays open.
  updated = with_book(app.estimate, book) catch e {
    app.notice = refusal_notice(e.reason)
    app.pending = none
    return
  }

  if confirm.ask(edit app, "Use the new rate book?", consequences(app.estimate, updated)) {
    undo.step(edit app, "using the new rate book", (edit estimate) => estimate = updated)
    app.book_offer = none
  }
}

fn consequences(current: Estimate, updated: Estimate) -> Text {
  if current.signed() is not none {
    return "Its new choices are added to the form. The signed rates and hours stay as they are."
  }

  var text = ""
  if current.budget is some(budget) and current.book.currency != updated.book.currency {
    text += "The budget goes from {current.format(budget)} to {updated.format(budget)}.\n"
  }

  if current.book.terms != updated.book.terms { text += "The terms in the proposal change.\n" }
  text += "The total goes from {current.format(current.total())} to {updated.format(updated.total())}."
  lost = current.answers.choices()
    .filter(choice => not updated.answers.has(updated.book.find_language(choice) else choice))
  if lost.is_empty() { text } else { "{text} It no longer has {lost.join(", ")}." }
}
