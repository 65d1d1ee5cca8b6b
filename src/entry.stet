// The dialog in which the producer types a name or a number.
import unicode
import extra/term_ui as ui
import ./answers { Count, max_count }
import ./app { App, Field }
import ./estimate { Estimate }
import ./money
import ./rate_book { Name }
import ./styles
import ./terms { Percent, Terms }

type InvalidEntry { advice: Text }

pub fn show(edit app: App) {
  var entry = copy (app.entry else return)
  var is_open = true
  ui.dialog("entry", title(entry.field), () => {
    if ui.text_input("value", edit entry.typed) {
      is_open = false
      store(edit app, entry.field, unicode.trim(entry.typed)) catch e {
        (is_open, entry.problem) = (true, e.advice)
      }
    }

    if not entry.problem.is_empty() { ui.text(entry.problem, style: styles.bad) }
    if ui.is_pressed(:escape, help: "cancel") { is_open = false }
    ui.key_help()
  })

  app.entry = if is_open { entry } else { none }
}

fn title(field: Field) -> Text {
  match field {
    :client => "Client's name"
    :budget => "Budget (blank for none)"
    :language => "Add a language"
    :screens(kind) => "{kind}: how many?"
    :completed(_) => "How many screens are completed in all?"
    :discount => "Discount, in percent"
    :tax => "Tax, in percent"
  }
}

fn store(edit app: App, field: Field, typed: Str) {
  edit estimate = app.estimate
  match field {
    :client => estimate.client = typed
    :budget if typed.is_empty() => estimate.budget = none
    :budget => {
      budget = money.parse(typed.trim_prefix(estimate.book.currency))
        else fail InvalidEntry { advice: "Type an amount such as 85,000 or 85000.50." }
      estimate.budget = budget
    }
    :language => if Name.of(typed) is some(name) {
      estimate.add_language(name) catch e { fail InvalidEntry { advice: e.reason } }
    }
    :screens(kind) => estimate.answer(kind, parse_count(typed, 0, max_count))
    :completed(at) => {
      units = parse_count(typed, estimate.pieces[at].completed + 1, estimate.signed_units(at))
      app.pending = :complete(at, units)
    }
    :discount =>
      set_terms(edit estimate, Terms { ..estimate.terms, discount: parse_percent(typed) })
    :tax => set_terms(edit estimate, Terms { ..estimate.terms, tax: parse_percent(typed) })
  }
}

fn set_terms(edit estimate: Estimate, take edited: Terms) {
  estimate.set_terms(edited) catch e { fail InvalidEntry { advice: e.message } }
}

fn parse_percent(typed: Str) -> Percent {
  terms.parse_percent(typed)
    else fail InvalidEntry { advice: "Type a percentage from 0 to 100, with up to two decimals." }
}

fn parse_count(typed: Str, low: Count, high: Count) -> Count {
  if typed.to_int() is some(count) and low <= count <= high { return count }
  fail InvalidEntry { advice: "Type a whole number from {low} to {high}." }
}
