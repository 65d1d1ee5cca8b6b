// The dialog in which the producer types a name or a number.
import unicode
import extra/term_ui as ui
import ./answers { Count, max_count }
import ./app { App, Entry, Field }
import ./money { Price }
import ./payments { Share, Stage }
import ./questionnaire
import ./rate_book { Name }
import ./styles
import ./terms { Percent, Terms }
import ./undo

type InvalidEntry { advice: Text }

pub fn show(edit app: App) {
  var entry = copy (app.entry else return)
  var is_open = true
  ui.dialog("entry", title(entry.field), () => {
    if ui.text_input("value", edit entry.typed) {
      {
        next = store(edit app, entry.field, unicode.trim(entry.typed))
        if next is some(field) { entry = Entry { field } } else { is_open = false }
      } catch e {
        entry.problem = e.advice
      }
    }

    if not entry.problem.is_empty() { ui.text(entry.problem, style: styles.bad) }
    if ui.is_pressed(:escape, help: "cancel") { is_open = false }
    ui.key_help()
  })

  app.entry = if is_open { entry } else { none }
}

fn title(field: Field) -> Text {
  match field {
    :client => "Client's name"
    :budget => "Budget (blank for none)"
    :language => "Add a language"
    :screens(kind) => "{kind}: how many?"
    :completed(_) => "How many screens are completed in all?"
    :discount => "Discount, in percent"
    :tax => "Tax, in percent"
    :stage_name => "Name of the payment stage"
    :new_share(_) | :share(_) => "This stage's share, in percent"
  }
}

// Returns the field to ask for next, if there is one.
fn store(edit app: App, field: Field, typed: Str) -> Field? {
  match field {
    :client =>
      undo.step(edit app, "changing the client's name", (edit estimate) => estimate.client = typed)
    :budget => {
      budget = parse_budget(typed, app.estimate.book.currency)
      undo.step(edit app, "changing the budget", (edit estimate) => estimate.budget = budget)
    }
    :language => if Name.of(typed) is some(name) {
      undo.step(edit app, "adding {name}", (edit estimate) => estimate.add_language(name)) catch e {
        fail InvalidEntry { advice: e.reason }
      }
    }
    :screens(kind) => questionnaire.set_count(edit app, kind, parse_count(typed, 0, max_count))
    :completed(at) => {
      estimate = app.estimate
      units = parse_count(typed, estimate.pieces[at].completed + 1, estimate.signed_units(at))
      app.pending = :complete(at, units)
    }
    :discount => {
      edited = Terms { ..app.estimate.terms, discount: parse_percent(typed) }
      set_terms(edit app, "changing the discount", edited)
    }
    :tax => {
      edited = Terms { ..app.estimate.terms, tax: parse_percent(typed) }
      set_terms(edit app, "changing the tax", edited)
    }
    :stage_name => {
      name = Name.of(typed) else fail InvalidEntry { advice: "Type a name, such as Deposit." }
      return :new_share(name)
    }
    :new_share(name) => {
      var edited = copy app.estimate.terms
      edited.stages.push(Stage { name, share: parse_share(typed) })
      set_terms(edit app, "adding the stage {name}", edited)
    }
    :share(at) => {
      var edited = copy app.estimate.terms
      edited.stages[at].share = parse_share(typed)
      set_terms(edit app, "changing the share of {edited.stages[at].name}", edited)
    }
  }

  none
}

fn set_terms(edit app: App, title: Str, edited: Terms) {
  undo.step(edit app, title, (edit estimate) => estimate.set_terms(edited)) catch e {
    fail InvalidEntry { advice: e.message }
  }
}

// A blank entry means no budget.
fn parse_budget(typed: Str, currency: Str) -> Price? {
  if typed.is_empty() { return none }
  budget = money.parse(typed.trim_prefix(currency))
    else fail InvalidEntry { advice: "Type an amount such as 85,000 or 85000.50." }
  budget
}

fn parse_percent(typed: Str) -> Percent {
  terms.parse_percent(typed)
    else fail InvalidEntry { advice: "Type a percentage from 0 to 100, with up to two decimals." }
}

fn parse_share(typed: Str) -> Share { parse_count(typed.trim_suffix("%").trim_end(), 1, 100) }

fn parse_count(typed: Str, low: Count, high: Count) -> Count {
  if typed.to_int() is some(count) and low <= count <= high { return count }
  fail InvalidEntry { advice: "Type a whole number from {low} to {high}." }
}
