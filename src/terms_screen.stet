// The screen that shows what the total is made of, and on which the producer edits the terms.
import extra/term_ui as ui
import extra/tui
import ./app { App, Entry, Field }
import ./confirm
import ./estimate { Estimate, Refusal }
import ./payments { Payment, max_stages }
import ./pricing
import ./styles
import ./terms { Parts }
import ./undo

type Row = work | discount | tax | total | heading | payment(Size)

// The figures of one document.
type Quote { title: Text, parts: Parts, payments: List<Payment> }

// A draft has one column of figures, and a change has the new ones beside those that were signed.
fn quotes_of(estimate: Estimate) -> List<Quote> {
  next = Quote {
    title: "New",
    parts: estimate.terms.parts(estimate.work()),
    payments: estimate.next_payments(),
  }

  version = estimate.signed() else return [Quote { ..next, title: "Amount" }]
  signed = Quote {
    title: "Signed",
    parts: estimate.terms.parts(pricing.total(estimate.pieces, version.answers)),
    payments: estimate.signed_payments,
  }

  if estimate.has_changes() { [signed, next] } else { [signed] }
}

fn rows_of(estimate: Estimate, quotes: [Quote]) -> List<Row> {
  var count = estimate.terms.stages.size
  for quote in quotes { count = max(count, quote.payments.size) }

  var rows: List<Row> = [:work, :discount, :tax, :total, :heading]
  for at in 0..count { rows.push(:payment(at)) }
  rows
}

pub fn show(edit app: App, folder: Path) {
  quotes = quotes_of(app.estimate)
  rows = rows_of(app.estimate, quotes)
  ui.panel("What the client pays, and when", () => {
    figures(edit app, rows, quotes)
    status(app.estimate)
  })

  match rows[app.terms_row] {
    :discount => edit_key(edit app, :discount)
    :tax => edit_key(edit app, :tax)
    :payment(at) => {
      edit_key(edit app, :share(at))
      bill_key(edit app, at)
    }
    :work | :total | :heading => {}
  }

  if is_edit_pressed(edit app, :char('a'), "add a stage") { begin_stage(edit app) }
  if rows[app.terms_row] is :payment(at) and is_edit_pressed(edit app, :char('x'), "remove") {
    remove_stage(edit app, at)
  }

  if app.pending is some(:bill(at)) { ask_to_bill(edit app, folder, at) }
}

fn status(estimate: Estimate) {
  if not estimate.signed_payments.is_empty() {
    billed = estimate.format(payments.billed_value(estimate.signed_payments))
    ui.text("Billed so far: {billed}", style: styles.strong)
  }

  if estimate.signed() is not none {
    ui.text(Refusal.terms_signed.message, style: styles.muted)
  } else if not estimate.terms.shares_add_up() {
    shares = payments.total_share(estimate.terms.stages)
    ui.text("The shares come to {shares}%. They have to come to 100%.", style: styles.bad)
  }
}

fn figures(edit app: App, rows: [Row], quotes: [Quote]) {
  var columns: List<ui.TableColumn> = [
    ui.TableColumn { title: "Price" },
    ui.TableColumn { title: "", width: :fixed(6) },
    ui.TableColumn { title: "", width: :fixed(6) },
  ]
  for quote in quotes {
    columns.push(ui.TableColumn { title: quote.title, width: :fit, align: :right })
  }

  moved_to = ui.table_list("terms", columns, rows.size, app.terms_row, (at, column) => {
    cell(app.estimate, rows[at], quotes, column)
  })

  app.terms_row = nearest_selectable(rows, moved_to, is_going_up: moved_to < app.terms_row)
}

// The selection steps over the rows that have no keys, in the direction that it was going.
fn nearest_selectable(rows: [Row], at: Size, is_going_up: Bool) -> Size {
  above = rows[..at + 1].find_last_where(is_selectable)
  below = rows[at..].find_where(is_selectable).map(offset => at + offset)
  nearest = if is_going_up { above else below } else { below else above }
  nearest else panic("the discount can be selected")
}

fn is_selectable(row: Row) -> Bool { row is :discount | :tax | :payment(_) }

fn cell(estimate: Estimate, row: Row, quotes: [Quote], column: Size) {
  style = match row {
    :total => styles.strong
    :heading => styles.heading
    else => styles.plain
  }

  match column {
    0 => ui.label(name(estimate, row), style: style)
    1 => ui.label(if is_billed(estimate, row) { "billed" } else { "" }, style: styles.good)
    2 => ui.label(percentage(estimate, row), align: :right)
    else => ui.label(amount(estimate, row, quotes[column - 3]), style: style, align: :right)
  }
}

fn name(estimate: Estimate, row: Row) -> Text {
  match row {
    :work => "Work"
    :discount => "Discount"
    :tax => "Tax"
    :total => "Total"
    :heading => if estimate.terms.stages.is_empty() { "No payment stages" } else { "Payments" }
    :payment(at) => payments.name(estimate.terms.stages, at)
  }
}

fn is_billed(estimate: Estimate, row: Row) -> Bool {
  row is :payment(at) and estimate.signed_payments.get(at) is some(payment) and payment.is_billed
}

fn percentage(estimate: Estimate, row: Row) -> Text {
  match row {
    :discount => terms.format(estimate.terms.discount)
    :tax => terms.format(estimate.terms.tax)
    :payment(at) => estimate.terms.stages.get(at).map(stage => "{stage.share}%") else ""
    :work | :total | :heading => ""
  }
}

fn amount(estimate: Estimate, row: Row, quote: Quote) -> Text {
  match row {
    :work => estimate.format(quote.parts.work)
    :discount => estimate.format(-quote.parts.discount)
    :tax => estimate.format_change(quote.parts.tax)
    :total => estimate.format(quote.parts.total())
    :heading => ""
    :payment(at) => quote.payments.get(at).map(payment => estimate.format(payment.amount)) else "-"
  }
}

fn bill_key(edit app: App, at: Size) {
  help = if app.estimate.signed() is none { "" } else { "mark billed" }
  if not ui.is_pressed(:char(' '), help: help) { return }
  if at >= app.estimate.signed_payments.size {
    app.notice = "That payment can't be billed until the client has signed for it."
  } else if app.estimate.signed_payments[at].is_billed {
    app.notice = "That payment is billed, which can't be undone."
  } else {
    app.pending = :bill(at)
  }
}

fn ask_to_bill(edit app: App, folder: Path, at: Size) {
  payment = payments.name(app.estimate.terms.stages, at)
  signed = app.estimate.format(app.estimate.signed_payments[at].amount)
  explanation = "{payment}\nIt's billed at {signed}, as signed. That can't be undone."
  title = "Has this payment been billed?"
  confirm.ask_to_record(edit app, folder, title, explanation, (edit estimate) => estimate.bill(at))
}

fn begin_stage(edit app: App) {
  if app.estimate.terms.stages.size < max_stages {
    app.entry = Entry { field: :stage_name }
  } else {
    app.notice = "There can be {max_stages} stages at most. Remove one first."
  }
}

fn remove_stage(edit app: App, at: Size) {
  var edited = copy app.estimate.terms
  title = "removing the stage {edited.stages.remove(at).name}"
  undo.step(edit app, title, (edit estimate) => estimate.set_terms(edited)) catch e {
    app.notice = e.message
  }
}

fn edit_key(edit app: App, field: Field) {
  if is_edit_pressed(edit app, :enter, "edit") { app.entry = Entry { field } }
}

// Once the proposal is signed, the key isn't listed, and only says why it does nothing.
fn is_edit_pressed(edit app: App, key: tui.Key, help: Str) -> Bool {
  if app.estimate.signed() is none { return ui.is_pressed(key, help: help) }
  if ui.is_pressed(key) { app.notice = Refusal.terms_signed.message }
  false
}
