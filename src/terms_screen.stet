// The screen that shows what the total is made of, and on which the producer edits the terms.
import extra/term_ui as ui
import extra/tui
import ./app { App, Entry, Field }
import ./estimate { Estimate, Refusal }
import ./pricing
import ./styles
import ./terms { Parts }

type Row = work | discount | tax | total

// The figures of one document.
type Quote { title: Text, parts: Parts }

// A draft has one column of figures, and a change has the new ones beside those that were signed.
fn quotes_of(estimate: Estimate) -> List<Quote> {
  next = Quote { title: "New", parts: estimate.terms.parts(estimate.work()) }
  version = estimate.signed() else return [Quote { ..next, title: "Amount" }]
  signed = Quote {
    title: "Signed",
    parts: estimate.terms.parts(pricing.total(estimate.pieces, version.answers)),
  }

  if estimate.has_changes() { [signed, next] } else { [signed] }
}

pub fn show(edit app: App) {
  quotes = quotes_of(app.estimate)
  rows: List<Row> = [:work, :discount, :tax, :total]
  ui.panel("What the client pays, and when", () => {
    figures(edit app, rows, quotes)
    if app.estimate.signed() is not none {
      ui.text(Refusal.terms_signed.message, style: styles.muted)
    }
  })

  match rows[app.terms_row] {
    :discount => edit_key(edit app, :discount)
    :tax => edit_key(edit app, :tax)
    :work | :total => {}
  }
}

fn figures(edit app: App, rows: [Row], quotes: [Quote]) {
  var columns: List<ui.TableColumn> = [
    ui.TableColumn { title: "Price" },
    ui.TableColumn { title: "", width: :fixed(6) },
  ]
  for quote in quotes {
    columns.push(ui.TableColumn { title: quote.title, width: :fit, align: :right })
  }

  moved_to = ui.table_list("terms", columns, rows.size, app.terms_row, (at, column) => {
    cell(app.estimate, rows[at], quotes, column)
  })

  app.terms_row = nearest_selectable(rows, moved_to, is_going_up: moved_to < app.terms_row)
}

// The selection steps over the rows that have no keys, in the direction that it was going.
fn nearest_selectable(rows: [Row], at: Size, is_going_up: Bool) -> Size {
  above = rows[..at + 1].find_last_where(is_selectable)
  below = rows[at..].find_where(is_selectable).map(offset => at + offset)
  nearest = if is_going_up { above else below } else { below else above }
  nearest else panic("the discount can be selected")
}

fn is_selectable(row: Row) -> Bool { row is :discount | :tax }

fn cell(estimate: Estimate, row: Row, quotes: [Quote], column: Size) {
  style = if row is :total { styles.strong } else { styles.plain }
  match column {
    0 => ui.label(name(row), style: style)
    1 => ui.label(percentage(estimate, row), align: :right)
    else => ui.label(amount(estimate, row, quotes[column - 2]), style: style, align: :right)
  }
}

fn name(row: Row) -> Text {
  match row {
    :work => "Work"
    :discount => "Discount"
    :tax => "Tax"
    :total => "Total"
  }
}

fn percentage(estimate: Estimate, row: Row) -> Text {
  match row {
    :discount => terms.format(estimate.terms.discount)
    :tax => terms.format(estimate.terms.tax)
    :work | :total => ""
  }
}

fn amount(estimate: Estimate, row: Row, quote: Quote) -> Text {
  match row {
    :work => estimate.format(quote.parts.work)
    :discount => estimate.format(-quote.parts.discount)
    :tax => estimate.format_change(quote.parts.tax)
    :total => estimate.format(quote.parts.total())
  }
}

fn edit_key(edit app: App, field: Field) {
  if is_edit_pressed(edit app, :enter, "edit") { app.entry = Entry { field } }
}

// Once the proposal is signed, the key isn't listed, and only says why it does nothing.
fn is_edit_pressed(edit app: App, key: tui.Key, help: Str) -> Bool {
  if app.estimate.signed() is none { return ui.is_pressed(key, help: help) }
  if ui.is_pressed(key) { app.notice = Refusal.terms_signed.message }
  false
}
