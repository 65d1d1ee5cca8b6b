// The screen that compares combinations of the optional features with the budget.
import unicode
import extra/term_ui as ui
import extra/tui { Run }
import ./app { App }
import ./combinations { Combination }
import ./estimate { Estimate }
import ./money { Money }
import ./styles
import ./undo

pub fn show(edit app: App) {
  if app.estimate.shortlist.is_empty() {
    return ui.panel("Optional features", height: :fill, padding: (1, 1), () => {
      ui.text("On the form, press o on each feature that the client could do without.")
    })
  }

  rows = combinations.ranked(app.estimate)
  ui.panel(title(app.estimate, rows), gap: 1, () => {
    legend(app.estimate.shortlist)
    ui.with_size((width, _) => combination_table(edit app, rows, width))
  })

  if ui.is_pressed(:enter, help: "use this combination") or ui.is_pressed(:char(' ')) {
    features = rows[app.combination_row].features
    undo.step(edit app, "using a combination", (edit estimate) => estimate.pick(features))
  }
}

// The verdict stands in for the gap to the budget if there's no room for that.
table Column | title: Str {
  now        | "Now"
  includes   | "Includes"
  change     | "Change"
  total      | "Total"
  gap        | "Budget"
  verdict    | "Budget"
}

// The columns that the table can have, best first. It can't do without those of the last layout.
const layouts: List<List<Column>> = [
  [:now, :includes, :change, :total, :gap],
  [:now, :includes, :total, :gap],
  [:now, :includes, :change, :total, :verdict],
  [:now, :includes, :total, :verdict],
]

fn combination_table(edit app: App, rows: [Combination], width: Size) {
  total = app.estimate.total()
  needed = needed_widths(app.estimate, total, rows)
  layout = best_layout(needed, width)
  app.combination_row = ui.table_list(
    "combinations",
    table_columns(layout, needed, width),
    rows.size,
    app.combination_row,
    (at, position) => cell(app.estimate, total, rows[at], layout[position]),
  )
}

// The width that each of Column.all needs for its title and the rows that are in view.
fn needed_widths(estimate: Estimate, total: Money, rows: [Combination]) -> List<Int> {
  (first, end) = ui.visible_items("combinations")
  var needed = Column.all.map(column => column.title.size)
  for at, row in rows {
    if not (first <= at < end) { continue }
    for column in Column.all {
      edit widest = needed[Int(column)]
      widest = max(widest, unicode.display_width(cell_text(estimate, total, row, column)))
    }
  }

  needed
}

fn best_layout(needed: [Int], width: Size) -> List<Column> {
  layouts.first_where(columns => spare_width(columns, needed, width) >= 0)
    else layouts[layouts.size - 1]
}

// A figure's column stays as wide as it has been, so that it doesn't jump as the rows scroll. The
// figures divide the spare room equally for that, so together they can't squeeze the letters.
fn table_columns(layout: [Column], needed: [Int], width: Size) -> List<ui.TableColumn> {
  figures = layout.count(column => column is not :now | :includes)
  leeway = max(spare_width(layout, needed, width), 0) / figures
  layout.map(column => match column {
    :now => ui.TableColumn { title: column.title, width: :fixed(3) }
    :includes => ui.TableColumn { title: column.title }
    else => ui.TableColumn {
      title: column.title,
      width: :at_most(needed[Int(column)] + leeway),
      align: :right,
    }
  })
}

// Each column is followed by a space, or the last by the scroll bar.
fn spare_width(columns: [Column], needed: [Int], width: Size) -> Int {
  width - columns.sum(column => needed[Int(column)] + 1)
}

fn title(estimate: Estimate, rows: [Combination]) -> Text {
  if estimate.budget is none { return "{rows.size} combinations. Press b to set a budget" }
  "Within the budget: {rows.count(row => row.is_within_budget)} of {rows.size} combinations"
}

fn letter(position: Size) -> Text { "{Char(u8('A' + position))}" }

fn legend(shortlist: [Text]) {
  var runs = List<Run>()
  for at, feature in shortlist {
    // No-break spaces keep a letter on the same line as its feature.
    runs.push(Run { text: "{letter(at)}\u{a0}", style: styles.heading })
    runs.push(Run { text: feature.replace(" ", "\u{a0}") + "   " })
  }

  ui.styled_text(runs)
}

fn cell(estimate: Estimate, total: Money, row: Combination, column: Column) {
  text = cell_text(estimate, total, row, column)
  match column {
    :now => ui.label(text)
    :includes => ui.label(text, style: styles.heading)
    :change => ui.label(text, align: :right)
    :total => ui.label(text, style: styles.strong, align: :right)
    :gap | :verdict => {
      style = if row.is_within_budget { styles.good } else { styles.bad }
      ui.label(text, style: style, align: :right)
    }
  }
}

// `total` is the estimate's, which is slow to work out for each row of a large book.
fn cell_text(estimate: Estimate, total: Money, row: Combination, column: Column) -> Text {
  match column {
    :now => if estimate.answers_with(row.features) == estimate.answers { "(x)" } else { "( )" }
    :includes => letters(estimate.shortlist, row)
    :change => estimate.format_change(row.total - total)
    :total => estimate.format(row.total)
    :gap => estimate.budget_gap(row.total)
    :verdict if estimate.budget is none => ""
    :verdict => if row.is_within_budget { "within" } else { "over" }
  }
}

fn letters(shortlist: [Text], row: Combination) -> Text {
  var marks = List<Text>()
  for at, feature in shortlist {
    marks.push(if row.features.has(feature) { letter(at) } else { "·" })
  }

  marks.join(" ")
}
