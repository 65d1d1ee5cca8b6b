// The screen that compares combinations of the optional features with the budget.
import extra/term_ui as ui
import extra/tui { Run }
import ./app { App }
import ./combinations { Combination }
import ./estimate { Estimate }
import ./styles
import ./undo

pub fn show(edit app: App) {
  if app.estimate.shortlist.is_empty() {
    return ui.panel("Optional features", height: :fill, padding: (1, 1), () => {
      ui.text("On the form, press o on each feature that the client could do without.")
    })
  }

  rows = combinations.ranked(app.estimate)
  ui.panel(title(app.estimate, rows), gap: 1, () => {
    legend(app.estimate.shortlist)
    app.combination_row = ui.table_list(
      "combinations",
      columns,
      rows.size,
      app.combination_row,
      (at, column) => cell(app.estimate, rows[at], column),
    )
  })

  if ui.is_pressed(:enter, help: "use this combination") or ui.is_pressed(:char(' ')) {
    features = rows[app.combination_row].features
    undo.step(edit app, "using a combination", (edit estimate) => estimate.pick(features))
  }
}

const columns = [
  ui.TableColumn { title: "Now", width: :fixed(3) },
  ui.TableColumn { title: "Includes" },
  ui.TableColumn { title: "Change", width: :fit, align: :right },
  ui.TableColumn { title: "Total", width: :fit, align: :right },
  ui.TableColumn { title: "Budget", width: :fit, align: :right },
]

fn title(estimate: Estimate, rows: [Combination]) -> Text {
  if estimate.budget is none { return "{rows.size} combinations. Press b to set a budget" }
  "Within the budget: {rows.count(row => row.is_within_budget)} of {rows.size} combinations"
}

fn letter(position: Size) -> Text { "{Char(u8('A' + position))}" }

fn legend(shortlist: [Text]) {
  var runs = List<Run>()
  for at, feature in shortlist {
    // No-break spaces keep a letter on the same line as its feature.
    runs.push(Run { text: "{letter(at)}\u{a0}", style: styles.heading })
    runs.push(Run { text: feature.replace(" ", "\u{a0}") + "   " })
  }

  ui.styled_text(runs)
}

fn cell(estimate: Estimate, row: Combination, column: Size) {
  match column {
    0 => ui.label(
      if estimate.answers_with(row.features) == estimate.answers { "(x)" } else { "( )" }
    )
    1 => ui.label(letters(estimate.shortlist, row), style: styles.heading)
    2 => ui.label(estimate.format_change(row.total - estimate.total()), align: :right)
    3 => ui.label(estimate.format(row.total), style: styles.strong, align: :right)
    else => {
      style = if row.is_within_budget { styles.good } else { styles.bad }
      ui.label(estimate.budget_gap(row.total), style: style, align: :right)
    }
  }
}

fn letters(shortlist: [Text], row: Combination) -> Text {
  var marks = List<Text>()
  for at, feature in shortlist {
    marks.push(if row.features.has(feature) { letter(at) } else { "·" })
  }

  marks.join(" ")
}
