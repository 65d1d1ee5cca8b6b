// The screen on which the producer marks signed work as completed.
import extra/term_ui as ui
import ./answers { Count }
import ./app { App, Entry }
import ./confirm
import ./estimate { Estimate }
import ./pricing
import ./styles

const columns = [
  ui.TableColumn { title: "Done", width: :fit },
  ui.TableColumn { title: "Work" },
  ui.TableColumn { title: "", width: :fit },
  ui.TableColumn { title: "Signed price", width: :fit, align: :right },
]

pub fn show(edit app: App, folder: Path) {
  // Each row is the position of a piece in the estimate.
  var rows = List<Size>()
  for at in 0..app.estimate.pieces.size {
    if app.estimate.signed_units(at) > 0 { rows.push(at) }
  }

  if rows.is_empty() {
    return ui.panel("Progress", height: :fill, padding: (1, 1), () => {
      ui.text("Once the client has signed for some work, mark it here as it's completed.")
    })
  }

  completed = app.estimate.format(pricing.completed_value(app.estimate.pieces))
  ui.panel("Completed so far: {completed}", () => {
    app.progress_row = ui.table_list(
      "work",
      columns,
      rows.size,
      app.progress_row,
      (row, column) => { cell(app.estimate, rows[row], column) },
    )
  })

  if ui.is_pressed(:char(' '), help: "mark completed") or ui.is_pressed(:enter) {
    begin_marking(edit app, rows[app.progress_row])
  }

  if app.pending is some(:complete(at, units)) { ask_to_complete(edit app, folder, at, units) }
}

fn cell(estimate: Estimate, at: Size, column: Size) {
  piece = estimate.pieces[at]
  units = estimate.signed_units(at)
  style = if piece.completed == units { styles.good } else { styles.plain }
  match column {
    0 if piece.per_screen is not none => ui.label("{piece.completed}/{units}", style: style)
    0 => ui.label(if piece.completed > 0 { "[x]" } else { "[ ]" }, style: style)
    1 => ui.label(piece.title(), style: style)
    2 => {
      needed = piece.needed_units(estimate.answers)
      note = if needed >= units {
        ""
      } else if needed == 0 {
        "no longer needed"
      } else {
        "{needed} needed now"
      }

      ui.label(note, style: styles.notice)
    }
    else => ui.label(estimate.format(piece.unit_price * units), align: :right)
  }
}

fn begin_marking(edit app: App, at: Size) {
  units = app.estimate.signed_units(at)
  match units - app.estimate.pieces[at].completed {
    0 => app.notice = "That work is completed, which can't be undone."
    1 => app.pending = :complete(at, units)
    else => app.entry = Entry { field: :completed(at) }
  }
}

fn ask_to_complete(edit app: App, folder: Path, at: Size, units: Count) {
  piece = app.estimate.pieces[at]
  screens = if piece.per_screen is none { "" } else { ", {units.with_noun("screen", "screens")}" }
  value = app.estimate.format(piece.unit_price * units)
  explanation = "{piece.title()}{screens}\nIts {value} will never be credited back."
  confirm.ask_to_record(
    edit app,
    folder,
    "Is this work completed?",
    explanation,
    (edit estimate) => {
      // allow(slow-guard): it only runs while the question is open.
      estimate.complete(at, units)
    },
  )
}
