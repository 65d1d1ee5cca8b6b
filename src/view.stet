// The parts of the screen that are always there: the total at the top, and the keys at the bottom.
import time { Date }
import unicode
import extra/term_ui as ui
import extra/tui { Run }
import ./app { App, Entry, Tab }
import ./comparison
import ./entry
import ./estimate { Estimate }
import ./money { Money }
import ./progress
import ./questionnaire
import ./rate_update
import ./storage
import ./styles
import ./paperwork
import ./terms_screen
import ./undo

const save_delay = 200ms

pub fn show(edit app: App, folder: Path, today: Date) {
  autosave(edit app, folder)
  header(edit app)
  match app.tab {
    :form => questionnaire.show(edit app)
    :options => comparison.show(edit app)
    :paperwork => paperwork.show(edit app, folder, today)
    :progress => progress.show(edit app, folder)
    :terms => terms_screen.show(edit app, folder)
  }

  messages(edit app)
  keys(edit app)
  ui.key_help()
  rate_update.show(edit app)
  entry.show(edit app)
}

// The meeting goes on after a failure, and the save is tried again.
fn autosave(edit app: App, folder: Path) {
  if app.is_unsaved() and ui.every("save", save_delay) {
    app.save_error = none
    storage.save_changes(folder, edit app) catch e { app.save_error = "{e}" }
  }
}

fn messages(edit app: App) {
  ui.intercept_keys(_ => {
    app.notice.clear()
    false
  })

  if app.save_error is some(error) { ui.text("Not saved: {error}", style: styles.bad) }
  if not app.notice.is_empty() { ui.text(app.notice, style: styles.notice) }
}

fn keys(edit app: App) {
  if ui.is_pressed(:char('b'), help: "budget") { app.entry = Entry { field: :budget } }
  if ui.is_pressed(:char('c'), help: "client") {
    app.entry = Entry { field: :client, typed: app.estimate.client }
  }

  if ui.is_pressed(:char('u'), help: "undo") { undo.take_back(edit app) }
  if ui.is_pressed(:char('q'), help: "quit") { ui.quit() }
}

fn header(edit app: App) {
  total = app.estimate.total()
  title_row(app.estimate, total)
  status_row(status_of(app.estimate, total), budget_of(app.estimate, total))
  tabs(edit app)
}

fn tabs(edit app: App) {
  var position: Size = Int(app.tab)
  titles = Tab.all.map(tab => "{tab.key} {tab.title}")
  ui.tabs("tabs", titles.map(title => title[..]), edit position, takes_focus: false)
  app.tab = Tab.all[position]
  for tab in Tab.all {
    if ui.is_pressed(:char(tab.key)) { app.tab = tab }
  }
}

fn title_row(estimate: Estimate, total: Money) {
  client = if estimate.client.is_empty() { "a new client" } else { estimate.client[..] }
  ui.row(gap: 2, padding: (1, 0), style: styles.strong, () => {
    ui.label("{estimate.book.agency} for {client}", width: :fill)
    ui.label("Total {estimate.format(total)}")
  })
}

// The budget goes on a row of its own if there's no room for both.
fn status_row(status: Run, budget: Run) {
  ui.with_size(height: :fit, (width, _) => {
    if unicode.display_width(" {status.text}  {budget.text} ") <= width {
      ui.row(gap: 2, padding: (1, 0), () => {
        ui.label(status.text, style: status.style, width: :fill)
        ui.label(budget.text, style: budget.style)
      })
    } else {
      ui.column(padding: (1, 0), () => {
        for run in [status, budget] { ui.text(run.text, style: run.style) }
      })
    }
  })
}

fn status_of(estimate: Estimate, total: Money) -> Run {
  version = estimate.signed() else return Run { text: "Not signed", style: styles.muted }
  signed = "Signed {estimate.format(version.total)}"
  if not estimate.has_changes() { return Run { text: signed } }
  change = estimate.format_change(total - version.total)
  Run { text: "{signed}, change {change}", style: styles.notice }
}

fn budget_of(estimate: Estimate, total: Money) -> Run {
  budget = estimate.budget else return Run { text: "No budget", style: styles.muted }
  style = if estimate.is_within_budget(total) { styles.good } else { styles.bad }
  Run { text: "Budget {estimate.format(budget)}, {estimate.budget_gap(total)}", style }
}
