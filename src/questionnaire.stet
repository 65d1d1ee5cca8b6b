// The form: every choice in the rate book, with what it would add or save beside it.
import extra/term_ui as ui
import ./answers { Count, max_count }
import ./app { App, Entry }
import ./breakdown
import ./estimate { Estimate }
import ./rate_book { Kind, RateBook }
import ./styles
import ./undo

type Row = heading(Kind) | choice(Kind, Text)

fn rows_of(book: RateBook) -> List<Row> {
  var rows = List<Row>()
  for kind in Kind.all {
    if not book.choices(kind).is_empty() { rows.push(:heading(kind)) }
    for choice in book.choices(kind) { rows.push(:choice(kind, choice.name)) }
  }

  rows
}

pub fn show(edit app: App) {
  rows = rows_of(app.estimate.book)
  title = if app.estimate.lacks_platform() {
    "Tick a platform to see full prices"
  } else {
    "What should the app have?"
  }

  ui.row(() => {
    ui.panel(title, width: :percent(55), () => form(edit app, rows))
    if rows.get(app.form_row) is some(:choice(_, name)) {
      ui.panel(
        name,
        width: :fill,
        () => ui.scroll("work for {name}", () => breakdown.show(app.estimate, name)),
      )
    }
  })

  if rows.get(app.form_row) is some(:choice(kind, name)) { choice_keys(edit app, kind, name) }
  if ui.is_pressed(:char('l'), help: "language") { app.entry = Entry { field: :language } }
}

fn find_selected_choice(app: App, rows: [Row]) -> Size? {
  (kind, name) = try app.selected_choice

  // A new rate book may spell a language differently.
  listed = if kind is :language { app.estimate.book.find_language(name) else name } else { name }
  rows.find_where(row => row is :choice(_, other) and other == listed)
}

fn form(edit app: App, rows: [Row]) {
  if find_selected_choice(app, rows) is some(row) { app.form_row = row }
  var selected = ui.list("questions", rows.size, app.form_row, at => match rows[at] {
    :heading(kind) => ui.label(kind.title, style: styles.heading)
    :choice(kind, name) => choice_row(app.estimate, kind, name)
  })

  // The selection steps over a heading, in the direction that it was going.
  if rows.get(selected) is some(:heading(_)) {
    selected = if 0 < selected < app.form_row { selected - 1 } else { selected + 1 }
  }

  app.form_row = selected
  if rows.get(selected) is some(:choice(kind, name)) { app.selected_choice = (kind, name) }
}

fn choice_row(estimate: Estimate, kind: Kind, name: Str) {
  count = estimate.answers.count(name)
  mark = if kind is :screens { "{count}".pad_start(3) } else if count > 0 { "[x]" } else { "[ ]" }
  note = if estimate.shortlist.has(name) { " *" } else { "" }
  ui.row(gap: 1, () => {
    ui.label(
      "{mark} {name}{note}",
      style: if count > 0 { styles.strong } else { styles.plain },
      width: :fill,
    )
    if kind is :screens and count < max_count {
      ui.label("next {estimate.format_change(estimate.added_cost(name))}")
    } else if kind is :screens {
      ui.label("one fewer {estimate.format(-estimate.saving(name))}")
    } else if count > 0 {
      ui.label("drop {estimate.format(-estimate.saving(name))}", style: styles.good)
    } else {
      ui.label("add {estimate.format_change(estimate.added_cost(name))}")
    }
  })
}

fn choice_keys(edit app: App, kind: Kind, name: Str) {
  if kind is :screens { return count_keys(edit app, name) }
  if ui.is_pressed(:char(' '), help: "tick") or ui.is_pressed(:enter) {
    verb = if app.estimate.answers.has(name) { "unticking" } else { "ticking" }
    undo.step(edit app, "{verb} {name}", (edit estimate) => estimate.toggle(name))
  }

  if kind is :feature and ui.is_pressed(:char('o'), help: "optional*") {
    verb = if app.estimate.shortlist.has(name) { "unmarking" } else { "marking" }
    title = "{verb} {name} as optional"
    undo.step(edit app, title, (edit estimate) => estimate.toggle_optional(name)) catch e {
      app.notice = e.message
    }
  }
}

fn count_keys(edit app: App, name: Str) {
  count = app.estimate.answers.count(name)
  if ui.is_pressed(:enter, help: "count") or ui.is_pressed(:char(' ')) {
    app.entry = Entry { field: :screens(name) }
  }

  if ui.is_pressed(:char('+'), help: "more") and count < max_count {
    set_count(edit app, name, count + 1)
  }

  if ui.is_pressed(:char('-'), help: "fewer") and count > 0 { set_count(edit app, name, count - 1) }
}

pub fn set_count(edit app: App, name: Str, count: Count) {
  undo.step(edit app, "setting {name} to {count}", (edit estimate) => estimate.answer(name, count))
}
