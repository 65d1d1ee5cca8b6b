// Asks before doing something that can't be undone, or that changes a lot at once.
import extra/term_ui as ui
import ./app { App }

// Draws the question, and returns true when the producer agrees. Either answer closes it.
pub fn ask(edit app: App, title: Str, explanation: Str) -> Bool {
  var agrees = false
  ui.dialog("confirm", title, width: :fixed(60), gap: 1, () => {
    ui.text(explanation)
    agrees = ui.is_pressed(:char('y'), help: "yes")
    declines = ui.is_pressed(:char('n'), help: "no") or ui.is_pressed(:escape)
    if agrees or declines { app.pending = none }
    ui.key_help()
  })

  agrees
}
