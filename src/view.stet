// The parts of the screen that are always there: the total at the top, and the keys at the bottom.
import extra/term_ui as ui
import ./app { App }
import ./estimate { Estimate }
import ./questionnaire
import ./styles

pub fn show(edit app: App) {
  header(app.estimate)
  questionnaire.show(edit app)
  if ui.is_pressed(:char('q'), help: "quit") { ui.quit() }
  ui.key_help()
}

fn header(estimate: Estimate) {
  ui.row(gap: 2, padding: (1, 0), () => {
    ui.label(estimate.book.agency, width: :fill)
    ui.label("Total {estimate.format(estimate.total())}", style: styles.strong)
  })
}
