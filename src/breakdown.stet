// The panel that explains one choice's price: the work that only it needs, and the work that would
// be charged anyway.
import extra/term_ui as ui
import extra/tui { Style }
import ./answers { Answers }
import ./estimate { Estimate }
import ./money { Money }
import ./styles
import ./terms { Adjustment }

type Section = own | shared | completed

// One job, added up over its platforms and languages.
type Item { section: Section, name: Text, amount: Money = 0, also_for: List<Text> = [] }

fn without_and_with(answers: Answers, choice: Str) -> (Answers, Answers) {
  (answers.changed(choice, 0), answers.changed(choice, max(answers.count(choice), 1)))
}

fn items_for(estimate: Estimate, choice: Str) -> List<Item> {
  (without_it, with_it) = without_and_with(estimate.answers, choice)
  var items = Map<(Section, Text), Item>()
  for piece in estimate.pieces {
    is_involved = piece.needs.any(need => need.choice == choice)
      or piece.needed_units(with_it) != piece.needed_units(without_it)
    if not is_involved or piece.needed_units(with_it) == 0 { continue }

    own_units = piece.charged_units(with_it) - piece.charged_units(without_it)
    shared_units = piece.needed_units(without_it)
    for section in Section.all {
      units = match section {
        :own => own_units
        :shared => shared_units
        :completed => piece.needed_units(with_it) - own_units - shared_units
      }

      if units == 0 { continue }
      edit item = items.get_or_insert((section, piece.id.work), Item { section, name: piece.name })
      item.amount += piece.unit_price * units
      if piece.is_base_work(without_it) { item.also_for.push_unique("every app") }
      for other in piece.users(without_it) { item.also_for.push_unique(other) }
    }
  }

  items.values()
}

pub fn show(estimate: Estimate, choice: Str) {
  count = estimate.answers.count(choice)
  items = items_for(estimate, choice)
  (without_it, with_it) = without_and_with(estimate.answers, choice)
  ui.column(gap: 1, () => {
    if count > 1 {
      amount_row("One fewer saves", estimate.format(estimate.saving(choice)), styles.heading)
    }

    for section in Section.all {
      part = items.filter(item => item.section == section)
      if section is :own {
        show_own_section(
          estimate,
          title(section, count),
          part,
          estimate.adjustments(without_it, with_it),
        )
      } else if not part.is_empty() {
        show_section(estimate, title(section, count), part)
      }
    }
  })
}

table title(section: Section, count: Int) -> Str {
  :own       | 0 => "Adding it costs"
  :own       | 1 => "Dropping it saves"
  :own       | _ => "Dropping all saves"
  :shared    | _ => "Shared, charged once"
  :completed | 0 => "Already completed"
  :completed | _ => "Completed, no credit"
}

// With a discount or tax, the pieces go under a line for all of the work.
fn show_own_section(estimate: Estimate, heading: Str, items: [Item], adjustments: [Adjustment]) {
  if adjustments.is_empty() { return show_section(estimate, heading, items) }
  work = items.sum(item => item.amount)
  total = work + adjustments.sum(line => line.amount)
  ui.column(() => {
    amount_row(heading, estimate.format(total), styles.heading)
    amount_row("Work", estimate.format(work), styles.strong)
    for item in items {
      amount_row("  {item.name}", estimate.format(item.amount), styles.plain)
    }

    for line in adjustments {
      amount_row(line.title, estimate.format_change(line.amount), styles.strong)
    }
  })
}

fn show_section(estimate: Estimate, heading: Str, items: [Item]) {
  ui.column(() => {
    amount_row(heading, estimate.format(items.sum(item => item.amount)), styles.heading)
    for item in items {
      amount_row(item.name, estimate.format(item.amount), styles.plain)
      if item.section is :shared {
        others = item.also_for.join(", ")
        ui.column(padding: (2, 0), () => ui.text("also for {others}", style: styles.muted))
      }
    }
  })
}

fn amount_row(name: Str, amount: Str, style: Style) {
  ui.row(gap: 1, style: style, () => {
    ui.label(name, width: :fill)
    ui.label(amount)
  })
}
