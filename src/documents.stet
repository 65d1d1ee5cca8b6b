// What's written for the client, in plain text.
import time { Date }
import unicode
import extra/tui
import ./answers { Answers }
import ./estimate { Estimate, Version }
import ./payments
import ./pricing { Difference, Piece }
import ./rate_book { Kind }
import ./terms { Adjustment }

pub data Document { file_name: Text, text: Text }

// Each version has a file of its own, so a signed document is never written over.
pub fn file_name(version: Size) -> Text {
  if version == 0 { "proposal.txt" } else { "change-{version}.txt" }
}

pub fn next_file_name(estimate: Estimate) -> Text { file_name(estimate.versions.size) }

// The name under which a document's old text is kept, such as change-2.old-1.txt.
pub fn copy_name(original: Str, number: Int) -> Text {
  "{original.trim_suffix(".txt")}.old-{number}.txt"
}

pub proof fn file_names_differ(a: Size, b: Size) {
  require a != b

  claim file_name(a) != file_name(b)
}

// The document for the client to sign next.
pub fn next(estimate: Estimate, today: Date) -> Document {
  claim result.file_name == file_name(estimate.versions.size)

  text = if estimate.signed() is some(signed) {
    change_order(estimate, signed, today)
  } else {
    proposal(estimate, today)
  }

  Document { file_name: next_file_name(estimate), text }
}

// These bytes are the document for the client to sign next, as it was written on some day.
pub spec fn is_written_for(estimate: Estimate, contents: [u8]) -> Bool {
  any day: Date { next(estimate, day).text.bytes == contents }
}

pub fn is_next(estimate: Estimate, contents: [u8]) -> Bool {
  claim if result { is_written_for(estimate, contents) }

  sent = letterhead_date(contents) else return false
  next(estimate, sent).text.bytes == contents
}

table Group | title: Str {
  base      | "Work that every app needs"
  shared    | "Shared groundwork, charged once"
  single    | "Work for one choice"
}

fn proposal(estimate: Estimate, today: Date) -> Text {
  var text = letterhead("PROPOSAL", estimate, today)
  text += "\nPrice: {estimate.format(estimate.total())}\n"
  text += section("Scope", scope_rows(estimate), [])
  text += features(estimate)
  for group in Group.all {
    text += section(group.title, work_rows(estimate, group), [:left, :right, :right])
  }

  work = estimate.format(estimate.work())
  text += adjustment_section("Summary", estimate, work, listed_adjustments(estimate))
  text += "\nTotal: {estimate.format(estimate.total())}\n"
  text += section("Payments", stage_rows(estimate), [:left, :right, :right])
  text + section("Terms", paragraph_rows(estimate.book.terms), []) + signature
}

const signature = "\nAccepted by: ______________________________   Date: ______________\n"

fn letterhead(title: Str, estimate: Estimate, today: Date) -> Text {
  section(
    title,
    [["For", estimate.client], ["From", estimate.book.agency], ["Date", "{today}"]],
    [],
  ).trim_start()
}

// The date follows the title, its underline, the client and the agency.
fn letterhead_date(contents: [u8]) -> Date? {
  line = try contents.split('\n').get(4)
  Date.parse(try line.strip_prefix("Date  "))
}

// A section with no rows is left out.
fn section(title: Str, rows: [List<Text>], alignments: [unicode.Align]) -> Text {
  if rows.is_empty() { return "" }
  "\n{title}\n{"-".repeat(title.size)}\n{unicode.format_table(rows, alignments)}"
}

// It's left out if there's no discount and no tax.
fn adjustment_section(title: Str, estimate: Estimate, work: Str, lines: [Adjustment]) -> Text {
  if lines.is_empty() { return "" }
  var rows: List<List<Text>> = [["Work", work]]
  for line in lines { rows.push([line.title, estimate.format_change(line.amount)]) }
  section(title, rows, [:left, :right])
}

fn scope_rows(estimate: Estimate) -> List<List<Text>> {
  [Kind.platform, Kind.language, Kind.screens].map(kind => {
    chosen = estimate.book.choices(kind).filter(choice => estimate.answers.has(choice.name))
    names = chosen.map(choice => {
      if kind is :screens {
        "{choice.name}: {estimate.answers.count(choice.name)}"
      } else {
        choice.name
      }
    })

    [kind.title, if names.is_empty() { "None" } else { names.join(", ") }]
  })
}

fn features(estimate: Estimate) -> Text {
  var included = List<List<Text>>(), offered = List<List<Text>>()
  for feature in estimate.book.features {
    name = feature.name
    if estimate.answers.has(name) {
      included.push([name, "dropping it saves", estimate.format(estimate.saving(name))])
    } else if estimate.shortlist.has(name) {
      offered.push([name, "adding it costs", estimate.format(estimate.added_cost(name))])
    }
  }

  if included.is_empty() and offered.is_empty() { return "" }
  section("Features", included, [:left, :left, :right])
    + section("Options, not in the price", offered, [:left, :left, :right])
    + "\nEach figure is for that change alone. Features share work, so the figures\n"
    + "for several changes can't be added together.\n"
}

fn group_of(piece: Piece, answers: Answers) -> Group {
  if piece.is_base_work(answers) {
    :base
  } else if piece.users(answers).size > 1 {
    :shared
  } else {
    :single
  }
}

fn listed_work(estimate: Estimate, group: Group) -> List<Piece> {
  estimate.pieces.filter(piece => {
    piece.charged_units(estimate.answers) > 0 and group_of(piece, estimate.answers) == group
  })
}

fn listed_adjustments(estimate: Estimate) -> List<Adjustment> {
  estimate.terms.adjustments(0, estimate.work())
}

// The work, the discount and the tax that a proposal lists add up to its price.
pub proof fn listed_work_adds_up(estimate: Estimate) {
  claim pricing.exact_total(listed_work(estimate, :base), estimate.answers)
      + pricing.exact_total(listed_work(estimate, :shared), estimate.answers)
      + pricing.exact_total(listed_work(estimate, :single), estimate.answers)
    == pricing.exact_total(estimate.pieces, estimate.answers)
  claim estimate.work().units + listed_adjustments(estimate).sum(line => line.amount.units)
    == estimate.total().units
}

fn work_rows(estimate: Estimate, group: Group) -> List<List<Text>> {
  var rows = List<List<Text>>()
  for piece in listed_work(estimate, group) {
    units = piece.charged_units(estimate.answers)
    var row: List<Text> = [
      piece.title(),
      quantity(estimate, piece, units),
      estimate.format(piece.charge(estimate.answers)),
    ]
    if group is not :base and piece.per_screen is none {
      row.push(piece.users(estimate.answers).join(", "))
    }

    rows.push(row)
  }

  rows
}

fn quantity(estimate: Estimate, piece: Piece, units: Int) -> Text {
  if piece.per_screen is none { "" } else { "{units} x {estimate.format(piece.unit_price)}" }
}

fn stage_rows(estimate: Estimate) -> List<List<Text>> {
  var rows = List<List<Text>>()
  for at, payment in estimate.next_payments() {
    stage = estimate.terms.stages[at]
    rows.push([stage.name, "{stage.share}%", estimate.format(payment.amount)])
  }

  rows
}

const page_width = 80

fn paragraph_rows(paragraphs: [Text]) -> List<List<Text>> {
  var rows = List<List<Text>>()
  for paragraph in paragraphs {
    text = unicode.trim(paragraph).replace("\t", " ")
    if text.is_empty() { continue }
    if not rows.is_empty() { rows.push([""]) }
    for runs in tui.wrap([tui.Run { text }], page_width) {
      rows.push([runs.map(run => run.text).join("").trim_end()])
    }
  }

  rows
}

data ChangedWork {
  added: List<Difference>,
  credited: List<Difference>,
  adjustments: List<Adjustment>,
}

fn changed_work(estimate: Estimate, signed: Version) -> ChangedWork {
  // The lines of a change order add up to the new total less the signed one.
  claim if estimate.signed() is some(latest) and identical(latest, signed) {
    result.added.sum(line => line.amount.units)
        + result.credited.sum(line => line.amount.units)
        + result.adjustments.sum(line => line.amount.units)
      == estimate.terms.exact_total(pricing.exact_total(estimate.pieces, estimate.answers))
        - signed.total.units
  }

  claim every line in result.added { line.amount >= 0 }
  claim every line in result.credited { line.amount <= 0 }

  lines = pricing.differences(estimate.pieces, signed.answers, estimate.answers)
  prove every line in lines { line.units != 0 or line.amount == 0 }
  prove lines.filter(line => line.units > 0).sum(line => line.amount.units)
      + lines.filter(line => line.units < 0).sum(line => line.amount.units)
    == lines.sum(line => line.amount.units)
  ChangedWork {
    added: lines.filter(line => line.units > 0),
    credited: lines.filter(line => line.units < 0),
    adjustments: estimate.adjustments(signed.answers, estimate.answers),
  }
}

fn change_order(estimate: Estimate, signed: Version, today: Date) -> Text {
  work = changed_work(estimate, signed)
  net_work = estimate.format_change((work.added + work.credited).sum(line => line.amount))
  total = estimate.total()
  summary: List<List<Text>> = [
    ["Signed on {signed.date}", estimate.format(signed.total)],
    ["This change", estimate.format_change(total - signed.total)],
    ["New total", estimate.format(total)],
  ]

  letterhead("CHANGE ORDER {estimate.versions.size}", estimate, today)
    + section("What changes", change_rows(estimate, signed), [])
    + difference_section("Work added", estimate, work.added)
    + difference_section("Work credited", estimate, work.credited)
    + section("Not credited, because it's still needed", still_needed_rows(estimate, signed), [
      :left,
      :right,
    ])
    + section("Not credited, because it's completed", completed_rows(estimate, signed), [
      :left,
      :right,
      :right,
    ])
    + adjustment_section("Summary of this change", estimate, net_work, work.adjustments)
    + section("Price", summary, [:left, :right])
    + section("Payments", payment_rows(estimate), [:left, :right])
    + signature
}

// These have no shares, since a stage's share is only of what hasn't been billed.
fn payment_rows(estimate: Estimate) -> List<List<Text>> {
  var rows = List<List<Text>>()
  for at, payment in estimate.next_payments() {
    var row: List<Text> = [
      payments.name(estimate.terms.stages, at),
      estimate.format(payment.amount),
    ]
    if payment.is_billed {
      row.push("(billed)")
    } else if payment.amount < 0 {
      row.push("(owed to the client)")
    }

    rows.push(row)
  }

  rows
}

fn change_rows(estimate: Estimate, signed: Version) -> List<List<Text>> {
  var rows = List<List<Text>>()
  for kind in Kind.all {
    for choice in estimate.book.choices(kind) {
      (before, now) = (signed.answers.count(choice.name), estimate.answers.count(choice.name))
      if before == now { continue }
      change = if kind is :screens {
        "from {before} to {now}"
      } else if now > 0 {
        "added"
      } else {
        "dropped"
      }

      rows.push([choice.name, change])
    }
  }

  rows
}

fn difference_section(title: Str, estimate: Estimate, lines: [Difference]) -> Text {
  var rows = List<List<Text>>()
  for line in lines {
    units = quantity(estimate, line.piece, line.units.abs())
    rows.push([line.piece.title(), units, estimate.format_change(line.amount)])
  }

  section(title, rows, [:left, :right, :right])
}

// The work of a dropped choice that something else needs.
fn still_needed_rows(estimate: Estimate, signed: Version) -> List<List<Text>> {
  var rows = List<List<Text>>()
  for piece in estimate.pieces {
    has_lost_user = piece.users(signed.answers).any(choice => not estimate.answers.has(choice))
    units = min(piece.needed_units(signed.answers), piece.needed_units(estimate.answers))
    if has_lost_user and units > 0 {
      users = if piece.is_base_work(estimate.answers) {
        "every app"
      } else {
        piece.users(estimate.answers).join(", ")
      }

      rows.push([piece.title(), estimate.format(piece.unit_price * units), users])
    }
  }

  rows
}

// The work that this change would have credited if it hadn't been completed.
fn completed_rows(estimate: Estimate, signed: Version) -> List<List<Text>> {
  var rows = List<List<Text>>()
  for piece in estimate.pieces {
    units = min(piece.completed, piece.needed_units(signed.answers))
      - piece.needed_units(estimate.answers)
    if units > 0 {
      rows.push([
        piece.title(),
        quantity(estimate, piece, units),
        estimate.format(piece.unit_price * units),
      ])
    }
  }

  rows
}
