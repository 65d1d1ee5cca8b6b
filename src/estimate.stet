// One client's estimate. It keeps its own copy of the rate book, so that a price that has been
// quoted doesn't move when the agency's book does.
import json { Json }
import time { Date }
import unicode
import ./answers { Answers, Count, max_count }
import ./money { Money, Price }
import ./payments { Payment }
import ./pricing { Piece, PieceId }
import ./rate_book { Name, RateBook }
import ./terms { Adjustment, Terms }

part estimate_file, estimate_new_book, estimate_signing, estimate_terms, estimate_undo

pub type Estimate {
  pub client: Text = "",
  pub budget: Price? = none,
  pub readonly book: RateBook,
  pub readonly pieces: List<Piece>,
  pub readonly answers: Answers = Answers.new(),
  // The optional features, which may or may not be ticked.
  pub readonly shortlist: Shortlist = [],
  pub readonly terms: Terms = Terms {},
  pub readonly versions: List<Version> = [],
  // Those of the latest signed document. Billing one marks it here.
  pub readonly signed_payments: List<Payment> = [],
}
  claim @book.is_listed_in(@pieces)

  // **The signed price doesn't move.** The signed answers always come to the signed total, and no
  // version is altered or removed.
  claim if @versions.last() is some(version) {
    @terms.exact_total(pricing.exact_total(@pieces, version.answers)) == version.total.units
  }
  claim every method { (old @versions).is_empty() or identical(@terms, old @terms) }
  claim every method {
    @versions.size >= (old @versions).size
      and every at in 0..(old @versions).size { identical(@versions[at], (old @versions)[at]) }
  }

  // **The signed payments add up to the signed total.**
  claim if @versions.last() is some(version) {
    @terms.shares_add_up() and payments.adds_up_to(@terms.stages, @signed_payments, version.total)
  } else {
    @signed_payments.is_empty()
  }

  // **A billed payment never changes or disappears,** and only signing moves any other.
  claim every method {
    payments.keeps_billed(old @signed_payments, @signed_payments)
  }
  claim every method except [sign, bill] { @signed_payments == old @signed_payments }

  // **Only signed work is completed,** and no more of it than some version was signed for.
  claim every piece in @pieces { was_signed_for(piece, piece.completed, @versions) }

  // **Completed work stays completed,** at the same price. Only a draft can be repriced. Going
  // back can remove work that isn't completed, so it has claims of its own.
  claim every method except [go_back] {
    (old @versions).is_empty() or pricing.keeps_work(old @pieces, @pieces)
  }
  claim every method except [go_back] { (old @versions).is_empty() or @book.includes(old @book) }

  // Nothing else moves a piece or, even in a draft, reprices one.
  claim every method except [take_book, add_language, go_back] {
    @pieces.size == (old @pieces).size and every at in 0..@pieces.size {
      @pieces[at].completed >= (old @pieces)[at].completed
        and @pieces[at].unit_price == (old @pieces)[at].unit_price
    }
  }

// Each feature on the list doubles the combinations that there are to read.
const max_shortlist = 8

pub type Shortlist = List<Text> where it.size <= max_shortlist

pub table Refusal | message: Str {
  shortlist_full  | "The list of optional features is full. Take one off first."
  no_client       | "Press c to name the client first."
  no_platform     | "Tick a platform first. Without one, the price leaves out building the app."
  no_changes      | "Nothing has changed since the client signed."
  uneven_shares   | "The stages' shares don't come to 100%. Press 5 to change them."
  terms_signed    | "The proposal is signed, so its discount, tax and stages can't be edited."
}

pub fn Estimate.new(take book: RateBook) -> Estimate { Estimate { pieces: book.pieces(), book } }

// Ticks a language, which the rate book needn't list.
pub fn Estimate.add_language(edit self, typed: Name) {
  claim if fails { identical(self, old self) }
  claim pricing.keeps_work(old @pieces, @pieces)
  claim @client == old @client and @budget == old @budget and @shortlist == old @shortlist
  claim identical(@terms, old @terms)
  claim every choice: Text {
    if (old @answers).has(choice) { @answers.has(choice) }
  }

  var saved = @to_saved()
  listed = saved.book.add_language(typed)
    else fail InvalidEstimate { reason: "The rate book can't price {typed} as a language." }
  saved.answers = @answers.changed(listed, 1)
  self = @rebuilt(saved)
}

// The work at its list prices.
pub fn Estimate.work(self) -> Money { pricing.total(@pieces, @answers) }

// What the client pays: the work, less the discount, plus tax.
pub fn Estimate.total(self) -> Money { @total_for(@answers) }

fn Estimate.total_for(self, given: Answers) -> Money {
  claim result.units == @terms.exact_total(pricing.exact_total(@pieces, given))

  @terms.total(pricing.total(@pieces, given))
}

// The discount and the tax on going from one set of answers to another.
pub fn Estimate.adjustments(self, from: Answers, to: Answers) -> List<Adjustment> {
  @terms.adjustments(pricing.total(@pieces, from), pricing.total(@pieces, to))
}

// **Work is charged exactly while a remaining choice leads to it,** or once it's completed.
pub proof fn is_charged_as_the_book_says(estimate: Estimate, piece: Piece, answers: Answers) {
  require estimate.pieces.has(piece)

  claim piece.charged_units(answers)
    == if estimate.book.calls_for(piece.id, answers) {
      max(piece.units(answers), piece.completed)
    } else {
      piece.completed
    }
}

// What ticking this choice would add to the total, or for screens, what one more would.
pub fn Estimate.added_cost(self, choice: Str) -> Money {
  require @answers.count(choice) < max_count

  claim result >= 0

  more = @answers.changed(choice, @answers.count(choice) + 1)
  proof pricing.less_never_costs_more(@pieces, @answers, more)
  @total_for(more) - @total()
}

// What dropping this choice would take off the total, or for screens, what one fewer would.
pub fn Estimate.saving(self, choice: Str) -> Money {
  require @answers.has(choice)

  claim 0 <= result <= @total() - @terms.total(pricing.completed_value(@pieces))

  less = @answers.changed(choice, @answers.count(choice) - 1)
  proof pricing.less_never_costs_more(@pieces, less, @answers)
  proof pricing.completed_work_is_paid(@pieces, less)
  proof terms.less_work_never_costs_more(
    @terms,
    pricing.completed_value(@pieces).units,
    pricing.exact_total(@pieces, less),
  )
  @total() - @total_for(less)
}

pub fn Estimate.answer(edit self, choice: Str, count: Count) {
  claim @answers.count(choice) == count
  claim every other: Text {
    other == choice or @answers.count(other) == (old @answers).count(other)
  }

  // **True prices.** The total moves by exactly what was shown beside the choice.
  claim if count == (old @answers).count(choice) + 1 {
    @total() == (old self).total() + (old self).added_cost(choice)
  }

  claim if count == (old @answers).count(choice) - 1 {
    @total() == (old self).total() - (old self).saving(choice)
  }

  @answers = @answers.changed(choice, count)
}

pub fn Estimate.toggle(edit self, choice: Str) {
  claim @answers.count(choice) == if (old @answers).count(choice) == 0 { 1 } else { 0 }
  claim every other: Text {
    other == choice or @answers.count(other) == (old @answers).count(other)
  }

  // **True prices,** for the key that ticks and unticks.
  claim if (old @answers).count(choice) == 0 {
    @total() == (old self).total() + (old self).added_cost(choice)
  }

  claim if (old @answers).count(choice) == 1 {
    @total() == (old self).total() - (old self).saving(choice)
  }

  @answer(choice, if @answers.has(choice) { 0 } else { 1 })
}

pub fn Estimate.toggle_optional(edit self, feature: Str) {
  claim identical(self, Estimate { ..old self, shortlist: @shortlist })
  claim fails == (not (old @shortlist).has(feature) and (old @shortlist).size == 8)
  claim every name: Text {
    (@shortlist.has(name) != (old @shortlist).has(name)) == (succeeds and name == feature)
  }

  if @shortlist.has(feature) { return @shortlist.retain(other => other != feature) }
  if @shortlist.size == max_shortlist { fail Refusal.shortlist_full }
  @shortlist.push(feature)
}

// The answers with just these of the optional features ticked.
pub fn Estimate.answers_with(self, features: [Text]) -> Answers {
  @answers.with_only(features, among: @shortlist)
}

pub fn Estimate.total_with(self, features: [Text]) -> Money { @total_for(@answers_with(features)) }

pub fn Estimate.pick(edit self, features: [Text]) {
  claim @total() == (old self).total_with(features)
  claim every feature in @shortlist {
    @answers.count(feature) == if features.has(feature) { 1 } else { 0 }
  }

  // Nothing else changes.
  claim identical(self, Estimate { ..old self, answers: @answers })
  claim every other: Text {
    @shortlist.has(other) or @answers.count(other) == (old @answers).count(other)
  }

  @answers = @answers_with(features)
}

pub fn Estimate.is_within_budget(self, total: Money) -> Bool {
  if @budget is some(budget) { total <= budget } else { true }
}

// Says how much of the budget this total leaves, or by how much it's over.
pub fn Estimate.budget_gap(self, total: Money) -> Text {
  budget = @budget else return ""
  if @is_within_budget(total) {
    "{@format(budget - total)} left"
  } else {
    "{@format(total - budget)} over"
  }
}

pub fn Estimate.format(self, amount: Money) -> Text { money.format(amount, @book.currency) }

pub fn Estimate.format_change(self, amount: Money) -> Text {
  money.format_change(amount, @book.currency)
}
