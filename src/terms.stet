// What turns the price of the work into what the client pays, and when.
import ./money { Money }
import ./payments { Stages }
import ./rate_book { Hundredths }

pub type Percent = Hundredths where 0 <= it <= 100

pub data Terms { discount: Percent = 0, tax: Percent = 0, stages: Stages = [] }

// With no stages there are no payments, so there's nothing to add up.
pub fn Terms.shares_add_up(self) -> Bool {
  @stages.is_empty() or payments.total_share(@stages) == 100
}

// What a total is made of.
pub data Parts { work: Money, discount: Money, tax: Money }

pub fn Parts.total(self) -> Money { @work - @discount + @tax }

pub fn Terms.parts(self, work: Money) -> Parts {
  discount = percent_of(work, @discount)
  Parts { work, discount, tax: percent_of(work - discount, @tax) }
}

pub fn Terms.total(self, work: Money) -> Money {
  claim if work >= 0 { result.units == @exact_total(work.units) }

  // No discount makes the agency pay, and no tax more than doubles the price.
  claim if work >= 0 { 0 <= result.units <= 2 * work.units }
  claim if @discount == 0 and @tax == 0 { result == work }

  @parts(work).total()
}

fn percent_of(amount: Money, percent: Percent) -> Money {
  amount.mul_div(percent.units, 10_000, :half_up) else panic("it's no more than the amount")
}

// A line that follows a list of work. A discount's amount is negative while the work's is positive.
pub data Adjustment { title: Text, amount: Money }

// The discount and the tax on going from one amount of work to another. They're rounded once for a
// whole estimate, so they can't be worked out from the difference alone.
pub fn Terms.adjustments(self, from: Money, to: Money) -> List<Adjustment> {
  claim if from >= 0 and to >= 0 {
    to.units - from.units + result.sum(line => line.amount.units)
      == @exact_total(to.units) - @exact_total(from.units)
  }

  (before, after) = (@parts(from), @parts(to))
  var lines = List<Adjustment>()
  if @discount != 0 {
    title = "Discount ({format(@discount)})"
    lines.push(Adjustment { title, amount: before.discount - after.discount })
  }

  if @tax != 0 {
    lines.push(Adjustment { title: "Tax ({format(@tax)})", amount: after.tax - before.tax })
  }

  lines
}

pub fn format(percent: Percent) -> Text { "{percent.text().without_trailing_zeros()}%" }

expect [format(0), format(10), format(12.5), format(100)] == ["0%", "10%", "12.5%", "100%"]

// Reads a percentage such as 12.5 or 12.5%.
pub fn parse_percent(typed: Str) -> Percent? {
  number = typed.trim_suffix("%").trim_end()
  if not number.bytes.all(byte => byte.is_digit() or byte == '.') { return none }
  if number.cut('.').1 is some(decimals) and decimals.size > 2 { return none }
  Percent.of(try Hundredths.read(number))
}

expect ["0", "100.00", "8.25 %", ".5"].filter_map(parse_percent) == [0, 100, 8.25, 0.5]
expect ["1.000", "1.2.3", ".", "%", "-0"].all(typed => parse_percent(typed) is none)

// The total in cents, for claims. The discount and the tax are each rounded half up.
pub spec fn Terms.exact_total(self, work: Int) -> Int {
  discounted = work - (work * @discount.units + 5000) / 10_000
  discounted + (discounted * @tax.units + 5000) / 10_000
}

// However the cents are rounded, less work never comes to a higher total.
pub proof fn less_work_never_costs_more(terms: Terms, less: Int, more: Int) {
  require 0 <= less <= more

  claim terms.exact_total(less) <= terms.exact_total(more)
}
