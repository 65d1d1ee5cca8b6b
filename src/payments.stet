// Divides a total into payments.
import ./money { Money }
import ./rate_book { Name }

pub const max_stages = 8

pub type Share = Int where 1 <= it <= 100
pub data Stage { name: Name, share: Share }
pub type Stages = List<Stage> where it.size <= max_stages

// A list of payments has one for each stage, in the same order, and then any Balances.
pub data Payment { amount: Money = 0, is_billed: Bool = false }

pub fn name(stages: [Stage], at: Size) -> Text {
  if stages.get(at) is some(stage) { stage.name } else { "Balance" }
}

pub fn total_share(stages: [Stage]) -> Int { stages.sum(stage => stage.share) }

pub fn billed_value(payments: [Payment]) -> Money {
  payments.filter(payment => payment.is_billed).sum(payment => payment.amount)
}

// Whether these could be the signed payments for this total.
pub fn are_valid(stages: [Stage], payments: [Payment], total: Money) -> Bool {
  if stages.is_empty() { return payments.is_empty() }
  payments.size >= stages.size
    and payments.sum(payment => i128(payment.amount.units)) == total.units
    and (payments.size == stages.size
      or payments[stages.size..payments.size - 1].all(balance => balance.is_billed))
}

// Each billed payment is still in its place, and so has the same name.
pub spec fn keeps_billed(earlier: [Payment], later: [Payment]) -> Bool {
  every at, payment in earlier {
    if payment.is_billed { at < later.size and later[at] == payment }
  }
}

// Works out the payments for a total. `signed` has those of the latest signed document, if any.
pub fn schedule(stages: [Stage], signed: [Payment], total: Money) -> List<Payment> {
  var payments = only_billed(stages, signed)
  remainder = total - billed_value(payments)
  if remainder >= 0 and payments.find_last_where(payment => not payment.is_billed) is some(last) {
    divide(edit payments, stages, last, remainder)
  } else if remainder != 0 {
    payments.push(Payment { amount: remainder })
  }

  payments
}

// Unbilled stages go back to nothing, and an unbilled Balance, which can only be last, is dropped.
fn only_billed(stages: [Stage], signed: [Payment]) -> List<Payment> {
  var payments = signed.map(payment => if payment.is_billed { payment } else { Payment {} })
  if payments.size > stages.size and not payments[payments.size - 1].is_billed {
    _ = payments.pop()
  }

  payments.grow_to(stages.size, Payment {})
  payments
}

// Gives each unbilled stage its share of the amount, rounded down, and the one at `last` what's
// left.
fn divide(edit payments: List<Payment>, stages: [Stage], last: Size, amount: Money) {
  shares = unbilled_share(stages, payments)
  var left = amount
  for at in 0..last {
    if payments[at].is_billed { continue }
    payments[at].amount =
      amount.mul_div(stages[at].share, shares, :down) else panic("it's no more than the amount")
    left -= payments[at].amount
  }

  payments[last].amount = left
}

fn unbilled_share(stages: [Stage], payments: [Payment]) -> Int {
  var shares = 0
  for at, stage in stages {
    if not payments[at].is_billed { shares += stage.share }
  }

  shares
}
