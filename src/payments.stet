// Divides a total into payments.
import ./money { Money }
import ./rate_book { Name }

pub const max_stages = 8

pub type Share = Int where 1 <= it <= 100
pub data Stage { name: Name, share: Share }
pub type Stages = List<Stage> where it.size <= max_stages

// A list of payments has one for each stage, in the same order, and then any Balances.
pub data Payment { amount: Money = 0, is_billed: Bool = false }

pub fn name(stages: [Stage], at: Size) -> Text {
  if stages.get(at) is some(stage) { stage.name } else { "Balance" }
}

pub fn total_share(stages: [Stage]) -> Int { stages.sum(stage => stage.share) }

pub fn billed_value(payments: [Payment]) -> Money {
  payments.filter(payment => payment.is_billed).sum(payment => payment.amount)
}

pub spec fn cents(payments: [Payment]) -> Int { payments.sum(payment => payment.amount.units) }

// Only the last Balance can be unbilled, since each change works that out afresh.
spec fn has_settled_balances(stages: [Stage], payments: [Payment]) -> Bool {
  every at in stages.size..payments.size - 1 { payments[at].is_billed }
}

pub spec fn adds_up_to(stages: [Stage], payments: [Payment], total: Money) -> Bool {
  if stages.is_empty() { return payments.is_empty() }
  payments.size >= stages.size
    and cents(payments) == total.units
    and has_settled_balances(stages, payments)
}

// Whether these could be the signed payments for this total.
pub fn are_valid(stages: [Stage], payments: [Payment], total: Money) -> Bool {
  claim result == adds_up_to(stages, payments, total)

  if stages.is_empty() { return payments.is_empty() }
  payments.size >= stages.size
    and payments.sum(payment => i128(payment.amount.units)) == total.units
    and (payments.size == stages.size
      or payments[stages.size..payments.size - 1].all(balance => balance.is_billed))
}

// Each billed payment is still in its place, and so has the same name.
pub spec fn keeps_billed(earlier: [Payment], later: [Payment]) -> Bool {
  every at, payment in earlier {
    if payment.is_billed { at < later.size and later[at] == payment }
  }
}

// Works out the payments for a total. `signed` has those of the latest signed document, if any.
pub fn schedule(stages: [Stage], signed: [Payment], total: Money) -> List<Payment> {
  proved require has_settled_balances(stages, signed)

  claim cents(result) == total.units
  claim result.size >= stages.size and has_settled_balances(stages, result)

  // The same payments are billed, at the same amounts.
  claim keeps_billed(signed, result) and keeps_billed(result, signed)

  // Only a Balance can come out as owed to the client.
  claim every payment in result[..stages.size] { payment.is_billed or payment.amount >= 0 }

  var payments = only_billed(stages, signed)
  remainder = total - billed_value(payments)
  if remainder >= 0 and payments.find_last_where(payment => not payment.is_billed) is some(last) {
    divide(edit payments, stages, last, remainder)
  } else if remainder != 0 {
    payments.push(Payment { amount: remainder })
  }

  payments
}

// Unbilled stages go back to nothing, and an unbilled Balance, which can only be last, is dropped.
fn only_billed(stages: [Stage], signed: [Payment]) -> List<Payment> {
  proved require has_settled_balances(stages, signed)

  claim result.size >= stages.size
  claim keeps_billed(signed, result) and keeps_billed(result, signed)
  claim every at, payment in result {
    payment.is_billed or (at < stages.size and payment.amount == 0)
  }

  var payments = signed.map(payment => if payment.is_billed { payment } else { Payment {} })
  if payments.size > stages.size and not payments[payments.size - 1].is_billed {
    _ = payments.pop()
  }

  payments.grow_to(stages.size, Payment {})
  payments
}

// Gives each unbilled stage its share of the amount, rounded down, and the one at `last` what's
// left.
fn divide(edit payments: List<Payment>, stages: [Stage], last: Size, amount: Money) {
  proved require last < stages.size <= payments.size
    and not payments[last].is_billed
    and amount >= 0
  proved require every payment in payments { payment.is_billed or payment.amount == 0 }

  claim cents(payments) == cents(old payments) + amount.units
  claim payments.size == (old payments).size
  claim every at, payment in old payments {
    if payment.is_billed {
      payments[at] == payment
    } else {
      not payments[at].is_billed and payments[at].amount >= 0
    }
  }

  shares = unbilled_share(stages, payments)
  var left = amount
  for at in 0..last {
    invariant cents(payments) + left.units == cents(old payments) + amount.units
    invariant every later in at..payments.size { payments[later] == (old payments)[later] }
    invariant left.units * shares
      >= amount.units * (shares - share_before(stages, old payments, at))

    if payments[at].is_billed { continue }
    payments[at].amount =
      amount.mul_div(stages[at].share, shares, :down) else panic("it's no more than the amount")
    left -= payments[at].amount
  }

  payments[last].amount = left
}

// The shares of the unbilled stages that come before this position.
spec fn share_before(stages: [Stage], payments: [Payment], end: Int) -> Int {
  decreases end
  claim result >= 0

  if end <= 0 or end > stages.size or end > payments.size { return 0 }
  share_before(stages, payments, end - 1)
    + if payments[end - 1].is_billed { 0 } else { stages[end - 1].share }
}

fn unbilled_share(stages: [Stage], payments: [Payment]) -> Int {
  claim result == share_before(stages, payments, stages.size)
  claim every end in 0..=stages.size { share_before(stages, payments, end) <= result }

  var shares = 0
  for at, stage in stages {
    if not payments[at].is_billed { shares += stage.share }
  }

  shares
}
