// An estimate's terms, which can be edited until it's signed, and its payments.
part of estimate

pub fn Estimate.set_terms(edit self, take edited: Terms) {
  claim succeeds == @versions.is_empty()
  claim identical(self, Estimate { ..old self, terms: if succeeds { edited } else { old @terms } })

  if @signed() is not none { fail Refusal.terms_signed }
  @terms = edited
}

// The payments in the document that the client would sign next. There are none unless the stages'
// shares come to 100.
pub fn Estimate.next_payments(self) -> List<Payment> {
  // **The payments add up to the total.**
  claim if payments.total_share(@terms.stages) == 100 { payments.cents(result) == @total().units }
  claim if @terms.shares_add_up() { payments.adds_up_to(@terms.stages, result, @total()) }

  // A change leaves billed payments alone, and calls no other payment billed.
  claim payments.keeps_billed(@signed_payments, result)
    and payments.keeps_billed(result, @signed_payments)

  if payments.total_share(@terms.stages) != 100 { return [] }
  payments.schedule(@terms.stages, @signed_payments, @total())
}

// Records that a payment of the latest signed document has been billed, at its amount there.
pub fn Estimate.bill(edit self, at: Size) {
  require at < @signed_payments.size

  claim identical(self, Estimate { ..old self, signed_payments: @signed_payments })
  claim @signed_payments.size == (old @signed_payments).size
  claim every other, payment in old @signed_payments {
    @signed_payments[other].amount == payment.amount
      and @signed_payments[other].is_billed == (payment.is_billed or other == at)
  }

  @signed_payments[at].is_billed = true
}
