// An estimate's terms, which can be edited until it's signed.
part of estimate

pub fn Estimate.set_terms(edit self, take edited: Terms) {
  claim succeeds == @versions.is_empty()
  claim identical(self, Estimate { ..old self, terms: if succeeds { edited } else { old @terms } })

  if @signed() is not none { fail Refusal.terms_signed }
  @terms = edited
}
