// An estimate as JSON. The file may have been edited by hand, so what's read is checked again.
part of estimate

data Saved {
  client: Text,
  budget: Price?,
  answers: Answers,
  shortlist: Shortlist = [],
  terms: Terms = Terms {},
  signed: List<Version> = [],
  payments: List<Payment> = [],
  completed: List<Completed> = [],
  book: RateBook,
}

data Completed { piece: PieceId, units: Count }

Saved is Json { is_saved = true }

pub data InvalidEstimate { reason: Text }

pub fn Estimate.to_json(self) -> Text { json.pretty(json.encode(@to_saved())) + "\n" }

pub fn Estimate.from_json(source: [u8]) -> Estimate {
  restore(json.decode_saved<Saved>(source) catch e { fail InvalidEstimate { reason: "{e}" } })
}

// **Saving loses nothing.** This starts from the record, so the JSON in between is only tested.
pub proof fn reopening_keeps_everything(estimate: Estimate) {
  claim if estimate.rebuilt(estimate.to_saved()) returns reopened {
    identical(reopened, Estimate { ..estimate, pieces: reopened.pieces })
      and pricing.keeps_work(estimate.pieces, reopened.pieces)
  }
}

// Restores a saved copy of this estimate, which may have been given another book or other answers.
fn Estimate.rebuilt(self, saved: Saved) -> Estimate {
  claim if succeeds { result.holds(saved) }
  claim if succeeds and saved.book.includes(@book) and saved.records(@pieces) {
    pricing.keeps_work(@pieces, result.pieces)
  }

  restored = restore(saved)
  prove if saved.book.includes(@book) {
    every piece in @pieces {
      any kept in restored.pieces { kept.id == piece.id and kept.unit_price == piece.unit_price }
    }
  } by {
    prove every piece in @pieces {
      any kept in restored.pieces { kept.id == piece.id and kept.unit_price == piece.unit_price }
    } by {
      rate_book.prices_carry_over(@book, piece, restored.book, restored.pieces)
    }
  }

  restored
}

spec fn Saved.records(self, pieces: [Piece]) -> Bool {
  every piece in pieces {
    piece.completed == 0
      or any work in @completed { work.piece == piece.id and work.units == piece.completed }
  }
}

spec fn Estimate.holds(self, saved: Saved) -> Bool {
  @client == saved.client
    and @budget == saved.budget
    and @shortlist == saved.shortlist
    and identical(@answers, saved.answers)
    and identical(@terms, saved.terms)
    and identical(@versions, saved.signed)
    and @signed_payments == saved.payments
    and identical(@book, saved.book)
    and saved.records(@pieces)
    and every work in saved.completed {
      any piece in @pieces { piece.id == work.piece and piece.completed == work.units }
    }
}

fn Estimate.to_saved(self) -> Saved {
  claim @holds(result)

  Saved {
    client: @client,
    budget: @budget,
    answers: copy @answers,
    shortlist: copy @shortlist,
    terms: copy @terms,
    signed: copy @versions,
    payments: copy @signed_payments,
    completed: @pieces
      .filter(piece => piece.completed > 0)
      .map(piece => Completed { piece: piece.id, units: piece.completed }),
    book: copy @book,
  }
}

fn restore(take saved: Saved) -> Estimate {
  claim if succeeds { result.holds(old saved) }

  var pieces = saved.book.pieces() catch e { fail InvalidEstimate { reason: e.reason } }
  units = completed_units(saved.completed, pieces)
  restore_completed(edit pieces, units, saved.signed)
  check_answers(saved.answers, saved.book)
  check_shortlist(saved.shortlist, saved.book)
  if saved.signed.last() is some(version) {
    check_answers(version.answers, saved.book)
    if saved.terms.total(pricing.total(pieces, version.answers)) != version.total {
      fail InvalidEstimate { reason: "its rates don't give the price that was signed" }
    }

    if not saved.terms.shares_add_up()
        or not payments.are_valid(saved.terms.stages, saved.payments, version.total) {
      fail InvalidEstimate {
        reason: "its payments don't fit its stages and the price that was signed",
      }
    }
  } else if not saved.payments.is_empty() {
    fail InvalidEstimate { reason: "it has payments, but hasn't been signed" }
  }

  Estimate {
    client: saved.client,
    budget: saved.budget,
    book: saved.book,
    pieces,
    answers: saved.answers,
    shortlist: saved.shortlist,
    terms: saved.terms,
    versions: saved.signed,
    signed_payments: saved.payments,
  }
}

fn completed_units(completed: [Completed], pieces: [Piece]) -> Map<PieceId, Count> {
  claim if succeeds {
    every work in completed {
      result.get(work.piece) == work.units and any piece in pieces { piece.id == work.piece }
    }
  }

  claim if succeeds {
    every id, done in result {
      any work in completed { work.piece == id and work.units == done }
    }
  }

  ids = Set.of(pieces.map(piece => piece.id))
  var units = Map<PieceId, Count>()
  for work in completed {
    if not ids.has(work.piece) or units.has(work.piece) {
      fail InvalidEstimate {
        reason: "its completed work has to be in its rate book, and listed once",
      }
    }

    units[work.piece] = work.units
  }

  units
}

fn restore_completed(edit pieces: List<Piece>, units: Map<PieceId, Count>, versions: [Version]) {
  claim pieces.size == (old pieces).size
  claim if succeeds {
    every at, piece in pieces {
      piece.id == (old pieces)[at].id and piece.completed == (units.get(piece.id) else 0)
    }
  }

  for edit piece in pieces {
    done = units.get(piece.id) else 0
    if not was_signed_for(piece, done, versions) {
      fail InvalidEstimate {
        reason: "more of \"{piece.title()}\" is completed than was signed for",
      }
    }

    piece.completed = done
  }
}

fn check_answers(given: Answers, book: RateBook) {
  for choice in given.choices() {
    kind = book.kind_of(choice)
      else fail InvalidEstimate { reason: "its rate book has no \"{choice}\"" }
    if kind is not :screens and given.count(choice) > 1 {
      fail InvalidEstimate { reason: "\"{choice}\" is ticked more than once" }
    }
  }
}

fn check_shortlist(shortlist: [Text], book: RateBook) {
  if book.features.count(feature => shortlist.has(feature.name)) != shortlist.size {
    fail InvalidEstimate {
      reason: "its shortlist has to name features of its rate book, once each",
    }
  }
}
