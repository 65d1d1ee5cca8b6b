// An estimate as JSON. The file may have been edited by hand, so what's read is checked again.
part of estimate

data Saved {
  client: Text,
  budget: Price?,
  answers: Answers,
  shortlist: Shortlist = [],
  signed: List<Version> = [],
  completed: List<Completed> = [],
  book: RateBook,
}

data Completed { piece: PieceId, units: Count }

Saved is Json { is_saved = true }

pub data InvalidEstimate { reason: Text }

pub fn Estimate.to_json(self) -> Text { json.pretty(json.encode(@to_saved())) + "\n" }

pub fn Estimate.from_json(source: [u8]) -> Estimate {
  restore(json.decode_saved<Saved>(source) catch e { fail InvalidEstimate { reason: "{e}" } })
}

fn Estimate.to_saved(self) -> Saved {
  Saved {
    client: @client,
    budget: @budget,
    answers: copy @answers,
    shortlist: copy @shortlist,
    signed: copy @versions,
    completed: @pieces
      .filter(piece => piece.completed > 0)
      .map(piece => Completed { piece: piece.id, units: piece.completed }),
    book: copy @book,
  }
}

fn restore(take saved: Saved) -> Estimate {
  var pieces = saved.book.pieces() catch e { fail InvalidEstimate { reason: e.reason } }
  restore_completed(edit pieces, saved.completed, saved.signed)
  check_answers(saved.answers, saved.book)
  check_shortlist(saved.shortlist, saved.book)
  if saved.signed.last() is some(version) {
    check_answers(version.answers, saved.book)
    if pricing.total(pieces, version.answers) != version.total {
      fail InvalidEstimate { reason: "its rates don't give the price that was signed" }
    }
  }

  Estimate {
    client: saved.client,
    budget: saved.budget,
    book: saved.book,
    pieces,
    answers: saved.answers,
    shortlist: saved.shortlist,
    versions: saved.signed,
  }
}

fn restore_completed(edit pieces: List<Piece>, completed: [Completed], versions: [Version]) {
  units = Map.of(completed, work => (work.piece, work.units))
  if pieces.count(piece => units.has(piece.id)) != completed.size {
    fail InvalidEstimate {
      reason: "its completed work has to be in its rate book, and listed once",
    }
  }

  for edit piece in pieces {
    done = units.get(piece.id) else 0
    if not was_signed_for(piece, done, versions) {
      fail InvalidEstimate {
        reason: "more of \"{piece.title()}\" is completed than was signed for",
      }
    }

    piece.completed = done
  }
}

fn check_answers(given: Answers, book: RateBook) {
  for choice in given.choices() {
    kind = book.kind_of(choice)
      else fail InvalidEstimate { reason: "its rate book has no \"{choice}\"" }
    if kind is not :screens and given.count(choice) > 1 {
      fail InvalidEstimate { reason: "\"{choice}\" is ticked more than once" }
    }
  }
}

fn check_shortlist(shortlist: [Text], book: RateBook) {
  if book.features.count(feature => shortlist.has(feature.name)) != shortlist.size {
    fail InvalidEstimate {
      reason: "its shortlist has to name features of its rate book, once each",
    }
  }
}
