// Putting an estimate back as it was.
part of estimate

// What can be taken back. It leaves out what's signed, completed or billed, since that can't be.
pub data Snapshot {
  client: Text,
  budget: Price?,
  book: RateBook,
  answers: Answers,
  shortlist: Shortlist,
  terms: Terms,
  // How many documents had been signed by then.
  signings: Size,
}

pub fn Estimate.snapshot(self) -> Snapshot {
  Snapshot {
    client: @client,
    budget: @budget,
    book: @book,
    answers: @answers,
    shortlist: @shortlist,
    terms: @terms,
    signings: @versions.size,
  }
}

// A signing settles all that came before it.
pub fn Estimate.can_go_back_to(self, earlier: Snapshot) -> Bool {
  earlier.signings == @versions.size
}

// Goes back to a snapshot of this estimate. Work that has been completed since then stays
// completed, and payments stay billed.
pub fn Estimate.go_back(edit self, earlier: Snapshot) {
  require @can_go_back_to(earlier)
  require @versions.is_empty() or (earlier.terms == @terms and earlier.book.terms == @book.terms)

  claim @client == earlier.client and @budget == earlier.budget and @book == earlier.book
  claim identical(@answers, earlier.answers) and @shortlist == earlier.shortlist
  claim @terms == earlier.terms

  // **Nothing that's final is taken back.**
  claim identical(@versions, old @versions) and @signed_payments == old @signed_payments
  claim every piece in old @pieces { piece.completed == 0 or is_among(piece, @pieces) }

  // Once it's signed, work can only go, and what stays is as it was.
  claim if not @versions.is_empty() {
    @book.terms == (old @book).terms and every piece in @pieces { is_among(piece, old @pieces) }
  }

  // Listing a large book's pieces is slow, and most steps leave the book alone.
  if earlier.book != @book { self = @with_book_of(earlier) }
  @client = earlier.client
  @budget = earlier.budget
  @answers = earlier.answers
  @shortlist = earlier.shortlist
  @terms = earlier.terms
}

spec fn is_among(piece: Piece, pieces: [Piece]) -> Bool {
  any other in pieces {
    other.id == piece.id
      and other.unit_price == piece.unit_price
      and other.completed == piece.completed
  }
}

// Returns this estimate with the snapshot's book, and its choices from that book.
fn Estimate.with_book_of(self, earlier: Snapshot) -> Estimate {
  saved = Saved {
    ..@to_saved(),
    book: earlier.book,
    answers: earlier.answers,
    shortlist: earlier.shortlist,
  }

  restored = restore(saved) catch e { panic("it had this book before, but {e.reason}") }
  if @signed() is not none and not has_prices_of(restored.pieces, @pieces) {
    panic("a signed estimate's book only gains work")
  }

  restored
}

// Whether each of these pieces is among the others, at the same price.
fn has_prices_of(pieces: [Piece], others: [Piece]) -> Bool {
  claim if result {
    every piece in pieces {
      any other in others {
        other.id == piece.id and other.unit_price == piece.unit_price
      }
    }
  }

  prices = Map.of(others, other => (other.id, other.unit_price))
  pieces.all(piece => prices.get(piece.id) == piece.unit_price)
}
