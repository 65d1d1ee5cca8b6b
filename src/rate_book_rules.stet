// What a rate book means, for claims. None of this runs.
part of rate_book

// The pieces are the book's work: all of it, once each, and at the book's prices.
pub spec fn RateBook.is_listed_in(self, pieces: [Piece]) -> Bool {
  has_distinct_ids(pieces)
    and (every piece in pieces {
      any work in @work { @describes(work, piece) }
    })
    and every work in @work { @is_covered(work, pieces) }
}

pub spec fn has_distinct_ids(pieces: [Piece]) -> Bool {
  every a in 0..pieces.size {
    every b in 0..a { pieces[a].id != pieces[b].id }
  }
}

spec fn RateBook.is_covered(self, work: Work, pieces: [Piece]) -> Bool {
  every id: PieceId {
    if @has_piece(work, id) {
      any piece in pieces { piece.id == id }
    }
  }
}

pub spec fn RateBook.describes(self, work: Work, piece: Piece) -> Bool {
  @has_piece(work, piece.id)
    and piece.per_screen == work.per_screen
    and @hourly_rates.get(work.role) is some(rate)
    and piece.unit_price.units == (rate.units * work.hours.units + 50) / 100
}

// Work that's repeated has a piece for each of the book's platforms or languages.
spec fn RateBook.has_piece(self, work: Work, id: PieceId) -> Bool {
  id.work == work.id
    and is_place(id.platform, work.per.has(:platform), @platforms)
    and is_place(id.language, work.per.has(:language), @languages)
}

spec fn is_place(place: Text?, is_repeated: Bool, choices: [Choice]) -> Bool {
  if place is some(name) { is_repeated and is_named(choices, name) } else { not is_repeated }
}

spec fn is_named(choices: [Choice], name: Str) -> Bool {
  any choice in choices { choice.name == name }
}

spec fn has_distinct_names(choices: [Choice]) -> Bool {
  every a in 0..choices.size {
    every b in 0..a { choices[a].name != choices[b].name }
  }
}

pub spec fn RateBook.has_distinct_work(self) -> Bool {
  every a in 0..@work.size {
    every b in 0..a { @work[a].id != @work[b].id }
  }
}
