// What a rate book means, for claims. None of this runs.
part of rate_book

// **Each piece is listed once.** The pieces are all of the book's work, with its prices and needs.
pub spec fn RateBook.is_listed_in(self, pieces: [Piece]) -> Bool {
  @has_distinct_work()
    and has_distinct_ids(pieces)
    and (every piece in pieces {
      any work in @work { @describes(work, piece) }
    })
    and every work in @work { @is_covered(work, pieces) }
}

pub spec fn has_distinct_ids(pieces: [Piece]) -> Bool {
  every a in 0..pieces.size {
    every b in 0..a { pieces[a].id != pieces[b].id }
  }
}

spec fn RateBook.is_covered(self, work: Work, pieces: [Piece]) -> Bool {
  every id: PieceId {
    if @has_piece(work, id) {
      any piece in pieces { piece.id == id }
    }
  }
}

pub spec fn RateBook.describes(self, work: Work, piece: Piece) -> Bool {
  @has_piece(work, piece.id)
    and piece.per_screen == work.per_screen
    and @has_true_needs(piece.id, piece.needs)
    and @hourly_rates.get(work.role) is some(rate)
    and piece.unit_price.units == (rate.units * work.hours.units + 50) / 100
}

// Work that's repeated has a piece for each of the book's platforms or languages.
spec fn RateBook.has_piece(self, work: Work, id: PieceId) -> Bool {
  id.work == work.id
    and is_place(id.platform, work.per.has(:platform), @platforms)
    and is_place(id.language, work.per.has(:language), @languages)
}

spec fn is_place(place: Text?, is_repeated: Bool, choices: [Choice]) -> Bool {
  if place is some(name) { is_repeated and is_named(choices, name) } else { not is_repeated }
}

spec fn is_named(choices: [Choice], name: Str) -> Bool {
  any choice in choices { choice.name == name }
}

spec fn has_distinct_names(choices: [Choice]) -> Bool {
  every a in 0..choices.size {
    every b in 0..a { choices[a].name != choices[b].name }
  }
}

spec fn has_distinct_languages(languages: [Choice]) -> Bool {
  every a in 0..languages.size {
    every b in 0..a {
      unicode.name_key(languages[a].name) != unicode.name_key(languages[b].name)
    }
  }
}

pub spec fn RateBook.has_work(self, id: Str) -> Bool {
  any work in @work { work.id == id }
}

// This is the same work, with all of the original's groundwork and perhaps more.
spec fn Work.preserves(self, original: Work) -> Bool {
  identical(self, Work { ..original, needs: @needs }) and keeps_needs(original.needs, @needs)
}

pub spec fn RateBook.preserves(self, work: Work) -> Bool {
  any kept in @work { kept.preserves(work) }
}

pub spec fn RateBook.has_screens(self, kind: Str) -> Bool { is_named(@screens, kind) }

pub spec fn RateBook.has_distinct_work(self) -> Bool {
  every a in 0..@work.size {
    every b in 0..a { @work[a].id != @work[b].id }
  }
}

// **A piece is needed exactly when a remaining choice leads to it,** or the work that every app
// needs does, which is written as the choice `none`.
pub spec fn RateBook.calls_for(self, piece: PieceId, answers: Answers) -> Bool {
  any choice: Text? {
    remains(choice, answers) and @may_need(choice, piece) and @leads_to(choice, piece.work, answers)
  }
}

pub spec fn RateBook.has_true_needs(self, piece: PieceId, needs: [Need]) -> Bool {
  opaque
  every answers: Answers {
    (any need in needs { need.applies(answers) }) == @calls_for(piece, answers)
  }
}

spec fn remains(choice: Text?, answers: Answers) -> Bool {
  choice is not some(name) or answers.count(name) > 0
}

// A platform never needs another platform's piece, nor a language another language's.
spec fn RateBook.may_need(self, choice: Text?, piece: PieceId) -> Bool {
  name = choice else return true
  (piece.platform is none or piece.platform == name or not is_named(@platforms, name))
    and (piece.language is none or piece.language == name or not is_named(@languages, name))
}

spec data Links { count: Int }

spec fn RateBook.leads_to(self, choice: Text?, id: Text, answers: Answers) -> Bool {
  opaque
  any links: Links { @leads_within(choice, id, answers, links.count) }
}

// The choice names this work, or leads to work that names it and that there's some of to do.
spec fn RateBook.leads_within(self, choice: Text?, id: Text, answers: Answers, links: Int) -> Bool {
  decreases links

  if links <= 0 { return @names_work(choice, id) }
  any work in @work {
    work.needs.has(id)
      and @has_some(work, answers)
      and @leads_within(choice, work.id, answers, links - 1)
  }
}

spec fn RateBook.names_work(self, choice: Text?, id: Text) -> Bool {
  name = choice else return @every_app_needs.has(id)
  any listed in @platforms + @languages + @screens + @features {
    listed.name == name and listed.needs.has(id)
  }
}

spec fn RateBook.has_some(self, work: Work, answers: Answers) -> Bool {
  (not work.per.has(:language) or any language in @languages { answers.count(language.name) > 0 })
    and (work.per_screen is not some(kind) or answers.count(kind) > 0)
}

// This book has all of the older one's work, at the same rates and for the same places. They may
// have come to need more.
pub spec fn RateBook.includes(self, older: RateBook) -> Bool {
  @currency == older.currency
    and (every role, rate in older.hourly_rates { @hourly_rates.get(role) == rate })
    and (every work in older.work { @preserves(work) })
    and keeps_choices(older.platforms, @platforms)
    and keeps_choices(older.languages, @languages)
}

spec fn keeps_choices(earlier: [Choice], later: [Choice]) -> Bool {
  every choice in earlier {
    any kept in later {
      kept.name == choice.name and keeps_needs(choice.needs, kept.needs)
    }
  }
}

spec fn keeps_needs(earlier: [Text], later: [Text]) -> Bool {
  every id in earlier { later.has(id) }
}
