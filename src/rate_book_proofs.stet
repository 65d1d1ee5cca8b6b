// Why the search for needs finds just what rate_book_rules.stet describes.
part of rate_book

// Whenever this need applies, its choice does lead to the work.
spec fn RateBook.is_sound(self, id: Text, need: Need) -> Bool {
  opaque
  every answers: Answers {
    if need.applies(answers) { @leads_to(need.choice, id, answers) }
  }
}

// `next` is what `need` becomes for the groundwork of `work`.
spec fn RateBook.passes_down(self, need: Need, work: Work, next: Need) -> Bool {
  opaque
  next.choice == need.choice and every answers: Answers {
    next.applies(answers) == (need.applies(answers) and @has_some(work, answers))
  }
}

spec fn RateBook.has_direct_needs(self, found: [(Text, Need)]) -> Bool {
  every choice: Text? {
    every id: Text {
      if @names_work(choice, id) {
        any entry in found {
          entry.0 == id and entry.1.choice == choice and entry.1.only_with.is_empty()
        }
      }
    }
  }
}

spec fn RateBook.are_sound(self, found: [(Text, Need)]) -> Bool {
  every entry in found { @is_sound(entry.0, entry.1) }
}

// Each need that has been followed has passed down to all of its groundwork.
spec fn RateBook.is_closed(self, followed: [(Text, Need)], found: [(Text, Need)]) -> Bool {
  every entry in followed {
    every work in @work {
      if work.id == entry.0 {
        any next: Need {
          @passes_down(entry.1, work, next)
            and every groundwork in work.needs { found.has((groundwork, next)) }
        }
      }
    }
  }
}

spec fn RateBook.is_indexed_by(self, by_id: Map<Text, Work>) -> Bool {
  (every work in @work { by_id.get(work.id) == work })
    and every id, work in by_id { work.id == id and @work.has(work) }
}

// These needs stand for just the choices that lead to the work, whatever the answers are.
spec fn RateBook.are_needs_of(self, id: Text, needs: [Need]) -> Bool {
  opaque
  (every need in needs { @is_sound(id, need) }) and every answers: Answers {
    every choice: Text? {
      if remains(choice, answers) and @leads_to(choice, id, answers) {
        any need in needs { need.choice == choice and need.applies(answers) }
      }
    }
  }
}

proof fn links_lead(book: RateBook, choice: Text?, id: Text, answers: Answers, links: Links) {
  require book.leads_within(choice, id, answers, links.count)

  claim book.leads_to(choice, id, answers)
}

proof fn one_more_link(book: RateBook, choice: Text?, work: Work, id: Text, answers: Answers) {
  require book.work.has(work), work.needs.has(id), book.has_some(work, answers)
  require book.leads_to(choice, work.id, answers)

  claim book.leads_to(choice, id, answers)

  prove every links: Links {
    if book.leads_within(choice, work.id, answers, links.count) {
      book.leads_to(choice, id, answers)
    }
  } by {
    links_lead(book, choice, id, answers, Links { count: max(links.count, 0) + 1 })
  }
}

proof fn groundwork_is_sound(book: RateBook, need: Need, work: Work, next: Need, id: Text) {
  require book.work.has(work), work.needs.has(id)
  require book.is_sound(work.id, need), book.passes_down(need, work, next)

  claim book.is_sound(id, next)

  prove every answers: Answers {
    if next.applies(answers) { book.leads_to(next.choice, id, answers) }
  } by {
    one_more_link(book, need.choice, work, id, answers)
  }
}

proof fn search_finds(
  book: RateBook,
  found: [(Text, Need)],
  choice: Text?,
  id: Text,
  answers: Answers,
  links: Int,
) {
  require book.has_direct_needs(found), book.is_closed(found, found)
  require remains(choice, answers), book.leads_within(choice, id, answers, links)
  decreases links

  claim any entry in found {
    entry.0 == id and entry.1.choice == choice and entry.1.applies(answers)
  }

  if links > 0
      and book.work.first_where(work => {
        work.needs.has(id)
          and book.has_some(work, answers)
          and book.leads_within(choice, work.id, answers, links - 1)
      }) is some(work) {
    search_finds(book, found, choice, work.id, answers, links - 1)
  }
}

proof fn search_is_exact(book: RateBook, found: [(Text, Need)], id: Text, needs: [Need]) {
  require book.has_direct_needs(found), book.is_closed(found, found), book.are_sound(found)
  require every need: Need { needs.has(need) == found.has((id, need)) }

  claim book.are_needs_of(id, needs)

  prove every answers: Answers {
    every choice: Text? {
      every links: Links {
        if remains(choice, answers) and book.leads_within(choice, id, answers, links.count) {
          any need in needs { need.choice == choice and need.applies(answers) }
        }
      }
    }
  } by {
    search_finds(book, found, choice, id, answers, links.count)
  }
}

pub proof fn prices_carry_over(older: RateBook, piece: Piece, newer: RateBook, pieces: [Piece]) {
  require any work in older.work { older.describes(work, piece) }
  require newer.includes(older), newer.is_listed_in(pieces)

  claim any kept in pieces { kept.id == piece.id and kept.unit_price == piece.unit_price }
}
