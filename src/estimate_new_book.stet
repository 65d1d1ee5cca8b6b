// Taking a newer rate book.
part of estimate

// A draft takes the whole of a newer rate book, and loses the choices that aren't in it. A signed
// estimate takes only what's new.
pub fn Estimate.take_book(edit self, newer: RateBook) {
  claim if fails { identical(self, old self) }
  claim @client == old @client and @budget == old @budget and identical(@terms, old @terms)
  claim if succeeds and @versions.is_empty() { @book.includes(newer) }
  claim every choice: Text {
    if (old @answers).has(choice) and @book.kind_of(choice) == (old @book).kind_of(choice) {
      @answers.count(choice) == (old @answers).count(choice)
    }
  }

  // It ticks nothing, apart from its own spelling of a language that was ticked.
  claim every choice: Text {
    if @answers.has(choice) and not (old @answers).has(choice) {
      any language in (old @book).languages {
        (old @answers).has(language.name) and rate_book.is_same_language(choice, language.name)
      }
    }
  }

  claim if not @versions.is_empty() {
    identical(@answers, old @answers) and @shortlist == old @shortlist
  }

  // A draft takes the book's conditions, and a signed estimate keeps its own.
  claim if succeeds {
    @book.terms == if @versions.is_empty() { newer.terms } else { (old @book).terms }
  }

  // **Work doesn't come back under another id.** If a signed estimate gains work with a name that
  // it had, the newer book has both.
  claim if succeeds and not @versions.is_empty() {
    every earlier in (old @book).work {
      every work in @book.work {
        if unicode.name_key(work.name) == unicode.name_key(earlier.name) {
          (old @book).has_work(work.id) or newer.has_work(earlier.id)
        }
      }
    }
  }

  // **A new kind of screen brings its work.** All that the newer book counts for each screen of a
  // kind that the estimate lacked, the estimate now counts in the same way, with its groundwork.
  claim if succeeds and not @versions.is_empty() {
    every work in newer.work {
      if work.per_screen is some(kind) and not (old @book).has_screens(kind) {
        @book.preserves(work)
      }
    }
  }

  saved = if @signed() is none { @redrafted_with(newer) } else { @extended_with(newer) }
  self = @rebuilt(saved)
}

// Returns this draft with the newer book in place of its own.
fn Estimate.redrafted_with(self, newer: RateBook) -> Saved {
  var saved = @to_saved()
  saved.book = newer
  languages = @carry_languages_into(edit saved.book)
  respelled = languages.filter(name => not @answers.has(name))
  gone = @answers.choices().filter(choice => saved.book.kind_of(choice) != @book.kind_of(choice))
  saved.answers = @answers.with_only(respelled, among: gone + respelled)
  saved.shortlist.retain(feature => saved.book.kind_of(feature) == :feature)
  saved
}

// Adds any ticked languages that the book lacks, such as those that were typed in. Returns all the
// ticked ones that it can price, as it spells them.
fn Estimate.carry_languages_into(self, edit newer: RateBook) -> List<Text> {
  var languages = List<Text>()
  for language in @book.languages {
    invariant every name in languages {
      any earlier in @book.languages {
        @answers.has(earlier.name) and rate_book.is_same_language(name, earlier.name)
      }
    }

    if @answers.has(language.name) and newer.add_language(language.name) is some(listed) {
      languages.push(listed)
    }
  }

  languages
}

// Returns this signed estimate with what's new in the book.
fn Estimate.extended_with(self, newer: RateBook) -> Saved {
  if @book.conflict_with(newer) is some(reason) { fail InvalidEstimate { reason } }
  Saved { ..@to_saved(), book: @book.extended_by(newer) }
}
