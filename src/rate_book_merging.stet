// Merges a newer book into that of a signed estimate, and finds what would make that unsafe. In
// each method of a book here, `self` is the older one.
part of rate_book

// Says why `newer` can't be merged into this book, or returns none if it can.
pub fn RateBook.conflict_with(self, newer: RateBook) -> Text? {
  if newer.currency != @currency {
    "it's in another currency"
  } else if @find_new_id(newer) is some((work, id)) {
    "{work.name} has changed its id from \"{work.id}\" to \"{id}\", so it could be charged twice"
  } else if @find_new_kind(newer) is some((work, kind)) {
    "{work.name} is now for each of \"{kind}\", a kind that the estimate lacks"
  } else {
    none
  }
}

// Finds work whose id `newer` has dropped, and whose name it gives to an id that this book lacks.
// Returns that work and its new id.
fn RateBook.find_new_id(self, newer: RateBook) -> (Work, Text)? {
  claim if result is none {
    every earlier in @work {
      every work in newer.work {
        if unicode.name_key(work.name) == unicode.name_key(earlier.name) {
          @has_work(work.id) or newer.has_work(earlier.id)
        }
      }
    }
  }

  new_work = work_not_in(newer.work, @work)
  names = new_work.map(work => unicode.name_key(work.name))
  for dropped in work_not_in(@work, newer.work) {
    if names.find(unicode.name_key(dropped.name)) is some(at) { return (dropped, new_work[at].id) }
  }

  none
}

// Finds work of this book's that `newer` counts for each screen of a kind that this book lacks.
// Returns that work and the kind.
fn RateBook.find_new_kind(self, newer: RateBook) -> (Work, Text)? {
  claim if result is none {
    every work in newer.work {
      work.per_screen is not some(kind) or @has_screens(kind) or not @has_work(work.id)
    }
  }

  for work in newer.work {
    if @new_kind_of(work) is some(kind) and @find_work(work.id) is some(known) {
      return (copy known, kind)
    }
  }

  none
}

// Returns the kind of screen that the work is for each of, if this book lacks it.
fn RateBook.new_kind_of(self, work: Work) -> Text? {
  kind = try work.per_screen
  if @screens.any(known => known.name == kind) { none } else { kind }
}

// Returns this book with the roles, choices and work that only `newer` has. Answers that it could
// already price cost the same.
pub fn RateBook.extended_by(self, newer: RateBook) -> RateBook {
  claim result.includes(self)

  // **Gained work is the newer book's,** and keeps all the groundwork that it has there.
  claim every work in newer.work { @has_work(work.id) or result.preserves(work) }
  claim every work in result.work {
    @has_work(work.id) or any original in newer.work { work.preserves(original) }
  }

  var book = copy self
  for role, rate in newer.hourly_rates {
    if not book.hourly_rates.has(role) { book.hourly_rates[role] = rate }
  }

  book.platforms += @new_choices(newer.platforms)
  book.languages += @new_choices(newer.languages)
    .filter(added => @find_language(added.name) is none)
  book.screens += @new_choices(newer.screens)
  book.features += @new_choices(newer.features)
  book.work += work_not_in(newer.work, @work)
  book.with_shortcuts(@shortcuts_for(newer), newer)
}

fn RateBook.new_choices(self, choices: [Choice]) -> List<Choice> {
  choices.filter(choice => @kind_of(choice.name) is none)
}

// Work is told apart by its id.
fn work_not_in(listed: [Work], others: [Work]) -> List<Work> {
  listed.filter(work => not others.any(other => other.id == work.id))
}

// A shortcut is a need that goes straight to the work for each screen of a new kind.
//
// Say that the newer book adds Map screens, and has every app need "mapping", which needs
// "design-map" for each of them. The estimate can't have every app need "mapping", since its signed
// price would move. But then nothing would lead to "design-map", and Map screens would be free. So
// every app gets a shortcut to "design-map", which costs nothing until a map screen is counted.
type Shortcuts {
  // The per-screen work that each id is, or comes to first among its groundwork in the newer book.
  // Above, that's "design-map" for both "mapping" and "design-map".
  targets: Map<Text, Set<Text>>,
  // Work that can't be relied on to lead to its targets. If the older book already had "mapping",
  // but for each language, it would lead nowhere until a language was ticked.
  unreliable_work: Set<Text>,
}

fn RateBook.shortcuts_for(self, newer: RateBook) -> Shortcuts {
  screen_work = newer.work.filter(work => @new_kind_of(work) is not none)
  other_work = newer.work.filter(work => @new_kind_of(work) is none)
  unreliable = other_work.filter(work => {
    @find_work(work.id) is some(older) and is_more_conditional(older, work)
  })

  Shortcuts {
    targets: targets_by_id(screen_work, other_work),
    unreliable_work: Set.of(unreliable.map(work => "{work.id}")),
  }
}

// Whether some answers could leave none of the older version of the work to do, but some of the
// newer.
fn is_more_conditional(older: Work, newer: Work) -> Bool {
  (older.per.has(:language) and not newer.per.has(:language))
    or (older.per_screen is not none and older.per_screen != newer.per_screen)
}

// Searches back from each target, through the other work that needs it.
fn targets_by_id(screen_work: [Work], other_work: [Work]) -> Map<Text, Set<Text>> {
  var targets = Map<Text, Set<Text>>()
  for target in screen_work {
    var pending: List<Text> = [target.id]
    while pending.pop() is some(id) {
      if targets.get_or_insert(id, Set()).add(target.id) {
        pending += other_work.filter(work => work.needs.has(id)).map(work => "{work.id}")
      }
    }
  }

  targets
}

// Adds shortcuts to each of this book's lists of needs, going by the same list in `newer`.
fn RateBook.with_shortcuts(self, shortcuts: Shortcuts, newer: RateBook) -> RateBook {
  claim result.includes(self)
  claim every work in result.work {
    any original in @work { work.preserves(original) }
  }

  RateBook {
    ..self,
    every_app_needs: shortcuts.added_to(@every_app_needs, newer.every_app_needs),
    platforms: @platforms.map(choice => shortcuts.added_to_choice(choice, :platform, newer)),
    languages: @languages.map(choice => shortcuts.added_to_choice(choice, :language, newer)),
    other_language_needs: @other_language_needs.map(
      needs => shortcuts.added_to(needs, newer.other_language_needs else [])
    ),
    screens: @screens.map(choice => shortcuts.added_to_choice(choice, :screens, newer)),
    features: @features.map(choice => shortcuts.added_to_choice(choice, :feature, newer)),
    work: @work.map(work => {
      newer_needs = newer.find_work(work.id)?.needs else []
      Work { ..work, needs: shortcuts.added_to(work.needs, newer_needs) }
    }),
  }
}

fn Shortcuts.added_to_choice(self, choice: Choice, kind: Kind, newer: RateBook) -> Choice {
  claim result.name == choice.name and every id in choice.needs { result.needs.has(id) }

  Choice { ..choice, needs: @added_to(choice.needs, newer.needs_of_choice(choice.name, kind)) }
}

// A newer need gets shortcuts to its targets, unless `needs` has it too and can rely on it.
fn Shortcuts.added_to(self, needs: [Text], newer_needs: [Text]) -> List<Text> {
  bypassed = newer_needs.filter(id => not needs.has(id) or @unreliable_work.has(id))
  needs + bypassed.flat_map(id => @targets.get(id).map(ids => ids.keys()) else [])
}
