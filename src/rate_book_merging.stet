// Merges a newer book into that of a signed estimate, and finds what would make that unsafe.
part of rate_book

// Finds work whose id `newer` has dropped, and whose name it gives to an id that this book lacks.
// Returns that work and its new id.
pub fn RateBook.find_new_id(self, newer: RateBook) -> (Work, Text)? {
  claim if result is none {
    every earlier in @work {
      every work in newer.work {
        if unicode.name_key(work.name) == unicode.name_key(earlier.name) {
          @has_work(work.id) or newer.has_work(earlier.id)
        }
      }
    }
  }

  new_work = @missing_work(newer.work)
  names = new_work.map(work => unicode.name_key(work.name))
  for dropped in newer.missing_work(@work) {
    if names.find(unicode.name_key(dropped.name)) is some(at) { return (dropped, new_work[at].id) }
  }

  none
}

// Finds work of this book's that `newer` counts for each screen of a kind that this book lacks.
// Returns that work and the kind.
pub fn RateBook.find_new_kind(self, newer: RateBook) -> (Work, Text)? {
  claim if result is none {
    every work in newer.work {
      work.per_screen is not some(kind) or @has_screens(kind) or not @has_work(work.id)
    }
  }

  for work in newer.work {
    if @new_kind_of(work) is some(kind) and @find_work(work.id) is some(known) {
      return (copy known, kind)
    }
  }

  none
}

// Returns the kind of screen that the work is for each of, if this book lacks it.
fn RateBook.new_kind_of(self, work: Work) -> Text? {
  kind = try work.per_screen
  if @screens.any(known => known.name == kind) { none } else { kind }
}

// Returns this book with the roles, choices and work that only `newer` has. Answers that it could
// already price cost the same.
pub fn RateBook.extended_by(self, newer: RateBook) -> RateBook {
  claim result.includes(self)
  claim every work in result.work { @has_work(work.id) or newer.has_work_like(work) }
  claim every work in newer.work { @has_work(work.id) or result.has_work_like(work) }

  var book = copy self
  for role, rate in newer.hourly_rates {
    if not book.hourly_rates.has(role) { book.hourly_rates[role] = rate }
  }

  book.platforms += @missing(newer.platforms)
  book.languages += @missing(newer.languages).filter(added => @find_language(added.name) is none)
  book.screens += @missing(newer.screens)
  book.features += @missing(newer.features)
  book.work += @missing_work(newer.work)

  // There's none of that work until a new kind of screen is counted, so old choices can need it
  // too.
  book.also_needing(@routes_to_new_screens(newer), newer)
}

fn RateBook.missing(self, choices: [Choice]) -> List<Choice> {
  choices.filter(choice => @kind_of(choice.name) is none)
}

fn RateBook.missing_work(self, listed: [Work]) -> List<Work> {
  listed.filter(work => not @work.any(known => known.id == work.id))
}

// How a newer book's work leads to the work for each screen of a new kind. It's all by id.
type Routes {
  // The per-screen work that each piece of work is, or comes to first among its groundwork.
  ends: Map<Text, Set<Text>>,
  // The work that calls for its groundwork at times when the older book's version of it doesn't.
  widened: Set<Text>,
}

fn RateBook.routes_to_new_screens(self, newer: RateBook) -> Routes {
  screen_work = newer.work.filter(work => @new_kind_of(work) is not none)
  other_work = newer.work.filter(work => @new_kind_of(work) is none)
  var ends = Map<Text, Set<Text>>()
  for end in screen_work {
    var pending: List<Text> = [end.id]
    while pending.pop() is some(id) {
      if ends.get_or_insert(id, Set()).add(end.id) {
        pending += other_work.filter(work => work.needs.has(id)).map(work => "{work.id}")
      }
    }
  }

  widened = other_work.filter(work => {
    @find_work(work.id) is some(known)
      and ((known.per.has(:language) and not work.per.has(:language))
        or (known.per_screen is not none and known.per_screen != work.per_screen))
  })

  Routes { ends, widened: Set.of(widened.map(work => "{work.id}")) }
}

// Returns this book with a need for a new kind's per-screen work wherever `newer` leads to some.
fn RateBook.also_needing(self, routes: Routes, newer: RateBook) -> RateBook {
  claim result.includes(self)

  RateBook {
    ..self,
    every_app_needs: routes.joined(@every_app_needs, newer.every_app_needs),
    platforms: @platforms.map(choice => newer.with_its_needs(choice, :platform, routes)),
    languages: @languages.map(choice => newer.with_its_needs(choice, :language, routes)),
    other_language_needs: @other_language_needs.map(
      needs => routes.joined(needs, newer.other_language_needs else [])
    ),
    screens: @screens.map(choice => newer.with_its_needs(choice, :screens, routes)),
    features: @features.map(choice => newer.with_its_needs(choice, :feature, routes)),
    work: @work.map(work => {
      Work { ..work, needs: routes.joined(work.needs, newer.find_work(work.id)?.needs else []) }
    }),
  }
}

// Returns the choice with any of that per-screen work that it leads to in this book.
fn RateBook.with_its_needs(self, choice: Choice, kind: Kind, routes: Routes) -> Choice {
  claim result.name == choice.name and every id in choice.needs { result.needs.has(id) }

  Choice { ..choice, needs: routes.joined(choice.needs, @needs_of(choice.name, kind)) }
}

// Adds to `needs` the per-screen work that the newer needs lead to, unless they do so already.
fn Routes.joined(self, needs: [Text], newer_needs: [Text]) -> List<Text> {
  missed = newer_needs.filter(id => not needs.has(id) or @widened.has(id))
  needs + missed.flat_map(id => @ends.get(id).map(ids => ids.keys()) else [])
}

fn RateBook.needs_of(self, name: Str, kind: Kind) -> List<Text> {
  listed = if kind is :language {
    @find_language(name) else return @other_language_needs else []
  } else {
    "{name}"
  }

  @choices(kind).first_where(choice => choice.name == listed)?.needs else []
}
