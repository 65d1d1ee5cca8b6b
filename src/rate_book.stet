// The agency's rate book: the choices on the form, the work that each needs, and what work costs.
import json { Json }
import scan
import unicode
import ./answers { Answers }
import ./money { Price }
import ./pricing { Need, Piece, PieceId }

part rate_book_proofs, rate_book_rules

pub data RateBook {
  agency: Name,
  currency: Text,
  hourly_rates: Map<Text, Price>,
  every_app_needs: List<Text> = [],
  platforms: List<Choice> = [],
  languages: List<Choice> = [],
  // What a language needs if it's typed in at the meeting. Without this, none can be.
  other_language_needs: List<Text>? = none,
  screens: List<Choice> = [],
  features: List<Choice> = [],
  work: List<Work>,
  // The paragraphs of conditions that a proposal prints.
  terms: List<Text> = [],
}

pub RateBook is Json

// `needs` holds ids of work, here and in Work.
pub data Choice { name: Name, needs: List<Text> = [] }

pub data Work {
  id: Name,
  name: Name,
  role: Text,
  hours: Hours,
  per: List<Repeat> = [],
  per_screen: Text? = none,
  needs: List<Text> = [],
}

pub type Name = Text where not it.is_blank(), "can't be blank"
pub type Repeat = platform | language
pub type Hundredths = Decimal(2)
pub type Hours = Hundredths where it >= 0, "can't be negative"

pub table Kind | title: Str {
  platform     | "Platforms"
  language     | "Extra languages"
  screens      | "Screens"
  feature      | "Features"
}

pub data InvalidBook { reason: Text }

const sample_json: Str = embed "../sample-rates.json"

pub fn sample() -> RateBook {
  parse(sample_json) catch _ { panic("the sample book is valid") }
}

// An unknown field is refused, since a misspelled "needs" would leave work out of every price.
pub fn parse(source: Str) -> RateBook {
  // **A language is listed once,** however it's spelled.
  claim if succeeds { has_distinct_languages(result.languages) }

  book = json.decode_strict<RateBook>(source) catch e {
    line = if e.offset is some(offset) { "line {scan.position(source, offset).line}: " } else { "" }
    fail InvalidBook { reason: "{line}{e}" }
  }

  _ = book.pieces()  // This finds the mistakes that the types can't.

  // A book with the next mistakes still has pieces, so an estimate that was saved with one opens.
  book.check_references()
  check_languages(book.languages)
  book
}

fn RateBook.check_references(self) {
  if @platforms.is_empty() and @work.first_where(work => work.per.has(:platform)) is some(work) {
    fail InvalidBook {
      reason: "\"{work.id}\" is done for each platform, but there are no platforms",
    }
  }

  for id in @other_language_needs else [] {
    if not @work.any(work => work.id == id) { fail unknown_work(id) }
  }
}

fn check_languages(languages: [Choice]) {
  var spellings = Map<Text, Text>()
  for language in languages {
    key = unicode.name_key(language.name)
    if spellings.get(key) is some(first) {
      fail InvalidBook { reason: "the language \"{first}\" is listed again as \"{language.name}\"" }
    }

    spellings[key] = language.name
  }
}

pub fn RateBook.choices(self, kind: Kind) -> [Choice] {
  match kind {
    :platform => @platforms
    :language => @languages
    :screens => @screens
    :feature => @features
  }
}

pub fn RateBook.kind_of(self, name: Str) -> Kind? {
  Kind.all.first_where(kind => @choices(kind).any(choice => choice.name == name))
}

// Returns this book with the roles, choices and work that only `newer` has. Answers that it could
// already price cost the same.
pub fn RateBook.extended_by(self, newer: RateBook) -> RateBook {
  claim result.includes(self)
  claim every work in result.work { @has_work(work.id) or newer.has_work_like(work) }
  claim every work in newer.work { @has_work(work.id) or result.has_work_like(work) }

  var book = copy self
  for role, rate in newer.hourly_rates {
    if not book.hourly_rates.has(role) { book.hourly_rates[role] = rate }
  }

  book.platforms += @missing(newer.platforms)
  book.languages += @missing(newer.languages).filter(added => @find_language(added.name) is none)
  book.screens += @missing(newer.screens)
  book.features += @missing(newer.features)
  book.work += @missing_work(newer.work)

  // There's none of that work until a new kind of screen is counted, so old choices can need it
  // too.
  book.also_needing(@routes_to_new_screens(newer), newer)
}

// Finds work of this book's that `newer` counts for each screen of a kind that this book lacks.
// Returns that work and the kind.
pub fn RateBook.find_new_kind(self, newer: RateBook) -> (Work, Text)? {
  claim if result is none {
    every work in newer.work {
      work.per_screen is not some(kind) or @has_screens(kind) or not @has_work(work.id)
    }
  }

  for work in newer.work {
    if @new_kind_of(work) is some(kind) and @find_work(work.id) is some(known) {
      return (copy known, kind)
    }
  }

  none
}

// Returns the kind of screen that the work is for each of, if this book lacks it.
fn RateBook.new_kind_of(self, work: Work) -> Text? {
  kind = try work.per_screen
  if @screens.any(known => known.name == kind) { none } else { kind }
}

fn RateBook.find_work(self, id: Str) -> read Work? { @work.first_where(work => work.id == id) }

// Finds work whose id `newer` has dropped, and whose name it gives to an id that this book lacks.
// Returns that work and its new id.
pub fn RateBook.find_new_id(self, newer: RateBook) -> (Work, Text)? {
  claim if result is none {
    every earlier in @work {
      every work in newer.work {
        if unicode.name_key(work.name) == unicode.name_key(earlier.name) {
          @has_work(work.id) or newer.has_work(earlier.id)
        }
      }
    }
  }

  new_work = @missing_work(newer.work)
  names = new_work.map(work => unicode.name_key(work.name))
  for dropped in newer.missing_work(@work) {
    if names.find(unicode.name_key(dropped.name)) is some(at) { return (dropped, new_work[at].id) }
  }

  none
}

// How a newer book's work leads to the work for each screen of a new kind. It's all by id.
type Routes {
  // The per-screen work that each piece of work is, or comes to first among its groundwork.
  ends: Map<Text, Set<Text>>,
  // The work that calls for its groundwork at times when the older book's version of it doesn't.
  widened: Set<Text>,
}

fn RateBook.routes_to_new_screens(self, newer: RateBook) -> Routes {
  screen_work = newer.work.filter(work => @new_kind_of(work) is not none)
  other_work = newer.work.filter(work => @new_kind_of(work) is none)
  var ends = Map<Text, Set<Text>>()
  for end in screen_work {
    var pending: List<Text> = [end.id]
    while pending.pop() is some(id) {
      if ends.get_or_insert(id, Set()).add(end.id) {
        pending += other_work.filter(work => work.needs.has(id)).map(work => "{work.id}")
      }
    }
  }

  widened = other_work.filter(work => {
    @find_work(work.id) is some(known)
      and ((known.per.has(:language) and not work.per.has(:language))
        or (known.per_screen is not none and known.per_screen != work.per_screen))
  })

  Routes { ends, widened: Set.of(widened.map(work => "{work.id}")) }
}

// Adds to `needs` the per-screen work that the newer needs lead to, unless they do so already.
fn Routes.joined(self, needs: [Text], newer_needs: [Text]) -> List<Text> {
  missed = newer_needs.filter(id => not needs.has(id) or @widened.has(id))
  needs + missed.flat_map(id => @ends.get(id).map(ids => ids.keys()) else [])
}

// Returns this book with a need for a new kind's per-screen work wherever `newer` leads to some.
fn RateBook.also_needing(self, routes: Routes, newer: RateBook) -> RateBook {
  claim result.includes(self)

  RateBook {
    ..self,
    every_app_needs: routes.joined(@every_app_needs, newer.every_app_needs),
    platforms: @platforms.map(choice => newer.with_its_needs(choice, :platform, routes)),
    languages: @languages.map(choice => newer.with_its_needs(choice, :language, routes)),
    other_language_needs: @other_language_needs.map(
      needs => routes.joined(needs, newer.other_language_needs else [])
    ),
    screens: @screens.map(choice => newer.with_its_needs(choice, :screens, routes)),
    features: @features.map(choice => newer.with_its_needs(choice, :feature, routes)),
    work: @work.map(work => {
      Work { ..work, needs: routes.joined(work.needs, newer.find_work(work.id)?.needs else []) }
    }),
  }
}

// Returns the choice with any of that per-screen work that it leads to in this book.
fn RateBook.with_its_needs(self, choice: Choice, kind: Kind, routes: Routes) -> Choice {
  claim result.name == choice.name and every id in choice.needs { result.needs.has(id) }

  Choice { ..choice, needs: routes.joined(choice.needs, @needs_of(choice.name, kind)) }
}

fn RateBook.needs_of(self, name: Str, kind: Kind) -> List<Text> {
  listed = if kind is :language {
    @find_language(name) else return @other_language_needs else []
  } else {
    "{name}"
  }

  @choices(kind).first_where(choice => choice.name == listed)?.needs else []
}

// People type languages, so "hebrew" is the same one as "Hebrew".
pub fn is_same_language(a: Str, b: Str) -> Bool {
  a == b or unicode.name_key(a) == unicode.name_key(b)
}

// Returns the language as this book spells it.
pub fn RateBook.find_language(self, name: Str) -> Text? {
  claim if result is some(listed) { is_same_language(listed, name) }

  if @kind_of(name) == :language { return name }
  @languages.first_where(language => is_same_language(language.name, name))?.name
}

// Adds the language unless it's there, and returns it as this book spells it. Returns none if the
// book doesn't price other languages, or has another kind of choice by that name.
pub fn RateBook.add_language(edit self, name: Name) -> Text? {
  claim @includes(old self)
  claim if result is some(listed) { is_same_language(listed, name) }

  if @find_language(name) is some(listed) { return listed }
  needs = try @other_language_needs
  if @kind_of(name) is not none { return none }
  @languages.push(Choice { name, needs })
  name
}

// Returns whether this is just `listed`, with any languages that have been typed in since.
pub fn RateBook.is_copy_of(self, listed: RateBook) -> Bool {
  var book = copy listed
  for language in @languages { _ = book.add_language(language.name) }
  book == self
}

fn RateBook.missing(self, choices: [Choice]) -> List<Choice> {
  choices.filter(choice => @kind_of(choice.name) is none)
}

fn RateBook.missing_work(self, listed: [Work]) -> List<Work> {
  listed.filter(work => not @work.any(known => known.id == work.id))
}

// Lists every piece of work that any answers could call for.
pub fn RateBook.pieces(self) -> List<Piece> {
  claim if succeeds { @is_listed_in(result) }
  claim if succeeds {
    every piece in result { piece.completed == 0 }
  }

  @check_choices()
  var needs = @needs_by_work(@work_by_id())
  var pieces = List<Piece>()
  for at, work in @work {
    invariant has_distinct_ids(pieces)
    invariant every piece in pieces {
      any earlier in @work[..at] { @describes(earlier, piece) }
    }

    invariant every earlier in @work[..at] { @is_covered(earlier, pieces) }
    invariant every later in @work[at..] { @are_needs_of(later.id, needs.get(later.id) else []) }

    pieces.append(@pieces_of(work, Frozen.of(needs.swap_remove(work.id) else [])))
  }

  check_sum(pieces)
  pieces
}

fn RateBook.pieces_of(self, work: Work, needs: Frozen<List<Need>>) -> List<Piece> {
  proved require has_distinct_names(@platforms) and has_distinct_names(@languages)
  proved require @are_needs_of(work.id, needs)

  claim if succeeds { has_distinct_ids(result) and @is_covered(work, result) }
  claim if succeeds {
    every piece in result { @describes(work, piece) and piece.completed == 0 }
  }

  unit_price = @unit_price(work)
  @piece_ids(work).map(id => Piece {
    id,
    name: work.name,
    unit_price,
    needs: @needs_of_piece(needs, id),
    per_screen: work.per_screen,
  })
}

fn RateBook.needs_of_piece(self, needs: Frozen<List<Need>>, piece: PieceId) -> Frozen<List<Need>> {
  claim if @are_needs_of(piece.work, needs) { @has_true_needs(piece, result) }

  // The pieces of one work usually have the same needs, and then share them.
  if needs.all(need => @is_for_piece(need, piece)) { return needs }
  Frozen.of(needs.filter(need => @is_for_piece(need, piece)))
}

// A platform or a language needs only its own piece. If iOS needs a store release for each
// platform, that doesn't call for one on the web.
fn RateBook.is_for_piece(self, need: Need, piece: PieceId) -> Bool {
  claim result == @may_need(need.choice, piece)

  choice = need.choice else return true
  not is_another(choice, piece.platform, @platforms)
    and not is_another(choice, piece.language, @languages)
}

fn is_another(choice: Str, own: Text?, of_its_kind: [Choice]) -> Bool {
  own is some(name) and name != choice and of_its_kind.any(other => other.name == choice)
}

fn RateBook.needs_by_work(self, work: Map<Text, Work>) -> Map<Text, List<Need>> {
  proved require @is_indexed_by(work)

  claim if succeeds {
    every id: Text { @are_needs_of(id, result.get(id) else []) }
  }

  found = @all_needs(work)
  var needs = Map<Text, List<Need>>()
  spec listed = found
  for at, (work_id, work_need) in take found {
    invariant every id: Text {
      every need: Need {
        (needs.get(id) else []).has(need) == listed[..at].has((id, need))
      }
    }

    needs.get_or_insert(work_id, []).push(work_need)
  }

  prove every id: Text { @are_needs_of(id, needs.get(id) else []) } by {
    search_is_exact(self, listed, id, needs.get(id) else [])
  }

  needs
}

// Lists each need with the id of its work, in the order of the form.
fn RateBook.all_needs(self, work: Map<Text, Work>) -> List<(Text, Need)> {
  proved require @is_indexed_by(work)

  claim if succeeds {
    @has_direct_needs(result) and @are_sound(result) and @is_closed(result, result)
  }

  var pending = @direct_needs()
  spec direct = pending
  pending.reverse()

  // Work may need other work in a circle, so each need is followed just once.
  var seen = Set<(Text, Need)>()
  while pending.pop() is some((id, need)) {
    invariant every entry in pending { @is_sound(entry.0, entry.1) }
    invariant every entry in seen { @is_sound(entry.0, entry.1) }
    invariant every entry in direct { seen.has(entry) or pending.has(entry) }
    invariant @is_closed(seen.keys(), seen.keys() + pending)

    if not seen.add((id, need)) { continue }
    needed = work.get(id) else fail unknown_work(id)
    passed = @passed_down(need, needed)
    prove every groundwork in needed.needs { @is_sound(groundwork, passed) } by {
      groundwork_is_sound(self, need, needed, passed, groundwork)
    }

    pending.append(needed.needs.map(groundwork => (groundwork, passed)))
  }

  seen.into_list()
}

// The needs that are written in the book, without their groundwork.
fn RateBook.direct_needs(self) -> List<(Text, Need)> {
  claim @has_direct_needs(result) and @are_sound(result)

  var needs = @every_app_needs.map(id => (id, Need { choice: none }))
  listed = @platforms + @languages + @screens + @features
  for at, choice in listed {
    invariant every earlier in listed[..at] {
      every id in earlier.needs { needs.has((id, Need { choice: earlier.name })) }
    }

    needs += choice.needs.map(id => (id, Need { choice: choice.name }))
  }

  prove every entry in needs { @is_sound(entry.0, entry.1) }

  needs
}

// Work calls for its groundwork only while there's some of it to do. Platforms don't come into
// this, since every app that's proposed has one.
fn RateBook.passed_down(self, need: Need, work: Work) -> Need {
  claim @passes_down(need, work, result)

  var only_with = copy need.only_with
  if work.per.has(:language) {
    only_with.push_unique(@languages.map(language => language.name))
  }

  if work.per_screen is some(kind) { only_with.push_unique([kind]) }
  only_with.sort()
  Need { choice: need.choice, only_with }
}

fn unknown_work(id: Str) -> InvalidBook { InvalidBook { reason: "no work has the id \"{id}\"" } }

fn RateBook.work_by_id(self) -> Map<Text, Work> {
  claim if succeeds { @has_distinct_work() and @is_indexed_by(result) }

  var by_id = Map<Text, Work>()
  for at, work in @work {
    invariant every earlier in @work[..at] { by_id.has(earlier.id) }

    if by_id.has(work.id) {
      fail InvalidBook { reason: "the id \"{work.id}\" is used twice" }
    }

    by_id[work.id] = work
  }

  for work in @work {
    if work.needs.first_where(id => not by_id.has(id)) is some(id) { fail unknown_work(id) }
  }

  by_id
}

fn RateBook.check_choices(self) {
  claim if succeeds {
    has_distinct_names(@platforms) and has_distinct_names(@languages)
  }

  var names = Set<Text>()
  for kind in Kind.all { add_names(edit names, @choices(kind)) }
  for work in @work {
    if work.per_screen is some(name) and @kind_of(name) != :screens {
      fail InvalidBook { reason: "no kind of screen is named \"{name}\"" }
    }
  }
}

fn add_names(edit names: Set<Text>, choices: [Choice]) {
  claim if succeeds { has_distinct_names(choices) }

  for choice in choices {
    if not names.add(choice.name) {
      fail InvalidBook { reason: "the name \"{choice.name}\" is used twice" }
    }
  }
}

fn RateBook.unit_price(self, work: Work) -> Price {
  claim if succeeds {
    @hourly_rates.get(work.role) is some(hourly)
      and result.units == (hourly.units * work.hours.units + 50) / 100
  }

  rate: money.Money = @hourly_rates.get(work.role)
    else fail InvalidBook { reason: "there's no hourly rate for \"{work.role}\"" }
  price = rate.mul(work.hours, :half_up) else fail too_expensive()
  Price.of(price) else fail too_expensive()
}

fn RateBook.piece_ids(self, work: Work) -> List<PieceId> {
  proved require has_distinct_names(@platforms) and has_distinct_names(@languages)

  claim every a in 0..result.size {
    every b in 0..a { result[a] != result[b] }
  }

  claim every id: PieceId { result.has(id) == @has_piece(work, id) }

  platforms = repeats(work.per.has(:platform), @platforms)
  languages = repeats(work.per.has(:language), @languages)
  var ids = List<PieceId>()
  for at, platform in platforms {
    invariant every id: PieceId {
      ids.has(id)
        == (id.work == work.id and platforms[..at].has(id.platform) and languages.has(id.language))
    }

    ids += languages.map(language => PieceId { work: work.id, platform, language })
  }

  ids
}

fn repeats(is_repeated: Bool, choices: [Choice]) -> List<Text?> {
  proved require has_distinct_names(choices)

  claim every a in 0..result.size {
    every b in 0..a { result[a] != result[b] }
  }

  claim every place: Text? { result.has(place) == is_place(place, is_repeated, choices) }

  if is_repeated { choices.map(choice => some(choice.name)) } else { [none] }
}

fn check_sum(pieces: [Piece]) {
  var sum: Price = 0
  for piece in pieces {
    sum = Price.of(sum + piece.unit_price) else fail too_expensive()
  }
}

fn too_expensive() -> InvalidBook {
  InvalidBook { reason: "its work adds up to more than {money.format(money.max_price, "")}" }
}
