// The agency's rate book: the choices on the form, the work that each needs, and what work costs.
import json { Json }
import scan
import ./money { Price }
import ./pricing { Piece, PieceId }

pub data RateBook {
  agency: Name,
  currency: Text,
  hourly_rates: Map<Text, Price>,
  every_app_needs: List<Text> = [],
  platforms: List<Choice> = [],
  languages: List<Choice> = [],
  // What a language needs if it's typed in at the meeting. Without this, none can be.
  other_language_needs: List<Text>? = none,
  screens: List<Choice> = [],
  features: List<Choice> = [],
  work: List<Work>,
}

pub RateBook is Json

// `needs` holds ids of work, here and in Work.
pub data Choice { name: Name, needs: List<Text> = [] }

pub data Work {
  id: Name,
  name: Name,
  role: Text,
  hours: Hours,
  per: List<Repeat> = [],
  per_screen: Text? = none,
  needs: List<Text> = [],
}

pub type Name = Text where not it.is_blank(), "can't be blank"
pub type Repeat = platform | language
pub type Hundredths = Decimal(2)
pub type Hours = Hundredths where it >= 0, "can't be negative"

pub table Kind | title: Str {
  platform     | "Platforms"
  language     | "Extra languages"
  screens      | "Screens"
  feature      | "Features"
}

pub data InvalidBook { reason: Text }

const sample_json: Str = embed "../sample-rates.json"

pub fn sample() -> RateBook {
  parse(sample_json) catch _ { panic("the sample book is valid") }
}

// An unknown field is refused, since a misspelled "needs" would leave work out of every price.
pub fn parse(source: Str) -> RateBook {
  book = json.decode_strict<RateBook>(source) catch e {
    line = if e.offset is some(offset) { "line {scan.position(source, offset).line}: " } else { "" }
    fail InvalidBook { reason: "{line}{e}" }
  }

  _ = book.pieces()  // This finds the mistakes that the types can't.
  book
}

pub fn RateBook.choices(self, kind: Kind) -> [Choice] {
  match kind {
    :platform => @platforms
    :language => @languages
    :screens => @screens
    :feature => @features
  }
}

pub fn RateBook.kind_of(self, name: Str) -> Kind? {
  Kind.all.first_where(kind => @choices(kind).any(choice => choice.name == name))
}

// Returns this book with the roles, choices and work that only `newer` has. What's here already
// stays as it is.
pub fn RateBook.extended_by(self, newer: RateBook) -> RateBook {
  var book = copy self
  for role, rate in newer.hourly_rates {
    if not book.hourly_rates.has(role) { book.hourly_rates[role] = rate }
  }

  book.platforms += @missing(newer.platforms)
  book.languages += @missing(newer.languages)
  book.screens += @missing(newer.screens)
  book.features += @missing(newer.features)
  book.work += newer.work.filter(work => not @work.any(known => known.id == work.id))
  book
}

// Returns false if the book doesn't price other languages, or already has a choice of that name.
pub fn RateBook.add_language(edit self, name: Name) -> Bool {
  needs = @other_language_needs else return false
  if @kind_of(name) is not none { return false }
  @languages.push(Choice { name, needs })
  true
}

fn RateBook.missing(self, choices: [Choice]) -> List<Choice> {
  choices.filter(choice => @kind_of(choice.name) is none)
}

// Lists every piece of work that any answers could call for, once each.
pub fn RateBook.pieces(self) -> List<Piece> {
  @check_choices()
  needs = @needs_by_id()
  always_needed = with_groundwork(@every_app_needs, needs)

  var users = Map<Text, List<User>>()
  for kind in Kind.all {
    for choice in @choices(kind) {
      for id in with_groundwork(choice.needs, needs) {
        users.get_or_insert(id, []).push(User { name: choice.name, kind })
      }
    }
  }

  var pieces = List<Piece>()
  for work in @work {
    unit_price = @unit_price(work)
    work_users = users.swap_remove(work.id) else []
    for id in @piece_ids(work) {
      pieces.push(Piece {
        id,
        name: work.name,
        unit_price,
        needed_by: work_users.filter(user => user.needs(id)).map(user => user.name),
        is_always_needed: always_needed.has(work.id),
        per_screen: work.per_screen,
      })
    }
  }

  check_sum(pieces)
  pieces
}

// A choice that needs some work.
type User { name: Text, kind: Kind }

// A platform or a language needs only its own piece. If iOS needs a store release for each
// platform, that doesn't call for one on the web.
fn User.needs(self, piece: PieceId) -> Bool {
  match @kind {
    :platform => piece.platform is none or piece.platform == @name
    :language => piece.language is none or piece.language == @name
    :screens | :feature => true
  }
}

// Returns these ids with all that they need, directly or not. Work may need other work in a circle.
fn with_groundwork(ids: [Text], needs: Map<Text, List<Text>>) -> Set<Text> {
  var found = Set<Text>(), pending = copy ids
  while pending.pop() is some(id) {
    if found.add(id) { pending.extend(needs.get(id) else fail unknown_work(id)) }
  }

  found
}

fn unknown_work(id: Str) -> InvalidBook { InvalidBook { reason: "no work has the id \"{id}\"" } }

fn RateBook.needs_by_id(self) -> Map<Text, List<Text>> {
  var needs = Map<Text, List<Text>>()
  for work in @work {
    if needs.has(work.id) {
      fail InvalidBook { reason: "the id \"{work.id}\" is used twice" }
    }

    needs[work.id] = work.needs
  }

  for work in @work {
    if work.needs.first_where(id => not needs.has(id)) is some(id) { fail unknown_work(id) }
  }

  needs
}

fn RateBook.check_choices(self) {
  var names = Set<Text>()
  for kind in Kind.all {
    for choice in @choices(kind) {
      if not names.add(choice.name) {
        fail InvalidBook { reason: "the name \"{choice.name}\" is used twice" }
      }
    }
  }

  for work in @work {
    if work.per_screen is some(name) and @kind_of(name) != :screens {
      fail InvalidBook { reason: "no kind of screen is named \"{name}\"" }
    }
  }
}

fn RateBook.unit_price(self, work: Work) -> Price {
  rate: money.Money = @hourly_rates.get(work.role)
    else fail InvalidBook { reason: "there's no hourly rate for \"{work.role}\"" }
  price = rate.mul(work.hours, :half_up) else fail too_expensive()
  Price.of(price) else fail too_expensive()
}

fn RateBook.piece_ids(self, work: Work) -> List<PieceId> {
  var ids = List<PieceId>()
  for platform in repeats(work.per.has(:platform), @platforms) {
    for language in repeats(work.per.has(:language), @languages) {
      ids.push(PieceId { work: work.id, platform, language })
    }
  }

  ids
}

fn repeats(is_repeated: Bool, choices: [Choice]) -> List<Text?> {
  if is_repeated { choices.map(choice => some(choice.name)) } else { [none] }
}

fn check_sum(pieces: [Piece]) {
  var sum: Price = 0
  for piece in pieces {
    sum = Price.of(sum + piece.unit_price) else fail too_expensive()
  }
}

fn too_expensive() -> InvalidBook {
  InvalidBook { reason: "its work adds up to more than {money.format(money.max_price, "")}" }
}
