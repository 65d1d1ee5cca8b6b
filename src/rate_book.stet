// The agency's rate book: the choices on the form, the work that each needs, and what work costs.
import json { Json }
import scan
import unicode
import ./answers { Answers }
import ./money { Price }
import ./pricing { Need, Piece, PieceId }

part rate_book_merging, rate_book_pieces, rate_book_proofs, rate_book_rules

pub data RateBook {
  agency: Name,
  currency: Text,
  hourly_rates: Map<Text, Price>,
  every_app_needs: List<Text> = [],
  platforms: List<Choice> = [],
  languages: List<Choice> = [],
  // What a language needs if it's typed in at the meeting. Without this, none can be.
  other_language_needs: List<Text>? = none,
  screens: List<Choice> = [],
  features: List<Choice> = [],
  work: List<Work>,
  // The paragraphs of conditions that a proposal prints.
  terms: List<Text> = [],
}

pub RateBook is Json

// `needs` holds ids of work, here and in Work.
pub data Choice { name: Name, needs: List<Text> = [] }

pub data Work {
  id: Name,
  name: Name,
  role: Text,
  hours: Hours,
  per: List<Repeat> = [],
  per_screen: Text? = none,
  needs: List<Text> = [],
}

pub type Name = Text where not it.is_blank(), "can't be blank"
pub type Repeat = platform | language
pub type Hundredths = Decimal(2)
pub type Hours = Hundredths where it >= 0, "can't be negative"

pub table Kind | title: Str {
  platform     | "Platforms"
  language     | "Extra languages"
  screens      | "Screens"
  feature      | "Features"
}

pub data InvalidBook { reason: Text }

const sample_json: Str = embed "../sample-rates.json"

pub fn sample() -> RateBook {
  parse(sample_json) catch _ { panic("the sample book is valid") }
}

// An unknown field is refused, since a misspelled "needs" would leave work out of every price.
pub fn parse(source: Str) -> RateBook {
  // **A language is listed once,** however it's spelled.
  claim if succeeds { has_distinct_languages(result.languages) }

  book = json.decode_strict<RateBook>(source) catch e {
    line = if e.offset is some(offset) { "line {scan.position(source, offset).line}: " } else { "" }
    fail InvalidBook { reason: "{line}{e}" }
  }

  _ = book.pieces()  // This finds the mistakes that the types can't.

  // A book with the next mistakes still has pieces, so an estimate that was saved with one opens.
  book.check_references()
  check_languages(book.languages)
  book
}

fn RateBook.check_references(self) {
  if @platforms.is_empty() and @work.first_where(work => work.per.has(:platform)) is some(work) {
    fail InvalidBook {
      reason: "\"{work.id}\" is done for each platform, but there are no platforms",
    }
  }

  for id in @other_language_needs else [] {
    if not @work.any(work => work.id == id) { fail unknown_work(id) }
  }
}

fn check_languages(languages: [Choice]) {
  var spellings = Map<Text, Text>()
  for language in languages {
    key = unicode.name_key(language.name)
    if spellings.get(key) is some(first) {
      fail InvalidBook { reason: "the language \"{first}\" is listed again as \"{language.name}\"" }
    }

    spellings[key] = language.name
  }
}

pub fn RateBook.choices(self, kind: Kind) -> [Choice] {
  match kind {
    :platform => @platforms
    :language => @languages
    :screens => @screens
    :feature => @features
  }
}

pub fn RateBook.kind_of(self, name: Str) -> Kind? {
  Kind.all.first_where(kind => @choices(kind).any(choice => choice.name == name))
}

fn RateBook.find_work(self, id: Str) -> read Work? { @work.first_where(work => work.id == id) }

// A language that the book doesn't list needs what a typed one does.
fn RateBook.needs_of_choice(self, name: Str, kind: Kind) -> List<Text> {
  listed = if kind is :language {
    @find_language(name) else return @other_language_needs else []
  } else {
    "{name}"
  }

  @choices(kind).first_where(choice => choice.name == listed)?.needs else []
}

// People type languages, so "hebrew" is the same one as "Hebrew".
pub fn is_same_language(a: Str, b: Str) -> Bool {
  a == b or unicode.name_key(a) == unicode.name_key(b)
}

// Returns the language as this book spells it.
pub fn RateBook.find_language(self, name: Str) -> Text? {
  claim if result is some(listed) { is_same_language(listed, name) }

  if @kind_of(name) == :language { return name }
  @languages.first_where(language => is_same_language(language.name, name))?.name
}

// Adds the language unless it's there, and returns it as this book spells it. Returns none if the
// book doesn't price other languages, or has another kind of choice by that name.
pub fn RateBook.add_language(edit self, name: Name) -> Text? {
  claim @includes(old self)
  claim if result is some(listed) { is_same_language(listed, name) }

  if @find_language(name) is some(listed) { return listed }
  needs = try @other_language_needs
  if @kind_of(name) is not none { return none }
  @languages.push(Choice { name, needs })
  name
}

// Returns whether this is just `listed`, with any languages that have been typed in since.
pub fn RateBook.is_copy_of(self, listed: RateBook) -> Bool {
  var book = copy listed
  for language in @languages { _ = book.add_language(language.name) }
  book == self
}
