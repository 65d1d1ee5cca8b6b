// Turns answers into a price. A feature has no price of its own. Only pieces of work do, so a piece
// that several features need is still in the total just once.
import ./answers { Answers, Count }
import ./money { Money, Price }

// Work that's repeated for each platform or language is a separate piece for each, so that a
// finished iOS screen can't pay for an Android one.
pub data PieceId { work: Text, platform: Text? = none, language: Text? = none }

pub data Piece {
  id: PieceId,
  name: Text,
  unit_price: Price,
  // Every choice that needs this piece, whether directly or as groundwork for other work.
  needed_by: List<Text> = [],
  is_always_needed: Bool = false,
  // The kind of screen that it has a unit for each of. Without one, it's a single unit.
  per_screen: Text? = none,
  completed: Count = 0,
}

// Such as "Language check (iOS, French)".
pub fn Piece.title(self) -> Text {
  places = [@id.platform, @id.language].filter_map(place => place)
  if places.is_empty() { @name } else { "{@name} ({places.join(", ")})" }
}

// The choices among these answers that need the piece.
pub fn Piece.users(self, answers: Answers) -> List<Text> {
  @needed_by.filter(choice => answers.has(choice))
}

// The units that the piece has if something needs it. That's 0 unless its platform and its language
// are ticked.
pub fn Piece.units(self, answers: Answers) -> Count {
  if @id.platform is some(platform) and not answers.has(platform) { return 0 }
  if @id.language is some(language) and not answers.has(language) { return 0 }
  if @per_screen is some(kind) { answers.count(kind) } else { 1 }
}

pub fn Piece.needed_units(self, answers: Answers) -> Count {
  if @is_always_needed or @needed_by.any(choice => answers.has(choice)) {
    @units(answers)
  } else {
    0
  }
}

pub fn Piece.charged_units(self, answers: Answers) -> Count {
  // **Charged once,** however many choices need it.
  claim if @per_screen is none and @completed <= 1 { result <= 1 }

  // **Never credited back,** whatever the answers are.
  claim result >= @completed

  max(@needed_units(answers), @completed)
}

pub fn Piece.charge(self, answers: Answers) -> Money { @unit_price * @charged_units(answers) }

// Whether this choice is the piece's platform, language or kind of screen. A feature never is.
pub fn Piece.is_sized_by(self, choice: Str) -> Bool {
  @id.platform == choice or @id.language == choice or @per_screen == choice
}

// The total in cents, for claims that have to hold without supposing that it fits in a Money.
pub spec fn exact_total(pieces: [Piece], answers: Answers) -> Int {
  pieces.sum(piece => piece.unit_price.units * piece.charged_units(answers))
}

pub fn total(pieces: [Piece], answers: Answers) -> Money {
  claim result.units == exact_total(pieces, answers)

  pieces.sum(piece => piece.charge(answers))
}

pub fn completed_value(pieces: [Piece]) -> Money {
  pieces.sum(piece => piece.unit_price * piece.completed)
}

// The units of a piece that are charged or, if they're negative, credited.
pub data Difference { piece: Piece, units: Int, amount: Money }

// Says for each piece what's charged or credited in going from one set of answers to another.
pub fn differences(pieces: [Piece], from: Answers, to: Answers) -> List<Difference> {
  claim result.sum(line => line.amount) == total(pieces, to) - total(pieces, from)

  // No line credits a unit that's completed.
  claim every line in result {
    line.piece.charged_units(from) + line.units >= line.piece.completed
  }

  pieces.map(piece => Difference {
    piece,
    units: piece.charged_units(to) - piece.charged_units(from),
    amount: piece.charge(to) - piece.charge(from),
  })
}

// **Shared work stays.** While one choice needs a piece, adding or dropping another feature doesn't
// change what's charged for it.
pub proof fn shared_work_stays(
  piece: Piece,
  answers: Answers,
  kept: Text,
  feature: Text,
  count: Count,
) {
  require piece.needed_by.has(kept), answers.has(kept)
  require feature != kept, not piece.is_sized_by(feature)

  claim piece.charge(answers.changed(feature, count)) == piece.charge(answers)
  claim piece.charged_units(answers) >= piece.units(answers)
}

// **Unneeded work goes.** Once nothing needs a piece, only its completed units are charged.
pub proof fn unneeded_work_goes(piece: Piece, answers: Answers) {
  require not piece.is_always_needed, every choice in piece.needed_by { not answers.has(choice) }

  claim piece.charge(answers) == piece.unit_price * piece.completed
}

// No answers bring the total below the value of the work that's completed.
pub proof fn completed_work_is_paid(pieces: [Piece], answers: Answers) {
  claim total(pieces, answers) >= completed_value(pieces)
}

// A client who asks for less is never charged more.
pub proof fn less_never_costs_more(pieces: [Piece], less: Answers, more: Answers) {
  require every choice: Text { less.count(choice) <= more.count(choice) }

  claim total(pieces, less) <= total(pieces, more)
}
