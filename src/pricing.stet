// Turns answers into a price. A feature has no price of its own. Only pieces of work do, so a piece
// that several features need is still in the total just once.
import ./answers { Answers, Count }
import ./money { Money, Price }

// Work that's repeated for each platform or language is a separate piece for each, so that a
// finished iOS screen can't pay for an Android one.
pub data PieceId { work: Text, platform: Text? = none, language: Text? = none }

pub data Piece {
  id: PieceId,
  name: Text,
  unit_price: Price,
  // The piece is needed while any of these applies. They're frozen because they're most of an
  // estimate's size, and the interface copies and compares the estimate at every key.
  needs: Frozen<List<Need>>,
  // The kind of screen that it has a unit for each of. Without one, it's a single unit.
  per_screen: Text? = none,
  completed: Count = 0,
} where per_screen is not none or completed <= 1

// One reason to do a piece of work, whether for itself or as groundwork.
pub data Need {
  // The choice that needs it, or none if every app does.
  choice: Text?,
  // The answers also have to include one choice from each of these groups. The groundwork for a
  // feature's translations, for example, isn't needed until there's a language.
  only_with: List<List<Text>> = [],
}

pub fn Need.applies(self, answers: Answers) -> Bool {
  // A dropped choice needs nothing, and a chosen one needs all of its unconditional work.
  claim if @choice is some(name) and answers.count(name) == 0 { not result }
  claim if @choice is some(name) and answers.count(name) > 0 and @only_with.is_empty() { result }

  if @choice is some(choice) and not answers.has(choice) { return false }
  @only_with.all(group => group.any(other => answers.has(other)))
}

// Such as "Language check (iOS, French)".
pub fn Piece.title(self) -> Text {
  places = [@id.platform, @id.language].filter_map(place => place)
  if places.is_empty() { @name } else { "{@name} ({places.join(", ")})" }
}

// The choices among these answers that need the piece.
pub fn Piece.users(self, answers: Answers) -> List<Text> {
  Set.of(@needs.filter_map(need => if need.applies(answers) { need.choice } else { none }))
    .into_list()
}

pub fn Piece.is_base_work(self, answers: Answers) -> Bool {
  @needs.any(need => need.choice is none and need.applies(answers))
}

// The units that the piece has if something needs it. That's 0 unless its platform and its language
// are ticked.
pub fn Piece.units(self, answers: Answers) -> Count {
  spec is_in_scope = (@id.platform is not some(name) or answers.count(name) > 0)
    and (@id.language is not some(name) or answers.count(name) > 0)
  claim if not is_in_scope { result == 0 }
  claim if is_in_scope and @per_screen is none { result == 1 }
  claim if is_in_scope and @per_screen is some(kind) { result == answers.count(kind) }

  if @id.platform is some(platform) and not answers.has(platform) { return 0 }
  if @id.language is some(language) and not answers.has(language) { return 0 }
  if @per_screen is some(kind) { answers.count(kind) } else { 1 }
}

pub fn Piece.needed_units(self, answers: Answers) -> Count {
  // Most pieces are for a platform or a language that isn't ticked, and can have many needs.
  units = @units(answers)
  if units > 0 and @needs.any(need => need.applies(answers)) { units } else { 0 }
}

pub fn Piece.charged_units(self, answers: Answers) -> Count {
  // **Charged once,** however many choices need it.
  claim if @per_screen is none { result <= 1 }

  // **Never credited back,** whatever the answers are.
  claim result >= @completed

  max(@needed_units(answers), @completed)
}

pub fn Piece.charge(self, answers: Answers) -> Money { @unit_price * @charged_units(answers) }

// The total in cents, for claims that have to hold without supposing that it fits in a Money.
pub spec fn exact_total(pieces: [Piece], answers: Answers) -> Int {
  pieces.sum(piece => piece.unit_price.units * piece.charged_units(answers))
}

pub fn total(pieces: [Piece], answers: Answers) -> Money {
  claim result.units == exact_total(pieces, answers)

  pieces.sum(piece => piece.charge(answers))
}

pub fn charged_pieces(pieces: [Piece], answers: Answers) -> List<Piece> {
  pieces.filter(piece => piece.charged_units(answers) > 0)
}

pub fn completed_value(pieces: [Piece]) -> Money {
  pieces.sum(piece => piece.unit_price * piece.completed)
}

// Each of the earlier pieces is still there, at the same price and no less completed.
pub spec fn keeps_work(earlier: [Piece], later: [Piece]) -> Bool {
  every piece in earlier {
    any kept in later {
      kept.id == piece.id
        and kept.unit_price == piece.unit_price
        and kept.completed >= piece.completed
    }
  }
}

// The units of a piece that are charged or, if they're negative, credited.
pub data Difference { piece: Piece, units: Int, amount: Money }

// Says for each piece what's charged or credited in going from one set of answers to another.
pub fn differences(pieces: [Piece], from: Answers, to: Answers) -> List<Difference> {
  claim result.sum(line => line.amount) == total(pieces, to) - total(pieces, from)
  claim result.sum(line => line.amount.units) == exact_total(pieces, to) - exact_total(pieces, from)

  claim every line in result {
    line.amount.units == line.piece.unit_price.units * line.units
  }

  // No line credits a unit that's completed.
  claim every line in result {
    line.piece.charged_units(from) + line.units >= line.piece.completed
  }

  pieces.map(piece => Difference {
    piece,
    units: piece.charged_units(to) - piece.charged_units(from),
    amount: piece.charge(to) - piece.charge(from),
  })
}

// **Shared work stays.** While one choice needs a piece, adding or dropping another feature doesn't
// change what's charged for it.
pub proof fn shared_work_stays(
  piece: Piece,
  answers: Answers,
  kept: Need,
  feature: Text,
  count: Count,
) {
  require piece.needs.has(kept), kept.applies(answers), kept.choice != feature

  // It's a feature, and not a platform, a language or a kind of screen.
  require piece.id.platform != feature, piece.id.language != feature, piece.per_screen != feature
  require every group in kept.only_with { not group.has(feature) }

  claim piece.charge(answers.changed(feature, count)) == piece.charge(answers)
  claim piece.charged_units(answers) >= piece.units(answers)
}

// **Unneeded work goes.** Once nothing needs a piece, only its completed units are charged.
pub proof fn unneeded_work_goes(piece: Piece, answers: Answers) {
  require every need in piece.needs { not need.applies(answers) }

  claim piece.charge(answers) == piece.unit_price * piece.completed
}

// No answers bring the total below the value of the work that's completed.
pub proof fn completed_work_is_paid(pieces: [Piece], answers: Answers) {
  claim total(pieces, answers) >= completed_value(pieces)
}

// A client who asks for less is never charged more.
pub proof fn less_never_costs_more(pieces: [Piece], less: Answers, more: Answers) {
  require every choice: Text { less.count(choice) <= more.count(choice) }

  claim exact_total(pieces, less) <= exact_total(pieces, more)

  prove every piece in pieces { piece.charged_units(less) <= piece.charged_units(more) }
}

// The pieces that some answers are charged for are enough to price any lesser ones.
pub proof fn charged_pieces_are_enough(pieces: [Piece], less: Answers, more: Answers) {
  require every choice: Text { less.count(choice) <= more.count(choice) }

  claim exact_total(charged_pieces(pieces, more), less) == exact_total(pieces, less)

  prove every piece in pieces { piece.charged_units(less) <= piece.charged_units(more) }
}
