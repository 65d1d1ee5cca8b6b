// Prices every combination of the optional features, on top of the other answers.
import ./estimate { Estimate }
import ./money { Money }
import ./pricing

pub data Combination { features: List<Text>, total: Money, is_within_budget: Bool }

// Those within the budget come first, from the most features to the fewest, and the cheapest first
// among equals. The rest follow, starting with the nearest miss.
pub fn ranked(estimate: Estimate) -> List<Combination> {
  // Whichever of the optional features a client wants, there's a row for just those.
  claim every wanted: List<Text> {
    any row in result {
      row.features == estimate.shortlist.filter(name => wanted.has(name))
    }
  }

  claim result.size == 1 << estimate.shortlist.size
  claim every row in result { row.total == estimate.total_with(row.features) }
  claim if estimate.budget is some(budget) {
    every row in result { row.is_within_budget == (row.total <= budget) }
  }

  // Most of a large book's pieces are in no combination, so they're left out just once.
  fullest = estimate.answers_with(estimate.shortlist)
  pieces = pricing.charged_pieces(estimate.pieces, fullest)
  var rows = subsets(estimate.shortlist).map(features => {
    answers = estimate.answers_with(features)
    proof pricing.charged_pieces_are_enough(estimate.pieces, answers, fullest)
    total = estimate.terms.total(pricing.total(pieces, answers))
    Combination { features, total, is_within_budget: estimate.is_within_budget(total) }
  })

  rows.sort_by(row => (if row.is_within_budget { -row.features.size } else { 1 }, row.total))
  rows
}

fn subsets(features: [Text]) -> List<List<Text>> {
  claim result.size == 1 << features.size
  claim every wanted: List<Text> { result.has(features.filter(name => wanted.has(name))) }

  var found: List<List<Text>> = [[]]
  for at, feature in features {
    // Every choice among the features so far has been found.
    invariant every wanted: List<Text> {
      found.has(features[..at].filter(name => wanted.has(name)))
    }

    found += found.map(subset => subset + [feature])
  }

  found
}
