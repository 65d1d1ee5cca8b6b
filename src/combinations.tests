import ./fixtures { estimate_of }
import ./rate_book

test "each combination counts shared work once, and one that costs just the budget fits" {
  var estimate = estimate_of(["Web", "Map"])
  estimate.budget = 7050
  for feature in ["Chat", "Shop", "Map"] { estimate.toggle_optional(feature) }
  expect ranked(estimate).map(row => "{row.features.join("+")} {row.total} {row.is_within_budget}")
    == [
      "Chat+Map 6650.00 true",
      "Shop+Map 7050.00 true",
      "Map 1250.00 true",
      "Chat 6400.00 true",
      "Shop 6800.00 true",
      " 1000.00 true",
      "Chat+Shop 7200.00 false",
      "Chat+Shop+Map 7450.00 false",
    ]
}

test "a full shortlist has 256 different combinations, and takes no more features" {
  book = rate_book.sample()
  var estimate = Estimate.new(book)
  for feature in book.features[..8] { estimate.toggle_optional(feature.name) }
  expect estimate.toggle_optional(book.features[8].name) fails :shortlist_full
  expect Set.of(ranked(estimate).map(row => row.features)).size == 256
}
