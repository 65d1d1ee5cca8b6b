import ./fixtures { ticked }

fn piece(name: Str, unit_price: Price, needed_by: [Str]) -> Piece {
  Piece {
    id: PieceId { work: name },
    name,
    unit_price,
    needs: Frozen.of(needed_by.map(choice => Need { choice })),
  }
}

test "shared work is charged once, and goes with the last feature that needs it" {
  pieces = [
    piece("accounts", 1000, ["Chat", "Shop"]),
    piece("chat", 200, ["Chat"]),
    piece("shop", 30, ["Shop"]),
  ]
  expect total(pieces, ticked(["Chat", "Shop"])) == 1230
  expect total(pieces, ticked(["Chat"])) == 1200
  expect total(pieces, ticked(["Shop"])) == 1030
  expect total(pieces, ticked([])) == 0
}

test "a piece for a platform and a language is charged only with both" {
  id = PieceId { work: "review", platform: "iOS", language: "French" }
  review = Piece { ..piece("review", 50, ["Chat"]), id }
  expect review.charge(ticked(["Chat", "iOS", "French"])) == 50
  expect review.charge(ticked(["Chat", each("iOS", "French")])) == 0
  expect review.charge(ticked(["iOS", "French"])) == 0
}

test "screens are credited only down to those that are completed" {
  screens = Piece { ..piece("design", 10, ["Screens"]), per_screen: "Screens", completed: 3 }
  expect screens.charge(Answers.new().changed("Screens", 5)) == 50
  expect screens.charge(Answers.new().changed("Screens", each(0, 2, 3))) == 30
  expect completed_value([screens]) == 30
}
