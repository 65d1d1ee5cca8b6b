import ./fixtures { estimate_of }

test "a feature costs less to add once its groundwork is paid for" {
  expect estimate_of(["Web"]).added_cost("Chat") == 5400
  expect estimate_of(["Web", "Shop"]).added_cost("Chat") == 400
}

test "dropping a feature saves its groundwork only if it's the last to need it" {
  var estimate = estimate_of(["Web", "Chat", "Shop"])
  expect estimate.saving("Chat") == 400 and estimate.saving("Shop") == 800
  estimate.toggle("Shop")
  expect estimate.total() == 6400 and estimate.saving("Chat") == 5400
}

test "a platform costs all the work that's repeated for it" {
  var estimate = estimate_of(["Web", "Chat"])
  estimate.answer("Forms", 3)
  expect estimate.added_cost("iOS") == 100 + 400 + 60
  expect estimate.added_cost("Forms") == 20 and estimate.saving("Forms") == 20
}

test "an estimate is the same after it's saved and read back" (
  ticks: List<fixtures.Pick>,
  client: Text,
  budget: Price?,
) {
  var estimate = estimate_of(ticks.map(tick => tick.choice))
  (estimate.client, estimate.budget) = (client, budget)
  estimate.toggle_optional("Map")
  expect Estimate.from_json(estimate.to_json()) == estimate
}

test "a file whose answers don't fit its rate book is refused" {
  edited = estimate_of(["Chat"]).to_json().replace(`"Chat": 1`, each(`"Chat": 2`, `"Chart": 1`))
  expect Estimate.from_json(edited) fails InvalidEstimate { .. }
}

test "a signed estimate is refused if its rates have been edited" {
  saved = fixtures.signed_estimate(["Web", "Map"])
  expect Estimate.from_json(saved.to_json()) == saved
  expect Estimate.from_json(
    saved.to_json().replace(`"hours": 25`, `"hours": 26`)
  ) fails InvalidEstimate { reason: "its rates don't give the price that was signed" }
}
