import ./fixtures { estimate_of }
import ./screen { Screen }

test "it shows which work would go, and who keeps the rest" {
  var screen = Screen.new(estimate_of(["iOS", "Web", "Chat", "Shop"]))
  screen.select("Chat")
  expect screen.shows("Dropping it saves $800.00") and screen.shows("Chat screens $800.00")
  expect screen.shows("Shared, charged once $5,000.00") and screen.shows("also for Shop")
}

test "it shows what one screen fewer saves, and what all of them do" {
  var screen = Screen.new(estimate_of(["Web"]))
  screen.select("Forms")
  screen.press("+++")
  expect screen.shows("One fewer saves $20.00") and screen.shows("Dropping all saves $60.00")
}

test "a choice's own work adds up to the price beside it" (
  ticks: List<fixtures.Pick>,
  pick: fixtures.Pick,
) {
  estimate = estimate_of(ticks.map(tick => tick.choice))
  own = items_for(estimate, pick.choice).filter(item => item.share is :own).sum(item => item.amount)
  if estimate.answers.has(pick.choice) {
    expect own == estimate.saving(pick.choice)
  } else {
    expect own == estimate.added_cost(pick.choice)
  }
}
