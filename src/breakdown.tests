import ./fixtures { estimate_of, sample_estimate, usual_terms }
import ./screen { Screen }
import ./terms { Terms }

test "it shows which work would go, and who keeps the rest" {
  var screen = Screen.new(estimate_of(["iOS", "Web", "Chat", "Shop"]))
  screen.select("Chat")
  expect screen.shows("Dropping it saves $800.00") and screen.shows("Chat screens $800.00")
  expect screen.shows("Shared, charged once $5,000.00") and screen.shows("also for Shop")
}

test "it shows what one screen fewer saves, and what all of them do" {
  var screen = Screen.new(estimate_of(["Web"]))
  screen.select("Forms")
  screen.press("+++")
  expect screen.shows("One fewer saves $20.00") and screen.shows("Dropping all saves $60.00")
}

test "a choice's own work adds up to the price beside it" (
  ticks: List<fixtures.Pick>,
  pick: fixtures.Pick,
) {
  estimate = estimate_of(ticks.map(tick => tick.choice))
  own = items_for(estimate, pick.choice)
    .filter(item => item.section is :own)
    .sum(item => item.amount)
  if estimate.answers.has(pick.choice) {
    expect own == estimate.saving(pick.choice)
  } else {
    expect own == estimate.added_cost(pick.choice)
  }
}

test "a discount and tax follow the work, which keeps its list prices" {
  var screen = Screen.new(sample_estimate(["iOS"], usual_terms), (80, 24))
  screen.select("Chat")
  expect screen.shows("Chat add +$27,075.60") and screen.shows("Adding it costs $27,075.60")
  expect screen.shows("Work $25,070.00") and screen.shows("Chat threads $4,500.00")
  expect screen.shows("Discount (10%) -$2,507.00") and screen.shows("Tax (20%) +$4,512.60")
}

test "a line whose percentage is 0 is left out" (has_discount: Bool, has_tax: Bool) {
  chosen = Terms { discount: if has_discount { 5 } else { 0 }, tax: if has_tax { 5 } else { 0 } }
  var screen = Screen.new(sample_estimate(["iOS"], chosen))
  expect screen.shows("Discount") == has_discount and screen.shows("Tax") == has_tax
}

test "on any terms, the lines add up to what the total does" (
  chosen: Terms,
  ticks: List<fixtures.Pick>,
  forms: u8,
  pick: fixtures.Pick,
) {
  var estimate = estimate_of(ticks.map(tick => tick.choice))
  estimate.set_terms(chosen)
  estimate.answer("Forms", forms)
  var screen = Screen.new(estimate)
  screen.select(pick.choice)

  before = estimate.total()
  heading = title(:own, estimate.answers.count(pick.choice))
  estimate.toggle(pick.choice)
  expect screen.shows("{heading} {estimate.format((estimate.total() - before).abs())}")
}
