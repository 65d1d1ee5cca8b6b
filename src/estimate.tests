import ./fixtures { estimate_of, sample_estimate, signed_estimate, usual_terms }

test "a feature costs less to add once its groundwork is paid for" {
  expect estimate_of(["Web"]).added_cost("Chat") == 5400
  expect estimate_of(["Web", "Shop"]).added_cost("Chat") == 400
}

test "dropping a feature saves its groundwork only if it's the last to need it" {
  var estimate = estimate_of(["Web", "Chat", "Shop"])
  expect estimate.saving("Chat") == 400 and estimate.saving("Shop") == 800
  estimate.toggle("Shop")
  expect estimate.total() == 6400 and estimate.saving("Chat") == 5400
}

test "a platform costs all the work that's repeated for it" {
  var estimate = estimate_of(["Web", "Chat"])
  estimate.answer("Forms", 3)
  expect estimate.added_cost("iOS") == 100 + 400 + 60
  expect estimate.added_cost("Forms") == 20 and estimate.saving("Forms") == 20
}

test "an estimate is the same after it's saved and read back" (
  ticks: List<fixtures.Pick>,
  client: Text,
  budget: Price?,
  chosen: Terms,
) {
  var estimate = estimate_of(ticks.map(tick => tick.choice))
  (estimate.client, estimate.budget) = (client, budget)
  estimate.toggle_optional("Map")
  estimate.set_terms(chosen)
  expect Estimate.from_json(estimate.to_json()) == estimate
}

test "a file whose answers don't fit its rate book is refused" {
  edited = estimate_of(["Chat"]).to_json().replace(`"Chat": 1`, each(`"Chat": 2`, `"Chart": 1`))
  expect Estimate.from_json(edited) fails InvalidEstimate { .. }
}

test "a signed estimate is refused if its rates have been edited" {
  saved = fixtures.signed_estimate(["Web", "Map"])
  expect Estimate.from_json(saved.to_json()) == saved
  expect Estimate.from_json(
    saved.to_json().replace(`"hours": 25`, `"hours": 26`)
  ) fails InvalidEstimate { reason: "its rates don't give the price that was signed" }
}

// Reads the estimate back as if its completed work had been typed into the file.
fn with_completed(estimate: Estimate, piece: PieceId, units: Count) -> Estimate {
  edited = Saved { ..estimate.to_saved(), completed: [Completed { piece, units }] }
  Estimate.from_json(json.encode(edited))
}

test "a file can't have work that's done once completed five times" {
  estimate = each(estimate_of(["Web"]), fixtures.signed_estimate(["Web"]))
  expect with_completed(estimate, PieceId { work: "setup" }, each(2, 5)) fails InvalidEstimate {
    reason: `more of "Setup" is completed than was signed for`,
  }
}

test "a file can only have completed work that was signed for" {
  forms = PieceId { work: "form", platform: "Web" }
  expect with_completed(estimate_of(["Web", "Forms"]), forms, 1) fails InvalidEstimate { .. }

  signed = fixtures.signed_estimate(["Web"], forms: 3)
  expect pricing.completed_value(with_completed(signed, forms, 3).pieces) == 60
  expect with_completed(signed, forms, 4) fails InvalidEstimate { .. }
  expect with_completed(signed, PieceId { work: each("map", "unknown") }, 1) fails InvalidEstimate {
    ..,
  }
}

test "work that was completed and then dropped from the signed scope is read back" {
  var estimate = fixtures.signed_estimate(["Web", "Map"])
  estimate = with_completed(estimate, PieceId { work: "map" }, 1)
  estimate.toggle("Map")
  estimate.sign(fixtures.today())
  expect estimate.total() == 1250 and Estimate.from_json(estimate.to_json()) == estimate
}

test "a file whose shortlist, completed work or rate book has a mistake is refused" {
  saved = fixtures.signed_estimate(["Web"]).to_saved()
  setup = Completed { piece: PieceId { work: "setup" }, units: 1 }
  edited = each(
    Saved { ..saved, shortlist: ["Chat", "Chat"] },
    Saved { ..saved, shortlist: ["Web"] },
    Saved { ..saved, completed: [setup, setup] },
    Saved { ..saved, book: fixtures.edited_book(`"id": "map"`, `"id": "shop"`) },
  )
  expect Estimate.from_json(json.encode(edited)) fails InvalidEstimate { .. }
}

test "a misspelled field is refused, since saving would drop what it held" {
  edited = estimate_of([]).to_json().replace(`"completed"`, `"complete"`)
  expect Estimate.from_json(edited) fails InvalidEstimate { .. }
}

test "an estimate that was signed with no platform still opens, and its next change needs one" {
  var saved = fixtures.signed_estimate(["Web", "Chat"]).to_saved()
  saved.answers = fixtures.ticked(["Chat"])
  saved.signed.push(Version { date: fixtures.today(), answers: saved.answers, total: 6000 })
  var opened = Estimate.from_json(json.encode(saved))
  expect opened.total() == 6000 and opened.obstacle() == :no_changes
  opened.toggle("Map")
  expect opened.obstacle() == :no_platform
}

test "the discount and tax are rounded once, so two equal screens can differ by a cent" {
  var estimate = sample_estimate(["iOS"], Terms { discount: 12.5, tax: 8.25 })
  expect estimate.total() == 9945.47 and estimate.added_cost("Simple screens") == 563.57
  estimate.answer("Simple screens", 1)
  expect estimate.total() == 10_509.04 and estimate.added_cost("Simple screens") == 563.58
  estimate.answer("Simple screens", 2)
  expect estimate.total() == 11_072.62 and estimate.saving("Simple screens") == 563.58
  estimate.answer("Simple screens", 0)
  expect estimate.total() == 9945.47
}

test "signing fixes the terms, and a file in which they've been edited is refused" {
  var estimate = sample_estimate(["iOS"], usual_terms)
  estimate.sign(fixtures.today())
  expect estimate.signed()?.total == 11_340 and Estimate.from_json(estimate.to_json()) == estimate
  expect estimate.set_terms(Terms {}) fails :terms_signed

  edited = estimate.to_json().replace(`"tax": 20.00`, each(`"tax": 21`, `"tax": 120`))
  expect Estimate.from_json(edited) fails InvalidEstimate { .. }
}

test "nothing is signed unless the stages' shares come to 100" {
  var chosen = copy usual_terms
  chosen.stages[2].share = each(39, 41)
  var estimate = sample_estimate(["iOS"], chosen)
  expect estimate.next_payments().is_empty()
  expect estimate.sign(fixtures.today()) fails :uneven_shares
}

test "a file is refused if its payments don't fit its stages and its signed total" {
  var estimate = sample_estimate(["iOS"], usual_terms)
  estimate.sign(fixtures.today())
  saved = estimate.to_saved()
  huge = Payment { amount: Money.units(Int.max_value()), is_billed: true }
  var uneven = copy usual_terms
  uneven.stages[0].share = 31
  edited = each(
    Saved { ..saved, payments: [] },
    Saved { ..saved, payments: [Payment { amount: 11_340 }] },
    Saved { ..saved, payments: saved.payments + [Payment { amount: 0.01 }] },
    Saved { ..saved, payments: saved.payments + [Payment { amount: 1 }, Payment { amount: -1 }] },
    Saved { ..saved, payments: [huge, huge, huge] },
    Saved { ..saved, terms: uneven },
    Saved { ..saved, terms: Terms { ..usual_terms, stages: [] } },
    Saved { ..saved, signed: [] },
  )
  expect Estimate.from_json(json.encode(edited)) fails InvalidEstimate { .. }
}

test "going back gives a draft all that it had, even what a new rate book dropped" {
  var draft = estimate_of(["Web", "Map"])
  draft.toggle_optional("Map")
  before = copy draft
  draft.client = "Acme"
  draft.budget = 5000
  draft.set_terms(fixtures.usual_terms)
  draft.add_language("Welsh")
  if each(false, true) { draft.take_book(fixtures.edited_book(`"Map"`, `"Atlas"`)) }
  draft.go_back(before.snapshot())
  expect draft == before
}

test "going back keeps the work that was completed and the payments that were billed since" {
  var job = signed_estimate(["Web", "Map"], terms: fixtures.usual_terms)
  var expected = copy job
  earlier = job.snapshot()
  job.toggle("Map")

  // This gives the map's piece another position.
  if each(false, true) { job.add_language("Welsh") }
  job.complete(job.pieces.size - 1, 1)
  job.bill(0)
  job.go_back(earlier)

  expected.complete(expected.pieces.size - 1, 1)
  expected.bill(0)
  expect job == expected
}

test "there's no going back to before a signing" {
  var job = signed_estimate(["Web"])
  earlier = job.snapshot()
  job.toggle("Map")
  expect job.can_go_back_to(earlier)
  job.sign(fixtures.today())
  expect not job.can_go_back_to(earlier)
}
