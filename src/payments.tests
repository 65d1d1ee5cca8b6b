import random
import ./model

fn stages_of(shares: [Share]) -> List<Stage> { shares.map(share => Stage { name: "Stage", share }) }

fn due(amount: Money) -> Payment { Payment { amount } }

fn billed(amount: Money) -> Payment { Payment { amount, is_billed: true } }

test "each stage's share is rounded down, and the last gets what's left" {
  expect schedule(stages_of([40, 30, 30]), [], 11_072.62)
    == [due(4429.04), due(3321.78), due(3321.80)]
  expect schedule(stages_of([50, 49, 1]), [], 0.01) == [due(0), due(0), due(0.01)]
  expect schedule(stages_of([50, 50]), [], 0) == [due(0), due(0)]
}

test "if the last stage is billed, the last unbilled one gets what's left" {
  expect schedule(stages_of([25, 25, 50]), [due(25), due(25), billed(50)], 110.01)
    == [due(30), due(30.01), billed(50)]
}

test "there's no Balance when the total is just what has been billed" {
  expect schedule(stages_of([50, 50]), [billed(50), due(50)], 50) == [billed(50), due(0)]
  expect schedule(stages_of([100]), [billed(50), due(20)], 50) == [billed(50)]
}

test "a Balance that was owed to the client and billed counts against the next change" {
  signed = [billed(50), due(0), billed(-20)]
  expect schedule(stages_of([50, 50]), signed, 100) == [billed(50), due(70), billed(-20)]
  expect schedule(stages_of([50, 50]), signed, 25) == signed[..] + [due(-5)]
}

test "a run of changes and bills matches the model" (seed: Int) {
  var rng = random.new(seed), payments = List<Payment>(), expected = List<model.Bill>()
  stages = model.random_stages(edit rng, 1 + rng.below(8))
  for _ in 0..12 {
    cents = rng.below(rng.choice([3, 1000, 1_000_000_000_000_000_000]) else 1)
    payments = schedule(stages, payments, Money.units(cents))
    expected = model.bills(stages, expected, cents)
    expect payments.size == expected.size
    for at, bill in expected {
      expect name(stages, at) == bill.name
      expect payments[at] == Payment { amount: Money.units(bill.cents), is_billed: bill.is_billed }
    }

    for at in 0..payments.size {
      if rng.below(3) == 0 {
        (payments[at].is_billed, expected[at].is_billed) = (true, true)
      }
    }
  }
}
