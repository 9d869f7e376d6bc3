// Plays whole plans with an option whose losses vary. Each offer is reported at once.

import bandit { Bandit, Option, Plan, Resource }

// `rewards` has what each offer of the risky option paid.
data Run { total: F64 = 0.0, rewards: List<F64> = [] }

// Plays 10,000 rounds. One option pays 1 for each unit of the budget. The other needs nothing, and
// `reward_of` says what it pays, given the number of its offer, from 1.
fn play(budget: Int, reward_of: fn(Int) -> F64) -> Run {
  var shop = Bandit(Plan {
    rounds: 10_000,
    resources: [Resource { name: "units", budget }],
    options: [
      Option { name: "steady", worst_case: [1] },
      Option { name: "risky", worst_case: [0] },
    ],
  })

  var run = Run {}
  while shop.rounds_left > 0 {
    :offer(offer) = shop.choose().choice else continue
    is_risky = offer.option == 1
    reward = if is_risky { reward_of(run.rewards.size + 1) } else { 1.0 }
    shop.report(offer.ticket, reward, [Int(not is_risky)])
    run.total += reward
    if is_risky { run.rewards.push(reward) }
  }

  run
}

test "an option that pays nothing is dropped soon after its first heavy loss" {
  run = play(1000, offer => if offer % 50 == 0 { -100.0 } else { 0.0 })
  expect run.rewards.count(reward => reward < 0.0) <= 2 and run.total >= 780.0
}

test "an option that loses a little, and sometimes a lot, is dropped" {
  expect play(1000, offer => if offer % 5 == 0 { -100.0 } else { -1.0 }).total >= 500.0
}

test "an option whose losses vary is dropped, even if nothing else has ever paid" {
  expect play(0, offer => if offer % 50 == 0 { -100.0 } else { 0.0 }).total == -100.0
}

test "an option that gains on the whole is kept, though it began with a heavy loss" {
  expect play(1000, offer => if offer % 50 == 1 { -100.0 } else { 5.0 }).rewards.size >= 9000
}

type Loss = Int where 0 <= it <= 1000
type Gap = Int where 0 <= it <= 60
type Losses = List<(Gap, Loss)> where 1 <= it.size <= 5
type Budget = Int where 0 <= it <= 10_000

test "an option that never gains isn't offered again once its mean loss is plain" (
  losses: Losses,
  budget: Budget,
) {
  // Each loss comes after some offers that pay nothing, and then the series starts again.
  series = losses.flat_map(((gap, loss)) => List.filled(gap, 0.0) + [-F64(loss)])
  run = play(budget, offer => series[(offer - 1) % series.size])

  // An option that loses as much as the other gains, every time, is tried about eight times.
  var lost = 0.0
  for offers, reward in run.rewards {
    expect offers < 9 or lost < F64(offers)
    lost -= reward
  }
}
