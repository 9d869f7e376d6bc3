// Plays whole plans with an option whose losses vary. Each offer is reported at once.

import ./simulator { Outcome, Run, World, cycle, sale }

// One option pays 1 for each unit of the budget. The other needs nothing, and pays these rewards in
// turn, again and again.
fn play(budget: Int, rewards: [F64]) -> Run {
  risky = cycle([0], rewards.map(reward => Outcome { reward, used: [0] }))
  World { budgets: [budget], options: [sale([1]), risky] }.play()
}

// What each offer of the risky option paid.
fn risky_rewards(run: Run) -> List<F64> {
  run.rounds.filter(round => round.option == 1).filter_map(round => round.outcome?.reward)
}

test "an option that pays nothing is dropped soon after its first heavy loss" {
  run = play(1000, List.filled(49, 0.0) + [-100.0])
  expect risky_rewards(run).count(reward => reward < 0.0) <= 2 and run.reward() >= 780.0
}

test "an option that loses a little, and sometimes a lot, is dropped" {
  expect play(1000, List.filled(4, -1.0) + [-100.0]).reward() >= 500.0
}

test "an option whose losses vary is dropped, even if nothing else has ever paid" {
  expect play(0, List.filled(49, 0.0) + [-100.0]).reward() == -100.0
}

test "an option that gains on the whole is kept, though it began with a heavy loss" {
  expect play(1000, [-100.0] + List.filled(49, 5.0)).offers_of(1) >= 9000
}

type Loss = Int where 0 <= it <= 1000
type Gap = Int where 0 <= it <= 60
type Losses = List<(Gap, Loss)> where 1 <= it.size <= 5
type Budget = Int where 0 <= it <= 10_000

test "an option that never gains isn't offered again once its mean loss is plain" (
  losses: Losses,
  budget: Budget,
) {
  // Each loss comes after some offers that pay nothing, and then the series starts again.
  series = losses.flat_map(((gap, loss)) => List.filled(gap, 0.0) + [-F64(loss)])
  run = play(budget, series)

  // An option that loses as much as the other gains, every time, is tried about eight times.
  var lost = 0.0
  for offers, reward in risky_rewards(run) {
    expect offers < 9 or lost < F64(offers)
    lost -= reward
  }
}
