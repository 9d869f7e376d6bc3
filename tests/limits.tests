// Measures the figures that README.md gives for some of the package's limits. They aren't goals, so
// if one gets better, change it in both places.

import random
import ./simulator { Outcome, World, cycle, sale }

test "one first trial can take a whole budget" {
  greedy = sale([1000], prize: 0.05)
  thrifty = sale([1], prize: 5.0)
  expect World { budgets: [1000], options: [greedy, thrifty] }.play().reward() == 0.05
  expect World { budgets: [1000], options: [thrifty, greedy] }.play().reward() == 5000.0
}

test "without a largest reward, a prize that comes one time in five can be missed" {
  set_time_limit(120s)
  (largest_reward, misses) = each((0.0, 12), (0.8, 0))
  options = [sale([], prize: 0.8, chance: 0.2), sale([], prize: 0.1, chance: 0.5)]
  world = World { budgets: [], options, largest_reward }
  expect List.filled_by(200, seed => Int(world.play(seed).offers_of(1) > 5000)).sum() == misses
}

test "stock that's written off and replaced skews the pace" {
  var run = World { budgets: [1000], options: [sale([1])] }.start()
  for _ in 0..100 {
    run.play(100)
    run.bandit.set_budget(0, run.bandit.balances()[0].budget + 50)
    run.bandit.write_off([50])
  }

  expect run.offers_by_block().min() == 41 and run.offers_by_block().last() == 261
}

test "a resource can be named as binding though only trials use it" {
  options = [sale([0], prize: 10.0), sale([100], prize: 3.0)]
  run = World { budgets: [1500], options }.play()
  expect run.rounds.count(round => round.binding is not none) == 7000 and run.spent() == 1000
  expect World { budgets: [150_000], options }.play().reward() == run.reward()
}

// Each offer uses 10 of 100,000 units, and they're reported after these delays in turn.
fn offers_with(worst_case: Int, delays: [Int]) -> Int {
  option = cycle([worst_case], delays.map(delay => Outcome { used: [10], delay }))
  World { budgets: [100_000], options: [option] }.play().offers()
}

test "widely spread delays cost offers when a worst case is very loose" {
  (worst_case, spread, even) = each((1000, 1583, 2604), (20, 9720, 9725))
  expect offers_with(worst_case, [1, 10, 100, 1000]) == spread
  expect offers_with(worst_case, [278]) == even
}

test "so does one late ticket in ten" {
  var rng = random.new(each(0..3))
  delays = List.filled_by(10_000, _ => if rng.chance(0.1) { 100 } else { 0 })
  expect 83 <= 100 * offers_with(1000, delays) / offers_with(1000, [10]) <= 87
}
