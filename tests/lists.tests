// Plays whole plans in which options come and go. Each offer is reported at once.

import ./simulator { Listing, RealOption, World, promotions, sale }

fn good_and_poor(listing: Listing) -> List<RealOption> {
  [sale([1]).listed(listing), sale([1], prize: 0.2)]
}

test "scarce units are kept for a good option that's listed every few rounds" {
  unseen = each<List<RealOption>>([], [sale([1000]).listed(:never_listed)])
  run = World { budgets: [2000], options: good_and_poor(:every_nth(each(2, 4))) + unseen }.play()
  expect run.reward() >= 1900.0 and run.offers_between(9000, 10_000) >= 150
}

test "an option that first appears late gets a fair trial" {
  late = sale([]).listed(:between(5000, 10_000))
  world = World { budgets: [], options: [late, sale([], prize: 0.5)] }
  var run = world.start()
  run.play(5000)
  expect run.offers_of(1) == 5000 and run.bandit.estimates()[0] is none

  run.play(5000)
  expect run.offers_of(0) >= 4750
}

test "what empty lists left unspent is shared among the rounds that are left" {
  options: List<RealOption> = [sale([1]).listed(:between(5000, 10_000))]
  run = World { budgets: [2000], options }.play()
  expect run.bandit.balances()[0].spent >= 1950
  for block in 5..10 {
    expect 300 <= run.offers_between(block * 1000, block * 1000 + 1000) <= 500
  }
}

// The demo's shop, whose last promotion is the mug.
fn shop(listing: Listing, mug_listing: Listing) -> World {
  var options =
    promotions.map(promotion => sale(promotion.units, chance: promotion.chance).listed(listing))
  options[3].listing = mug_listing
  World { budgets: [250_000, 600], options }
}

test "a promotion that's never listed, or soon drops out, doesn't spoil the mix of the others" {
  expect shop(:always, each(Listing.never_listed, :between(0, 10))).mean_reward(10) >= 1370.0
}

test "it finds a good mix when each promotion is open to half of the visitors" {
  // The best mix for such lists earns about 1,815.
  expect shop(:by_chance(0.5), :by_chance(0.5)).mean_reward(5) > 0.9 * 1815.0
}

test "an option that drops out doesn't blur the choice among the others, whatever it paid" {
  gone = sale([each(0, 1000)], prize: each(100.0, 1e300, -1e300)).listed(:between(0, 5))
  thrifty = sale([2], chance: 0.5)
  run = World {
    budgets: [5000 + 5 * gone.worst_case[0]],
    options: [gone, sale([10], chance: 0.9), thrifty],
  }.play()

  // The others' sales each pay 1, and the thrifty one gets the most from every unit.
  units = run.bandit.balances()[0].budget - run.offers_of(0) * gone.worst_case[0]
  sales = 0.9 * F64(run.offers_of(1)) + 0.5 * F64(run.offers_of(2))
  expect sales > 0.9 * F64(units / 2) and run.offers_between(9000, 10_000) > 400
}

test "no headroom is held back for an option that has dropped out" {
  gone = sale([1], worst_case: [1500]).listed(:between(0, 2000))
  run = World { budgets: [2000], options: [gone, sale([1], prize: 0.2)] }.play()
  expect run.bandit.balances()[0].remaining == 0
  for block in 2..10 {
    expect 200 <= run.offers_between(block * 1000, block * 1000 + 1000) <= 280
  }
}

test "a price outlasts a run of empty lists, in the same units" {
  unit = each(1, 1_000_000)
  prize = each(1e-200, 1e200)
  options: List<RealOption> = [sale([unit], prize: prize).listed(:between(0, 1000))]
  world = World { budgets: [2000 * unit], options }
  var run = world.start()
  run.play(1020)

  // It falls as the rounds go by unused.
  worth = prize / F64(unit)
  expect 0.5 * worth < run.bandit.prices()[0] < worth
}

test "a resource isn't gone while the only option that needs it is left out" {
  away = sale([1]).listed(:between(0, 1000))
  world = World { budgets: [2000], options: [away, sale([0], prize: 0.5)] }
  var run = world.start()
  run.play(1020)
  expect run.bandit.prices()[0] > 0.0
}

test "an option that only loses is rarely retried, even when it's listed alone" {
  options: List<RealOption> = [sale([]).listed(:every_nth(2)), sale([], prize: -1.0)]
  run = World { budgets: [], options }.play()
  expect run.offers_of(0) > 4990 and 1 < run.offers_of(1) < 12
}

test "units come to be kept for a good option that keeps returning after longer gaps" {
  (listing, budget, least_earned) =
    each((Listing.every_nth(30), 300, 0.9), (:every_nth(100), 80, 0.8), (:by_chance(0.1), 800, 0.9))

  // It's listed often enough to use them all, and each would earn 1.
  world = World { budgets: [budget], options: good_and_poor(listing) }
  expect world.mean_reward(3) > least_earned * F64(budget)
}

test "a rare option is offered when it comes, though a poor one sets the price between times" {
  gap = each(30, 100)
  run = World { budgets: [2000], options: good_and_poor(:every_nth(gap)) }.play()
  expect run.bandit.balances()[0].remaining == 0 and run.offers_of(0) >= 10_000 / gap - 3
}

test "the huge uses of an option that dropped out don't put off a newcomer's trial" {
  huge = each(1000, 1_000_000_000_000)
  options: List<RealOption> = [
    sale([huge]).listed(:between(0, 1)),
    sale([1], prize: 0.2),
    sale([1], worst_case: [50]).listed(:between(100, 10_000)),
  ]

  run = World { budgets: [2000 + huge], options }.play()
  expect run.offers_of(0) == 1 and run.offers_of(2) > 1850
  expect run.rounds[..120].any(round => round.option == 2)
}

test "an option that's rarely listed isn't counted on to use up the others' headroom" {
  options: List<RealOption> = [
    sale([2], prize: 0.9, worst_case: [3000]),
    sale([2]).listed(:every_nth(100)),
  ]

  // The first stops fitting once 3,000 units are spent, and the second can only use 200 in all.
  run = World { budgets: [6000], options }.play()
  expect run.offers_of(0) > 1400 and run.offers_of(0, since: 8000) > 150
}

// README.md gives these figures.
test "through a long absence, it keeps to the pace with the options that are there" {
  (listing, least_earned) =
    each((Listing.on_and_off(20), 0.96), (:on_and_off(100), 0.73), (:between(5000, 10_000), 0.59))

  run = World { budgets: [2000], options: good_and_poor(listing) }.play()
  expect run.reward() > least_earned * 2000.0 and run.offers_between(9000, 10_000) > 150
}
