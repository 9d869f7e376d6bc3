// Plays whole plans in which options come and go. Each offer is reported at once.

import bandit { Bandit, Option, Plan, Resource }
import random

type Listing =
  | always
  | never_listed
  | every_nth(Int)
  | between(first_round: Int, end_round: Int)
  | by_chance(F64)
  | on_and_off(Int)

// With the given chance it sells, which pays `prize` and uses `units`. Otherwise it does neither.
data Arm {
  prize: F64 = 1.0,
  chance: F64 = 1.0,
  units: List<Int>,
  worst_case: List<Int>? = none,
  listing: Listing = :always,
}

data World { rounds: Int = 10_000, budgets: List<Int>, arms: List<Arm> }

// `picks` has the option that each round offered, or none for a pass.
data Run { bandit: Bandit, reward: F64 = 0.0, picks: List<Int?> = [] }

fn World.start(self) -> Run {
  Run {
    bandit: Bandit(Plan {
      rounds: @rounds,
      resources: List.filled_by(@budgets.size, at => Resource {
        name: "r{at}",
        budget: @budgets[at],
      }),
      options: @arms.map(arm => Option { name: "arm", worst_case: arm.worst_case else arm.units }),
    }),
  }
}

fn Listing.includes(self, round: Int, edit rng: random.Rng) -> Bool {
  match self {
    :always => true
    :never_listed => false
    :every_nth(nth) => round % nth == 0
    :between(first_round, end_round) => first_round <= round < end_round
    :by_chance(chance) => rng.chance(chance)
    :on_and_off(rounds) => round / rounds % 2 == 0
  }
}

fn World.play_round(self, edit run: Run, edit rng: random.Rng) {
  var available = List<Int>()
  for option, arm in @arms {
    if arm.listing.includes(run.picks.size, edit rng) { available.push(option) }
  }

  :offer(offer) = run.bandit.choose_among(available).choice else {
    run.picks.push(none)
    return
  }

  arm = @arms[offer.option]
  sales = Int(rng.chance(arm.chance))
  run.bandit.report(offer.ticket, arm.prize * F64(sales), arm.units.map(units => units * sales))
  run.reward += arm.prize * F64(sales)
  run.picks.push(offer.option)
}

fn World.play(self, seed: Int = 0) -> Run {
  var run = @start(), rng = random.new(seed)
  for _ in 0..@rounds { @play_round(edit run, edit rng) }
  run
}

fn World.mean_reward(self, runs: Int) -> F64 {
  List.filled_by(runs, seed => @play(seed).reward).sum() / F64(runs)
}

fn Run.offers_between(self, first_round: Int, end_round: Int) -> Int {
  @picks[first_round..end_round].count(pick => pick is not none)
}

fn Run.offers_of(self, option: Int, since: Int = 0) -> Int {
  @picks[since..].count(pick => pick == option)
}

fn good_and_poor(listing: Listing) -> List<Arm> {
  [Arm { units: [1], listing }, Arm { prize: 0.2, units: [1] }]
}

test "scarce units are kept for a good option that's listed every few rounds" {
  unseen = each<List<Arm>>([], [Arm { units: [1000], listing: :never_listed }])
  run = World { budgets: [2000], arms: good_and_poor(:every_nth(each(2, 4))) + unseen }.play()
  expect run.reward >= 1900.0 and run.offers_between(9000, 10_000) >= 150
}

test "an option that first appears late gets a fair trial" {
  late = Arm { units: [], listing: :between(5000, 10_000) }
  world = World { budgets: [], arms: [late, Arm { prize: 0.5, units: [] }] }
  var run = world.start(), rng = random.new(0)
  for _ in 0..5000 { world.play_round(edit run, edit rng) }
  expect run.offers_of(1) == 5000 and run.bandit.estimates()[0] is none

  for _ in 0..5000 { world.play_round(edit run, edit rng) }
  expect run.offers_of(0) >= 4750
}

test "what empty lists left unspent is shared among the rounds that are left" {
  arms: List<Arm> = [Arm { units: [1], listing: :between(5000, 10_000) }]
  run = World { budgets: [2000], arms }.play()
  expect run.bandit.balances()[0].spent >= 1950
  for block in 5..10 {
    expect 300 <= run.offers_between(block * 1000, block * 1000 + 1000) <= 500
  }
}

// The demo's promotions: a banner, a small coupon, a large one and a mug. They use cents and mugs.
fn shop(listing: Listing, mug_listing: Listing) -> World {
  World {
    budgets: [250_000, 600],
    arms: [
      Arm { chance: 0.05, units: [0, 0], listing },
      Arm { chance: 0.25, units: [200, 0], listing },
      Arm { chance: 0.4, units: [1000, 0], listing },
      Arm { chance: 0.3, units: [50, 1], listing: mug_listing },
    ],
  }
}

test "a promotion that's never listed, or soon drops out, doesn't spoil the mix of the others" {
  expect shop(:always, each(Listing.never_listed, :between(0, 10))).mean_reward(10) >= 1370.0
}

test "it finds a good mix when each promotion is open to half of the visitors" {
  // The best mix for such lists earns about 1,815.
  expect shop(:by_chance(0.5), :by_chance(0.5)).mean_reward(5) > 0.9 * 1815.0
}

test "an option that drops out doesn't blur the choice among the others, whatever it paid" {
  gone = Arm { prize: each(100.0, 1e300, -1e300), units: [each(0, 1000)], listing: :between(0, 5) }
  thrifty = Arm { chance: 0.5, units: [2] }
  run = World {
    budgets: [5000 + 5 * gone.units[0]],
    arms: [gone, Arm { chance: 0.9, units: [10] }, thrifty],
  }.play()

  // The others' sales each pay 1, and the thrifty one gets the most from every unit.
  units = run.bandit.balances()[0].budget - run.offers_of(0) * gone.units[0]
  sales = 0.9 * F64(run.offers_of(1)) + 0.5 * F64(run.offers_of(2))
  expect sales > 0.9 * F64(units / 2) and run.offers_between(9000, 10_000) > 400
}

test "no headroom is held back for an option that has dropped out" {
  gone = Arm { units: [1], worst_case: [1500], listing: :between(0, 2000) }
  run = World { budgets: [2000], arms: [gone, Arm { prize: 0.2, units: [1] }] }.play()
  expect run.bandit.balances()[0].remaining == 0
  for block in 2..10 {
    expect 200 <= run.offers_between(block * 1000, block * 1000 + 1000) <= 280
  }
}

test "a price outlasts a run of empty lists, in the same units" {
  unit = each(1, 1_000_000)
  prize = each(1e-200, 1e200)
  arms: List<Arm> = [Arm { prize, units: [unit], listing: :between(0, 1000) }]
  world = World { budgets: [2000 * unit], arms }
  var run = world.start(), rng = random.new(0)
  for _ in 0..1020 { world.play_round(edit run, edit rng) }

  // It falls as the rounds go by unused.
  worth = prize / F64(unit)
  expect 0.5 * worth < run.bandit.prices()[0] < worth
}

test "a resource isn't gone while the only option that needs it is left out" {
  away = Arm { units: [1], listing: :between(0, 1000) }
  world = World { budgets: [2000], arms: [away, Arm { prize: 0.5, units: [0] }] }
  var run = world.start(), rng = random.new(0)
  for _ in 0..1020 { world.play_round(edit run, edit rng) }
  expect run.bandit.prices()[0] > 0.0
}

test "an option that only loses is rarely retried, even when it's listed alone" {
  arms: List<Arm> = [Arm { units: [], listing: :every_nth(2) }, Arm { prize: -1.0, units: [] }]
  run = World { budgets: [], arms }.play()
  expect run.offers_of(0) > 4990 and 1 < run.offers_of(1) < 12
}

test "units come to be kept for a good option that keeps returning after longer gaps" {
  (listing, budget, least_earned) =
    each((Listing.every_nth(30), 300, 0.9), (:every_nth(100), 80, 0.8), (:by_chance(0.1), 800, 0.9))

  // It's listed often enough to use them all, and each would earn 1.
  world = World { budgets: [budget], arms: good_and_poor(listing) }
  expect world.mean_reward(3) > least_earned * F64(budget)
}

test "a rare option is offered when it comes, though a poor one sets the price between times" {
  gap = each(30, 100)
  run = World { budgets: [2000], arms: good_and_poor(:every_nth(gap)) }.play()
  expect run.bandit.balances()[0].remaining == 0 and run.offers_of(0) >= 10_000 / gap - 3
}

test "the huge uses of an option that dropped out don't put off a newcomer's trial" {
  huge = each(1000, 1_000_000_000_000)
  arms: List<Arm> = [
    Arm { units: [huge], listing: :between(0, 1) },
    Arm { prize: 0.2, units: [1] },
    Arm { units: [1], worst_case: [50], listing: :between(100, 10_000) },
  ]

  run = World { budgets: [2000 + huge], arms }.play()
  expect run.offers_of(0) == 1 and run.picks[..120].has(2) and run.offers_of(2) > 1850
}

test "an option that's rarely listed isn't counted on to use up the others' headroom" {
  arms: List<Arm> = [
    Arm { prize: 0.9, units: [2], worst_case: [3000] },
    Arm { units: [2], listing: :every_nth(100) },
  ]

  // The first stops fitting once 3,000 units are spent, and the second can only use 200 in all.
  run = World { budgets: [6000], arms }.play()
  expect run.offers_of(0) > 1400 and run.offers_of(0, since: 8000) > 150
}

// README.md gives these figures.
test "through a long absence, it keeps to the pace with the options that are there" {
  (listing, least_earned) =
    each((Listing.on_and_off(20), 0.96), (:on_and_off(100), 0.73), (:between(5000, 10_000), 0.59))

  run = World { budgets: [2000], arms: good_and_poor(listing) }.play()
  expect run.reward > least_earned * 2000.0 and run.offers_between(9000, 10_000) > 150
}
