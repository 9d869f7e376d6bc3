// Plays whole plans against simulated options, and compares the result with the best steady mix of
// those options. Each `best` is that mix's reward, worked out by hand from the true means.

import ./simulator { RealOption, Use, World, gamble, promotions }

// On average these use 10, 2 and 5 units. The first pays most, and the second most for each unit.
const rich_thrifty_and_poor: List<RealOption> = [
  gamble([Use { units: 20, chance: 0.5 }], chance: 0.9),
  gamble([Use { units: 4, chance: 0.5 }], chance: 0.5),
  gamble([Use { units: 10, chance: 0.5 }], chance: 0.3),
]

test "with enough to spare, it takes the richest option" {
  run = World { budgets: [120_000], options: rich_thrifty_and_poor }.play(each(0..3))
  best = 10_000.0 * 0.9
  expect run.expected_reward() > 0.99 * best and run.offers() == 10_000
}

test "with a middling budget it mixes two options, even if the reports come in batches" {
  run = World { budgets: [60_000], options: rich_thrifty_and_poor, batch: each(1, 200) }.play(
    each(0..3)
  )
  best = 5000.0 * 0.9 + 5000.0 * 0.5
  expect run.expected_reward() > 0.97 * best and run.offers_between(9000, 10_000) > 950
}

test "with a tight budget, it takes the thrifty option and passes between times" {
  run = World { budgets: [5000], options: rich_thrifty_and_poor }.play(each(0..3))
  best = 2500.0 * 0.5
  expect run.expected_reward() > 0.88 * best and run.offers_between(9000, 10_000) > 180
}

test "it moves to the mix that suits a new budget, with reports still to come" {
  // One half has 2 units a round, which suits the thrifty option, and the other has 6, for a mix.
  world = World { budgets: [each(20_000, 60_000)], options: rich_thrifty_and_poor, delay: 20 }
  var run = world.start(each(0..3))
  run.play(5000)
  run.bandit.set_budget(0, 40_000)
  run.finish()

  best = 5000.0 * 0.5 + 2500.0 * 0.9 + 2500.0 * 0.5
  expect run.expected_reward() > 0.95 * best and run.offers_between(9000, 10_000) > 850
}

test "it balances two resources, whatever the units of use and reward" {
  unit = each(1, 1_000_000_000)
  prize = each(1e-200, 1.0, 1e200)
  options: List<RealOption> = [
    gamble([Use { units: unit }, Use { units: 0 }], prize: prize, chance: 0.6),
    gamble([Use { units: 0 }, Use { units: 1 }], prize: prize, chance: 0.3),
    gamble([Use { units: unit }, Use { units: 1 }], prize: prize, chance: 0.7),
  ]

  best = (3000.0 * 0.6 + 3000.0 * 0.3) * prize
  expect World { budgets: [3000 * unit, 3000], options }.play(1).expected_reward() > 0.97 * best
}

test "a few units are spread over many rounds, even if most options are still untried" {
  options = List.filled(each(1, 100), gamble([Use { units: 1 }], chance: 0.5))
  run = World { rounds: 2000, budgets: [20], options }.play(1)
  expect run.offers() == 20
  for quarter in 0..4 {
    expect 3 <= run.offers_between(quarter * 500, quarter * 500 + 500) <= 7
  }
}

test "it paces what can really be spent, when the worst cases are far above the real use" {
  options: List<RealOption> = [
    gamble([Use { units: 2, worst_case: 3000 }], chance: 0.5),
    gamble([Use { units: 8, worst_case: 3000 }], chance: 0.8),
  ]

  run = World { budgets: [10_000], options }.play(each(0..3))
  best = 7000.0 / 2.0 * 0.5
  expect run.expected_reward() > 0.95 * best and run.offers_between(9000, 10_000) > 280
}

test "an option that won't be offered doesn't make the others use up their supplies early" {
  gloomy = gamble([Use { units: 2, worst_case: 3000 }, Use { units: 0 }], chance: 0.5)
  idle = each<RealOption>(
    // It never fits.
    gamble([Use { units: 20_000 }, Use { units: 0 }], chance: 0.5),
    // It stops fitting before it's tried.
    gamble([Use { units: 9999 }, Use { units: 0 }], chance: 0.5),
    // The other resource keeps it out.
    gamble([Use { units: 1 }, Use { units: 1 }], chance: 0.5),
    // It's dropped as a loss.
    gamble([Use { units: 2 }, Use { units: 0 }], prize: -1.0),
  )

  run = World { budgets: [10_000, 0], options: [gloomy, idle] }.play(1)
  best = 7000.0 / 2.0 * 0.5
  expect run.expected_reward() > 0.99 * best and run.offers_between(9000, 10_000) > 330
}

test "one costly trial doesn't leave the price too high to use the rest" {
  options: List<RealOption> = [
    gamble([Use { units: 1 }], prize: 0.1),
    gamble([Use { units: 1000 }]),
  ]

  run = World { budgets: [5000], options, batch: each(1, 5) }.play(1)
  expect run.bandit.balances()[0].remaining < 10 and run.offers_between(9000, 10_000) > 200
}

test "it names the resource that's scarce, and none if there's enough of both" {
  (budgets, scarce) = each<(List<Int>, Text?)>(
    ([3000, 600_000], "r0"),
    ([6000, 300_000], "r1"),
    ([6000, 600_000], none),
    // Both would run out, but keeping the second to its pace leaves the first some to spare.
    ([4000, 200_000], "r1"),
  )

  uses: List<Use> = [Use { units: 1, chance: 0.5 }, Use { units: 100, chance: 0.5 }]
  run = World { budgets, options: [gamble(uses, chance: 0.5)] }.play(each(0..3))
  expect run.rounds.count(round => round.binding == scarce) > 9700
}

test "the price comes close to what one more unit would really earn" {
  run = World { budgets: [60_000], options: rich_thrifty_and_poor }.play(each(0..3))

  // Another 8 units would turn one thrifty choice into a rich one.
  worth = (0.9 - 0.5) / 8.0
  expect 0.7 * worth < run.rounds[5000].prices[0] < 1.3 * worth
}

test "a price is in the user's own units of reward, for each unit of use" {
  unit = each(1, 1_000_000)
  prize = each(1e-200, 1.0, 50.0, 1e200)
  options: List<RealOption> = [gamble([Use { units: unit }], prize: prize, chance: 0.2)]
  run = World { budgets: [5000 * unit], options }.play(1)

  // Another `unit` would turn one pass into an offer.
  worth = 0.2 * prize / F64(unit)
  expect 0.7 * worth < run.rounds[5000].prices[0] < 1.3 * worth
}

test "told how large a reward can be, it finds a rare prize beside a small steady one" {
  options: List<RealOption> = [gamble([], prize: 0.01), gamble([], prize: 100.0, chance: 0.05)]

  run = World { budgets: [], options, largest_reward: 100.0 }.play(each(0..10))
  best = 10_000.0 * 100.0 * 0.05
  expect run.expected_reward() > 0.97 * best
}

// The demo's shop, but with a promotion's reward and each of its uses drawn apart.
fn shop(delay: Int) -> World {
  options = promotions.map(promotion => {
    uses = promotion.units.map(units => Use { units, chance: promotion.chance })
    gamble(uses, chance: promotion.chance)
  })

  World { budgets: [250_000, 600], options, delay }
}

test "late reports leave unspent only what the last offers had to hold back" {
  (delay, most_unspent, least_earned) =
    each((20, 0.02, 0.92), (200, 0.08, 0.88), (1000, 0.24, 0.78), (3000, 0.48, 0.6))
  var run = shop(delay).start(each(0..3))
  run.play(10_000)
  closing_balances = copy run.bandit.balances()
  run.finish()

  best = 2000.0 * 0.3 + 4400.0 * 0.25 + 3600.0 * 0.05
  expect run.expected_reward() > least_earned * best

  for at, closing in closing_balances {
    // All but a hundredth is spent or reserved when the rounds end.
    expect closing.remaining <= closing.budget / 100
    expect F64(run.bandit.balances()[at].remaining) < most_unspent * F64(closing.budget)
  }
}

test "late reports leave nothing unspent if the worst cases are exact" {
  options = [(0.9, 10), (0.5, 2), (0.3, 5)].map(
    ((chance, units)) => gamble([Use { units }], chance: chance)
  )
  (delay, least_earned) = each((1000, 0.97), (3000, 0.94))
  run = World { budgets: [60_000], options, delay }.play(each(0..3))
  best = 5000.0 * 0.9 + 5000.0 * 0.5
  expect run.expected_reward() > least_earned * best and run.offers_between(9000, 10_000) > 950
  expect run.bandit.balances()[0].remaining < 60
}

test "supplies last to the end even if no report comes before it" {
  options: List<RealOption> = [gamble([Use { units: 10, chance: 0.5 }], chance: 0.5)]
  run = World { budgets: [20_000], options, delay: 10_000 }.play(1)
  for tenth in 0..10 {
    expect 180 < run.offers_between(tenth * 1000, tenth * 1000 + 1000) < 260
  }
}

test "supplies last when an offer only rarely uses a unit" {
  options: List<RealOption> = [gamble([Use { units: 1, chance: 0.02 }], chance: 0.5)]
  run = World { budgets: [50], options }.play(each(0..3))
  expect run.bandit.balances()[0].spent >= 48 and run.offers_between(9000, 10_000) > 0
}

test "one option's heavy losses don't keep it from telling the others apart" {
  ruinous = gamble([], prize: -1000.0)
  options: List<RealOption> = [gamble([], chance: 0.9), gamble([], chance: 0.1), ruinous]
  run = World { budgets: [], options }.play(each(0..3))
  expect run.offers_of(1) < 100 and run.offers_of(2) < 10
}

type Prize = Int where -3 <= it <= 3
type SmallUse = Int where 0 <= it <= 5
type FewOptions = List<(Prize, SmallUse)> where 1 <= it.size <= 4
type SmallBudget = Int where 500 <= it <= 5000
type Magnitude = Int where 0 <= it <= 300

test "an option that only loses takes almost nothing from what the others earn" (
  others: FewOptions,
  budget: SmallBudget,
  magnitude: Magnitude,
) {
  options = others.map(((prize, units)) => gamble([Use { units }], prize: F64(prize)))
  loser = gamble([Use { units: 0 }], prize: -3.0 * F64(10).powi(magnitude))
  alone = World { rounds: 1000, budgets: [budget], options }.play(1)
  beside = World { rounds: 1000, budgets: [budget], options: options + [loser] }.play(1)

  var earned = 0.0
  for at, option in options { earned += option.mean_reward() * F64(beside.offers_of(at)) }

  // The loser's own trials take a few rounds.
  expect beside.offers_of(options.size) < 10 and earned >= alone.expected_reward() - 50.0
}

type Unlucky = Int where 1 <= it <= 3
type FewUses = Int where 0 <= it <= 20
type Rivals = List<(Prize, FewUses)> where it.size <= 3

test "early losses aren't final, whatever scarce options there are beside it" (
  unlucky: Unlucky,
  units: SmallUse,
  rivals: Rivals,
) {
  // Each option has a resource to itself. The first has enough for every round.
  budgets = [1000 * units] + rivals.map(((_, uses)) => Int(uses))
  options = List.filled_by(budgets.size, own => {
    uses = List.filled_by(budgets.size, at => Use {
      units: if at != own { 0 } else if own == 0 { units } else { 1 },
    })

    if own == 0 {
      gamble(uses, prize: 3.0, unlucky: unlucky)
    } else {
      gamble(uses, prize: F64(rivals[own - 1].0))
    }
  })

  expect World { rounds: 1000, budgets, options }.play(1).offers_of(0) > 800
}

test "what's left after one huge choice still lasts" {
  options: List<RealOption> = [
    gamble([Use { units: 1 }], chance: 0.5),
    gamble([Use { units: 1000 }]),
  ]
  run = World { budgets: [1100], options }.play(1)
  expect run.offers_of(1) == 1 and run.offers_of(0) == 100
  expect 45 < run.offers_of(0, since: 5000) < 60
}

type Leftover = Int where 50 <= it <= 400
type Doublings = Int where 0 <= it <= 40
type Delay = Int where 0 <= it <= 300

test "supplies last after a one-off choice of any size, however late it's reported" (
  leftover: Leftover,
  doublings: Doublings,
  delay: Delay,
) {
  huge = 1 << doublings
  steady = gamble([Use { units: 1 }, Use { units: 0 }], chance: 0.5)
  one_off = gamble([Use { units: huge }, Use { units: 1 }])
  run = World {
    rounds: 2000,
    budgets: [huge + leftover, 1],
    options: [one_off, steady],
    delay,
  }.play(1)

  expect run.offers_of(0) == 1 and run.offers_of(1) >= leftover - 2

  // An even pace would leave half for the second half.
  expect run.offers_of(1, since: 1000) > leftover / 3
}

test "a worthless option with a small worst case doesn't make the good ones run out early" {
  options: List<RealOption> = [
    gamble([Use { units: 2, worst_case: 15_000 }], chance: 0.5),
    gamble([Use { units: 8, worst_case: 15_000 }], chance: 0.8),
    gamble([Use { units: 1 }], chance: 0.0),
  ]

  // The first two can only spend 25,000 units.
  run = World { budgets: [40_000], options }.play(each(0..3))
  best = 10_000.0 * 0.5 + 5000.0 / 6.0 * 0.3
  expect run.expected_reward() > 0.97 * best and run.offers_of(0, since: 9000) > 850
}

type Headroom = Int where 100 <= it <= 2000
type Uses = Int where 1 <= it <= 5

test "supplies last unless an option that needs less headroom can put the last units to use" (
  headroom: Headroom,
  units: Uses,
  scarce_uses: FewUses?,
) {
  gloomy = gamble([Use { units: 2, worst_case: 2 + headroom }, Use { units: 0 }])

  // Either it pays well but can only be offered a few times, or it pays nothing.
  small =
    gamble([Use { units }, Use { units: 1 }], chance: if scarce_uses is none { 0.0 } else { 1.0 })

  budgets: List<Int> = [2000 + headroom, if scarce_uses is some(uses) { Int(uses) } else { 2000 }]
  run = World { rounds: 2000, budgets, options: [gloomy, small] }.play(1)

  // An even pace would leave it about 200 offers for the last fifth.
  expect run.offers_of(0, since: 1600) > 150
}

test "the last units go to an option that needs less headroom, if it pays nearly as well" (
  headroom: Headroom,
) {
  options: List<RealOption> = [
    gamble([Use { units: 2, worst_case: 2 + headroom }]),
    gamble([Use { units: 2 }], prize: 0.8),
  ]

  run = World { rounds: 4000, budgets: [2000 + headroom], options }.play(1)
  best = 1000.0 + F64(headroom / 2) * 0.8
  expect run.expected_reward() > 0.97 * best and run.offers_between(3600, 4000) > 80
}

// These figures were recorded from the package itself, so they show that nothing has changed, and
// not that it's right. One changed answer would shift every later draw.
test "three plans get exactly the offers and prices that were recorded for them" {
  (world, offers, prices) = each<(World, List<Int>, List<F64>)>(
    (shop(delay: 20), [4025, 4128, 52, 1795], [0.004821603950684916, 0.8232976144629776]),
    (
      World { budgets: [5000], options: rich_thrifty_and_poor, batch: 50 },
      [41, 2192, 22],
      [0.27399851958076793],
    ),
    (
      World { budgets: [10_000], options: gloomy_huge_and_losing },
      [146, 3682, 1, 26],
      [0.5224376083624961],
    ),
  )

  run = world.play(1)
  expect List.filled_by(world.options.size, option => run.offers_of(option)) == offers
  expect run.rounds[5000].prices == prices
}

const gloomy_huge_and_losing: List<RealOption> = [
  gamble([Use { units: 2, worst_case: 1000 }], chance: 0.8),
  gamble([Use { units: 1 }], chance: 0.5),
  gamble([Use { units: 6000 }], prize: 5.0),
  gamble([Use { units: 1 }], prize: -2.0, chance: 0.5),
]
