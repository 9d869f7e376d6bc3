// Plays whole plans against simulated options, and compares the result with the best steady mix of
// those options. Each `best` is that mix's reward, worked out by hand from the true means.

import bandit { Balance, Bandit, Offer, Option, Plan, Resource }
import random

// Uses `units` with the given chance, and otherwise none.
data Use { units: Int, chance: F64 = 1.0, worst_case: Int? = none }

// Pays `prize` with the given chance, and otherwise nothing. It loses as much on its first
// `unlucky` reports.
data Arm { prize: F64 = 1.0, chance: F64, uses: List<Use>, unlucky: Int = 0 }

data World {
  rounds: Int = 10_000,
  budgets: List<Int>,
  arms: List<Arm>,
  // Reports are made in batches, after this many rounds.
  batch: Int = 1,
  // No outcome is known until this many rounds after its offer.
  delay: Int = 0,
  largest_reward: F64 = 0.0,
  // The first resource's budget is set to this halfway through.
  revised_budget: Int? = none,
}

// `reward` adds up the true means of what was offered, which leaves out the luck of the draws.
data Run {
  bandit: Bandit,
  reward: F64 = 0.0,
  offer_rounds: List<Int> = [],
  // For each option, the rounds in which it was offered.
  rounds_by_option: List<List<Int>>,
  bindings: List<Text?> = [],
  halfway_prices: List<F64> = [],
  // As of the last round, before the outcomes that were still to come.
  closing_balances: List<Balance> = [],
}

fn World.plan(self) -> Plan {
  Plan {
    rounds: @rounds,
    largest_reward: @largest_reward,
    resources: List.filled_by(@budgets.size, at => Resource {
      name: "r{at}",
      budget: @budgets[at],
    }),
    options: @arms.map(arm => {
      Option { name: "arm", worst_case: arm.uses.map(use => use.worst_case else use.units) }
    }),
  }
}

fn World.play(self, seed: Int) -> Run {
  var run = Run { bandit: Bandit(@plan()), rounds_by_option: @arms.map(_ => List<Int>()) }
  var rng = random.new(seed), pending = Deque<(Int, Offer)>()
  for round in 0..@rounds {
    if round == @rounds / 2 and @revised_budget is some(budget) { run.bandit.set_budget(0, budget) }
    decision = run.bandit.choose()
    run.bindings.push(decision.binding)
    if round == @rounds / 2 { run.halfway_prices = copy run.bandit.prices() }
    if decision.choice is :offer(offer) {
      run.reward += @arms[offer.option].prize * @arms[offer.option].chance
      run.offer_rounds.push(round)
      run.rounds_by_option[offer.option].push(round)
      pending.push_back((round, offer))
    }

    if (round + 1) % @batch != 0 { continue }
    while pending.first() is some((offered, _))
        and offered + @delay <= round
        and pending.pop_front() is some((_, offer)) {
      @report(edit run.bandit, offer, edit rng)
    }
  }

  run.closing_balances = copy run.bandit.balances()
  for (_, offer) in pending { @report(edit run.bandit, offer, edit rng) }
  run
}

fn World.report(self, edit shop: Bandit, offer: Offer, edit rng: random.Rng) {
  arm = @arms[offer.option]
  used = arm.uses.map(use => if rng.chance(use.chance) { use.units } else { 0 })
  reward = if rng.chance(arm.chance) { arm.prize } else { 0.0 }
  is_unlucky = arm.unlucky > 0 and (shop.estimates()[offer.option]?.reports else 0) < arm.unlucky
  shop.report(offer.ticket, if is_unlucky { -arm.prize } else { reward }, used)
}

fn Run.offers_between(self, first_round: Int, end_round: Int) -> Int {
  @offer_rounds.count(round => first_round <= round < end_round)
}

fn Run.offers_of(self, option: Int, since: Int = 0) -> Int {
  @rounds_by_option[option].count(round => round >= since)
}

// On average these use 10, 2 and 5 units. The first pays most, and the second most for each unit.
const rich_thrifty_and_poor: List<Arm> = [
  Arm { chance: 0.9, uses: [Use { units: 20, chance: 0.5 }] },
  Arm { chance: 0.5, uses: [Use { units: 4, chance: 0.5 }] },
  Arm { chance: 0.3, uses: [Use { units: 10, chance: 0.5 }] },
]

test "with enough to spare, it takes the richest option" {
  run = World { budgets: [120_000], arms: rich_thrifty_and_poor }.play(each(0..3))
  best = 10_000.0 * 0.9
  expect run.reward > 0.99 * best and run.offer_rounds.size == 10_000
}

test "with a middling budget it mixes two options, even if the reports come in batches" {
  run = World { budgets: [60_000], arms: rich_thrifty_and_poor, batch: each(1, 200) }.play(
    each(0..3)
  )
  best = 5000.0 * 0.9 + 5000.0 * 0.5
  expect run.reward > 0.97 * best and run.offers_between(9000, 10_000) > 950
}

test "with a tight budget, it takes the thrifty option and passes between times" {
  run = World { budgets: [5000], arms: rich_thrifty_and_poor }.play(each(0..3))
  best = 2500.0 * 0.5
  expect run.reward > 0.88 * best and run.offers_between(9000, 10_000) > 180
}

test "it moves to the mix that suits a new budget, with reports still to come" {
  // One half has 2 units a round, which suits the thrifty option, and the other has 6, for a mix.
  world = World {
    budgets: [each(20_000, 60_000)],
    revised_budget: 40_000,
    arms: rich_thrifty_and_poor,
    delay: 20,
  }

  run = world.play(each(0..3))
  best = 5000.0 * 0.5 + 2500.0 * 0.9 + 2500.0 * 0.5
  expect run.reward > 0.95 * best and run.offers_between(9000, 10_000) > 850
}

test "it balances two resources, whatever the units of use and reward" {
  unit = each(1, 1_000_000_000)
  prize = each(1e-200, 1.0, 1e200)
  arms: List<Arm> = [
    Arm { prize, chance: 0.6, uses: [Use { units: unit }, Use { units: 0 }] },
    Arm { prize, chance: 0.3, uses: [Use { units: 0 }, Use { units: 1 }] },
    Arm { prize, chance: 0.7, uses: [Use { units: unit }, Use { units: 1 }] },
  ]

  best = (3000.0 * 0.6 + 3000.0 * 0.3) * prize
  expect World { budgets: [3000 * unit, 3000], arms }.play(1).reward > 0.97 * best
}

test "a few units are spread over many rounds, even if most options are still untried" {
  arms = List.filled(each(1, 100), Arm { chance: 0.5, uses: [Use { units: 1 }] })
  run = World { rounds: 2000, budgets: [20], arms }.play(1)
  expect run.offer_rounds.size == 20
  for quarter in 0..4 {
    expect 3 <= run.offers_between(quarter * 500, quarter * 500 + 500) <= 7
  }
}

test "it paces what can really be spent, when the worst cases are far above the real use" {
  arms: List<Arm> = [
    Arm { chance: 0.5, uses: [Use { units: 2, worst_case: 3000 }] },
    Arm { chance: 0.8, uses: [Use { units: 8, worst_case: 3000 }] },
  ]

  run = World { budgets: [10_000], arms }.play(each(0..3))
  best = 7000.0 / 2.0 * 0.5
  expect run.reward > 0.95 * best and run.offers_between(9000, 10_000) > 280
}

test "an option that won't be offered doesn't make the others use up their supplies early" {
  gloomy = Arm { chance: 0.5, uses: [Use { units: 2, worst_case: 3000 }, Use { units: 0 }] }
  idle = each<Arm>(
    // It never fits.
    Arm { chance: 0.5, uses: [Use { units: 20_000 }, Use { units: 0 }] },
    // It stops fitting before it's tried.
    Arm { chance: 0.5, uses: [Use { units: 9999 }, Use { units: 0 }] },
    // The other resource keeps it out.
    Arm { chance: 0.5, uses: [Use { units: 1 }, Use { units: 1 }] },
    // It's dropped as a loss.
    Arm { prize: -1.0, chance: 1.0, uses: [Use { units: 2 }, Use { units: 0 }] },
  )

  run = World { budgets: [10_000, 0], arms: [gloomy, idle] }.play(1)
  best = 7000.0 / 2.0 * 0.5
  expect run.reward > 0.99 * best and run.offers_between(9000, 10_000) > 330
}

test "one costly trial doesn't leave the price too high to use the rest" {
  arms: List<Arm> = [
    Arm { prize: 0.1, chance: 1.0, uses: [Use { units: 1 }] },
    Arm { chance: 1.0, uses: [Use { units: 1000 }] },
  ]

  run = World { budgets: [5000], arms, batch: each(1, 5) }.play(1)
  expect run.bandit.balances()[0].remaining < 10 and run.offers_between(9000, 10_000) > 200
}

test "it names the resource that's scarce, and none if there's enough of both" {
  (budgets, scarce) = each<(List<Int>, Text?)>(
    ([3000, 600_000], "r0"),
    ([6000, 300_000], "r1"),
    ([6000, 600_000], none),
    // Both would run out, but keeping the second to its pace leaves the first some to spare.
    ([4000, 200_000], "r1"),
  )

  uses: List<Use> = [Use { units: 1, chance: 0.5 }, Use { units: 100, chance: 0.5 }]
  run = World { budgets, arms: [Arm { chance: 0.5, uses }] }.play(each(0..3))
  expect run.bindings.count(binding => binding == scarce) > 9700
}

test "the price comes close to what one more unit would really earn" {
  run = World { budgets: [60_000], arms: rich_thrifty_and_poor }.play(each(0..3))

  // Another 8 units would turn one thrifty choice into a rich one.
  worth = (0.9 - 0.5) / 8.0
  expect 0.7 * worth < run.halfway_prices[0] < 1.3 * worth
}

test "a price is in the user's own units of reward, for each unit of use" {
  unit = each(1, 1_000_000)
  prize = each(1e-200, 1.0, 50.0, 1e200)
  arms: List<Arm> = [Arm { prize, chance: 0.2, uses: [Use { units: unit }] }]
  run = World { budgets: [5000 * unit], arms }.play(1)

  // Another `unit` would turn one pass into an offer.
  worth = 0.2 * prize / F64(unit)
  expect 0.7 * worth < run.halfway_prices[0] < 1.3 * worth
}

test "told how large a reward can be, it finds a rare prize beside a small steady one" {
  arms: List<Arm> = [
    Arm { prize: 0.01, chance: 1.0, uses: [] },
    Arm { prize: 100.0, chance: 0.05, uses: [] },
  ]

  run = World { budgets: [], arms, largest_reward: 100.0 }.play(each(0..10))
  best = 10_000.0 * 100.0 * 0.05
  expect run.reward > 0.97 * best
}

// The demo's promotions: a banner, a small coupon, a large one and a mug. They use cents and mugs.
const promotions: List<Arm> = [
  Arm { chance: 0.05, uses: [Use { units: 0 }, Use { units: 0 }] },
  Arm { chance: 0.25, uses: [Use { units: 200, chance: 0.25 }, Use { units: 0 }] },
  Arm { chance: 0.4, uses: [Use { units: 1000, chance: 0.4 }, Use { units: 0 }] },
  Arm { chance: 0.3, uses: [Use { units: 50, chance: 0.3 }, Use { units: 1, chance: 0.3 }] },
]

test "late reports leave unspent only what the last offers had to hold back" {
  (delay, most_unspent, least_earned) =
    each((20, 0.02, 0.92), (200, 0.08, 0.88), (1000, 0.24, 0.78), (3000, 0.48, 0.6))
  run = World { budgets: [250_000, 600], arms: promotions, delay }.play(each(0..3))
  best = 2000.0 * 0.3 + 4400.0 * 0.25 + 3600.0 * 0.05
  expect run.reward > least_earned * best

  for at, closing in run.closing_balances {
    // All but a hundredth is spent or reserved when the rounds end.
    expect closing.remaining <= closing.budget / 100
    expect F64(run.bandit.balances()[at].remaining) < most_unspent * F64(closing.budget)
  }
}

test "late reports leave nothing unspent if the worst cases are exact" {
  arms =
    [(0.9, 10), (0.5, 2), (0.3, 5)].map(((chance, units)) => Arm { chance, uses: [Use { units }] })
  (delay, least_earned) = each((1000, 0.97), (3000, 0.94))
  run = World { budgets: [60_000], arms, delay }.play(each(0..3))
  best = 5000.0 * 0.9 + 5000.0 * 0.5
  expect run.reward > least_earned * best and run.offers_between(9000, 10_000) > 950
  expect run.bandit.balances()[0].remaining < 60
}

test "supplies last to the end even if no report comes before it" {
  arms: List<Arm> = [Arm { chance: 0.5, uses: [Use { units: 10, chance: 0.5 }] }]
  run = World { budgets: [20_000], arms, delay: 10_000 }.play(1)
  for tenth in 0..10 {
    expect 180 < run.offers_between(tenth * 1000, tenth * 1000 + 1000) < 260
  }
}

test "supplies last when an offer only rarely uses a unit" {
  arms: List<Arm> = [Arm { chance: 0.5, uses: [Use { units: 1, chance: 0.02 }] }]
  run = World { budgets: [50], arms }.play(each(0..3))
  expect run.bandit.balances()[0].spent >= 48 and run.offers_between(9000, 10_000) > 0
}

test "one option's heavy losses don't keep it from telling the others apart" {
  ruinous = Arm { prize: -1000.0, chance: 1.0, uses: [] }
  arms: List<Arm> = [Arm { chance: 0.9, uses: [] }, Arm { chance: 0.1, uses: [] }, ruinous]
  run = World { budgets: [], arms }.play(each(0..3))
  expect run.offers_of(1) < 100 and run.offers_of(2) < 10
}

type Prize = Int where -3 <= it <= 3
type SmallUse = Int where 0 <= it <= 5
type FewOptions = List<(Prize, SmallUse)> where 1 <= it.size <= 4
type SmallBudget = Int where 500 <= it <= 5000
type Magnitude = Int where 0 <= it <= 300

test "an option that only loses takes almost nothing from what the others earn" (
  options: FewOptions,
  budget: SmallBudget,
  magnitude: Magnitude,
) {
  arms =
    options.map(((prize, units)) => Arm { prize: F64(prize), chance: 1.0, uses: [Use { units }] })
  loser = Arm { prize: -3.0 * F64(10).powi(magnitude), chance: 1.0, uses: [Use { units: 0 }] }
  alone = World { rounds: 1000, budgets: [budget], arms }.play(1)
  beside = World { rounds: 1000, budgets: [budget], arms: arms + [loser] }.play(1)

  var earned = 0.0
  for option, arm in arms { earned += arm.prize * F64(beside.offers_of(option)) }

  // The loser's own trials take a few rounds.
  expect beside.offers_of(arms.size) < 10 and earned >= alone.reward - 50.0
}

type Unlucky = Int where 1 <= it <= 3
type FewUses = Int where 0 <= it <= 20
type Rivals = List<(Prize, FewUses)> where it.size <= 3

test "early losses aren't final, whatever scarce options there are beside it" (
  unlucky: Unlucky,
  units: SmallUse,
  rivals: Rivals,
) {
  // Each option has a resource to itself. The first has enough for every round.
  budgets = [1000 * units] + rivals.map(((_, uses)) => Int(uses))
  arms = List.filled_by(budgets.size, own => {
    uses = List.filled_by(budgets.size, at => Use {
      units: if at != own { 0 } else if own == 0 { units } else { 1 },
    })

    if own == 0 {
      Arm { prize: 3.0, chance: 1.0, uses, unlucky }
    } else {
      Arm { prize: F64(rivals[own - 1].0), chance: 1.0, uses }
    }
  })

  expect World { rounds: 1000, budgets, arms }.play(1).offers_of(0) > 800
}

test "what's left after one huge choice still lasts" {
  arms: List<Arm> = [
    Arm { chance: 0.5, uses: [Use { units: 1 }] },
    Arm { chance: 1.0, uses: [Use { units: 1000 }] },
  ]
  run = World { budgets: [1100], arms }.play(1)
  expect run.offers_of(1) == 1 and run.offers_of(0) == 100
  expect 45 < run.offers_of(0, since: 5000) < 60
}

type Leftover = Int where 50 <= it <= 400
type Doublings = Int where 0 <= it <= 40
type Delay = Int where 0 <= it <= 300

test "supplies last after a one-off choice of any size, however late it's reported" (
  leftover: Leftover,
  doublings: Doublings,
  delay: Delay,
) {
  huge = 1 << doublings
  steady = Arm { chance: 0.5, uses: [Use { units: 1 }, Use { units: 0 }] }
  one_off = Arm { chance: 1.0, uses: [Use { units: huge }, Use { units: 1 }] }
  run = World { rounds: 2000, budgets: [huge + leftover, 1], arms: [one_off, steady], delay }.play(
    1
  )
  expect run.offers_of(0) == 1 and run.offers_of(1) >= leftover - 2

  // An even pace would leave half for the second half.
  expect run.offers_of(1, since: 1000) > leftover / 3
}

test "a worthless option with a small worst case doesn't make the good ones run out early" {
  arms: List<Arm> = [
    Arm { chance: 0.5, uses: [Use { units: 2, worst_case: 15_000 }] },
    Arm { chance: 0.8, uses: [Use { units: 8, worst_case: 15_000 }] },
    Arm { chance: 0.0, uses: [Use { units: 1 }] },
  ]

  // The first two can only spend 25,000 units.
  run = World { budgets: [40_000], arms }.play(each(0..3))
  best = 10_000.0 * 0.5 + 5000.0 / 6.0 * 0.3
  expect run.reward > 0.97 * best and run.offers_of(0, since: 9000) > 850
}

type Headroom = Int where 100 <= it <= 2000
type Uses = Int where 1 <= it <= 5

test "supplies last unless an option that needs less headroom can put the last units to use" (
  headroom: Headroom,
  units: Uses,
  scarce_uses: FewUses?,
) {
  gloomy = Arm { chance: 1.0, uses: [Use { units: 2, worst_case: 2 + headroom }, Use { units: 0 }] }

  // Either it pays well but can only be offered a few times, or it pays nothing.
  small = Arm {
    chance: if scarce_uses is none { 0.0 } else { 1.0 },
    uses: [Use { units }, Use { units: 1 }],
  }

  budgets: List<Int> = [2000 + headroom, if scarce_uses is some(uses) { Int(uses) } else { 2000 }]
  run = World { rounds: 2000, budgets, arms: [gloomy, small] }.play(1)

  // An even pace would leave it about 200 offers for the last fifth.
  expect run.offers_of(0, since: 1600) > 150
}

test "the last units go to an option that needs less headroom, if it pays nearly as well" (
  headroom: Headroom,
) {
  arms: List<Arm> = [
    Arm { chance: 1.0, uses: [Use { units: 2, worst_case: 2 + headroom }] },
    Arm { prize: 0.8, chance: 1.0, uses: [Use { units: 2 }] },
  ]

  run = World { rounds: 4000, budgets: [2000 + headroom], arms }.play(1)
  best = 1000.0 + F64(headroom / 2) * 0.8
  expect run.reward > 0.97 * best and run.offers_between(3600, 4000) > 80
}

// The first two rows are from the version before lists, and the last from the first that judged a
// loser by its mean. One changed answer would shift every later draw.
test "a program that gives no lists gets the answers and prices that it always did" {
  (world, offers, prices) = each<(World, List<Int>, List<F64>)>(
    (
      World { budgets: [250_000, 600], arms: promotions, delay: 20 },
      [4025, 4128, 52, 1795],
      [0.004821603950684916, 0.8232976144629776],
    ),
    (
      World { budgets: [5000], arms: rich_thrifty_and_poor, batch: 50 },
      [41, 2192, 22],
      [0.27399851958076793],
    ),
    (
      World { budgets: [10_000], arms: gloomy_huge_and_losing },
      [146, 3682, 1, 26],
      [0.5224376083624961],
    ),
  )

  run = world.play(1)
  expect run.rounds_by_option.map(rounds => rounds.size) == offers
  expect run.halfway_prices == prices
}

const gloomy_huge_and_losing: List<Arm> = [
  Arm { chance: 0.8, uses: [Use { units: 2, worst_case: 1000 }] },
  Arm { chance: 0.5, uses: [Use { units: 1 }] },
  Arm { prize: 5.0, chance: 1.0, uses: [Use { units: 6000 }] },
  Arm { prize: -2.0, chance: 0.5, uses: [Use { units: 1 }] },
]
