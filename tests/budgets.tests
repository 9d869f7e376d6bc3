// Plays whole plans whose budgets change on the way. Each offer is reported at once.

import bandit { Bandit }
import ./simulator { RealOption, Run, World, sale }

fn start(budgets: [Int], take options: List<RealOption> = [sale([1])]) -> Run {
  World { budgets, options }.start()
}

test "a raise is shared among the rounds that are left" {
  var run = start([1000])
  run.play(5000)
  run.bandit.set_budget(0, 3000)
  for _ in 0..5 { expect 450 <= run.play(1000) <= 550 }
  expect run.spent() >= 2950
}

test "what's left after a cut lasts to the end" {
  var run = start([4000])
  run.play(5000)
  run.bandit.set_budget(0, 2500)
  for _ in 0..5 { expect 80 <= run.play(1000) <= 120 }
  expect run.spent() >= 2480
}

test "a resource that began with nothing is paced from its first delivery" {
  var run = start([0], [sale([1]), sale([0], prize: 0.5)])
  expect run.play(5000, option: 1) == 5000
  run.bandit.set_budget(0, 1000)
  for _ in 0..5 { expect 150 <= run.play(1000) <= 250 }
  expect run.spent() >= 980
}

test "setting a budget to the same figure before every round changes no answer or price" {
  var setting = Bandit(start([1000]).bandit.plan), plain = copy setting
  for _ in 0..10_000 {
    setting.set_budget(0, 1000)
    decision = setting.choose()
    expect decision == plain.choose() and setting.prices() == plain.prices()
    :offer(offer) = decision.choice else continue
    setting.report(offer.ticket, 1.0, [1])
    plain.report(offer.ticket, 1.0, [1])
  }
}

test "supplies last though the budget goes up and down in every round" {
  var run = start([1000])
  high = each(1001, 1200)

  // The pace goes by both figures in turn, so near the end it rightly passes the lower one.
  for _ in 0..8 {
    var offers = 0
    for round in 0..1000 {
      run.bandit.set_budget(0, if round % 2 == 0 { high } else { 1000 })
      offers += run.play(1)
    }

    expect 90 <= offers <= 130
  }
}

test "a resource that had run out is offered at once after a raise, and then paced" {
  var run = start([1000], [sale([1]), sale([0], prize: 0.5)])
  run.play(4000)
  run.bandit.write_off([run.bandit.balances()[0].remaining])
  expect run.play(each(0, 1, 1000)) == 0

  run.bandit.set_budget(0, 1000 + run.bandit.rounds_left / 5)
  expect run.play(1) == 1
  while run.bandit.rounds_left >= 1000 { expect 180 <= run.play(1000) <= 220 }
}

test "a resource whose last units are held by pending offers is offered at once after a raise" {
  var run = World { budgets: [1], options: [sale([1])], delay: 10_000 }.start()
  expect run.play(1) == 1
  expect run.play(each(0, 1, 1000)) == 0
  run.bandit.set_budget(0, each(2, 100, Int.max_value()))
  expect run.play(1) == 1
}

test "an option is offered at once after a raise, though a smaller one was never kept out" {
  var run = start([103], [sale([100]), sale([1], prize: 0.001)])
  expect run.play(10) == 1
  run.bandit.set_budget(0, 10_000)
  expect run.play(1) == 1
}

test "a resource that was only idle for lack of another isn't dear when that one is raised" {
  var run = start([100_000, 1000], [sale([10, 1])])
  run.play(5000)
  run.bandit.set_budget(1, run.bandit.balances()[1].spent)
  expect run.play(100) == 0 and run.bandit.prices() == [0.0, 0.0]

  run.bandit.set_budget(1, 2000)
  expect run.play(1) == 1 and run.bandit.prices() == [0.0, 0.0]
}

test "one resource lasts though another keeps running out and being raised" {
  var run = start([10_000, 0], [sale([10, 1])])
  for _ in 0..10 {
    var offers = 0
    for _ in 0..500 {
      run.bandit.set_budget(1, run.bandit.balances()[1].spent + 1)
      offers += run.play(2)
    }

    expect 80 <= offers <= 120
  }
}

test "the price of the last few units doesn't hold back a large delivery" {
  unit = each(1, 200)
  var run = start([each(2, 3, 5, 10) * unit], [sale([unit])])
  run.play(100)
  expect run.bandit.balances()[0].remaining > 0

  // The pace is now an offer in every ten rounds.
  run.bandit.set_budget(0, 1000 * unit)
  expect 10 <= run.play(100) <= 25
}

// Plays half of a plan whose better option is too large to fit, and the round after a raise.
fn raise_halfway(budget: Int) -> Run {
  var run = start([1000], [sale([1]), sale([1200], prize: 1500.0)])
  run.play(5000)
  expect run.bandit.prices()[0] > 1.0
  run.bandit.set_budget(0, budget)
  run.play(1)
  run
}

test "a raise that lets an option in starts the price again" {
  run = raise_halfway(1800)
  expect run.bandit.prices() == [0.0] and run.rounds[5000].option == 1
}

test "a raise that's too small to let an option in leaves the price to carry on" {
  var run = raise_halfway(1600)
  expect run.bandit.prices()[0] > 1.0
  run.finish()
  expect run.offers_of(1) == 0
}

// The price in the round after a refill. One option pays 1 for a unit, another pays a fiftieth of
// that, and there may be a third that pays 0.5 and needs nothing.
fn price_after_refill(budget: Int, has_free_option: Bool) -> F64 {
  var options: List<RealOption> = [sale([1]), sale([100], prize: 2.0)]
  if has_free_option { options.push(sale([0], prize: 0.5)) }
  var run = start([2000], options)
  run.play(5000)
  run.bandit.write_off([run.bandit.balances()[0].remaining])
  run.play(100)
  run.bandit.set_budget(0, budget)
  run.play(1)
  run.bandit.prices()[0]
}

test "a refill opens at what the best option pays for a unit, beyond what can be had for none" {
  expect price_after_refill(3000, has_free_option: true).to_fixed(3) == "0.500"
  expect price_after_refill(3000, has_free_option: false).to_fixed(3) == "1.000"
}

test "a refill that's more than the best option could use opens with no price" {
  expect price_after_refill(12_000, has_free_option: each(true, false)) == 0.0
}

test "a resource still gets a price if a large raise is made and undone again and again" {
  var run = start([1000])
  for round in 0..1000 {
    run.bandit.set_budget(0, if round % 2 == 0 { 3000 } else { 1000 })
    run.play(1)
  }

  // The higher figure alone would allow 300.
  expect 150 <= run.spent() <= 300
}

// Through the last `rounds` of every `period`, a budget is cut to leave at most `spare` units.
data Pause { period: Int, rounds: Int, resource: Int = 0, spare: Int = 0 }

fn Pause.apply(self, edit shop: Bandit, round: Int, budget: Int) {
  phase = round % @period
  if phase == 0 { shop.set_budget(@resource, budget) }
  if phase == @period - @rounds {
    shop.set_budget(@resource, min(shop.balances()[@resource].spent + @spare, budget))
  }
}

// Plays the whole plan, and sets the budget back to its first figure after each pause.
fn Pause.play(self, edit run: Run) {
  budget = run.bandit.balances()[@resource].budget
  for round in 0..10_000 {
    @apply(edit run.bandit, round, budget)
    run.play(1)
  }
}

test "a campaign that's paused by its budget for one round in a hundred keeps to its pace" {
  var run = start([200])
  pause = Pause { period: 100, rounds: 1 }
  pause.play(edit run)
  blocks = run.offers_by_block()
  expect blocks.all(offers => 15 <= offers <= 30) and run.spent() >= 190
}

test "a campaign that's paused by its budget for ten rounds in a hundred keeps to its pace" {
  var run = start([1000])
  pause = Pause { period: 100, rounds: 10 }
  pause.play(edit run)
  blocks = run.offers_by_block()
  expect blocks.all(offers => 80 <= offers <= 130)
}

test "a campaign that's paused by two cuts in a row keeps to its pace" {
  var run = start([1000])
  for _ in 0..100 {
    run.play(50)
    run.bandit.set_budget(0, min(run.spent() + 10, 1000))
    run.play(40)
    run.bandit.set_budget(0, run.spent())
    run.play(10)
    run.bandit.set_budget(0, 1000)
  }

  expect run.offers_by_block().all(offers => 90 <= offers <= 115)
}

test "a short pause resumes from its own start, and not from that of a long one before it" {
  var run = start([1000])
  for (running, paused) in [(100, 2900), (3000, 1)] {
    run.play(running)
    run.bandit.set_budget(0, run.spent())
    run.play(paused)
    run.bandit.set_budget(0, 1000)
  }

  expect 11 <= run.play(100) <= 17
}

type Uses = Int where 100 <= it <= 2000
type Unit = Int where 1 <= it <= 100
type Rounds = Int where 1 <= it <= 100

test "pausing by a budget is like pausing by empty lists, even if it comes back a little higher" (
  uses: Uses,
  unit: Unit,
  running: Rounds,
  paused: Rounds,
  creeps: Bool,
) {
  var by_budget = start([uses * unit], [sale([unit])]), by_list = copy by_budget
  pause = Pause { period: running + paused, rounds: paused }
  for round in 0..10_000 {
    budget = uses * unit + if creeps { (round + 1) / 1000 } else { 0 }
    pause.apply(edit by_budget.bandit, round, budget)
    by_budget.play(1)
    if round % pause.period == 0 { by_list.bandit.set_budget(0, budget) }
    if round % pause.period < running { by_list.play(1) } else { by_list.play_among([]) }

    if (round + 1) % 1000 == 0 {
      expect (by_budget.spent() - by_list.spent()).abs() <= (3 + uses / 50) * unit
    }
  }
}

test "a budget lasts though it's cut to a few units in every other round" {
  var run = start([105])
  pause = Pause { period: 2, rounds: 1, spare: 10 }
  pause.play(edit run)
  blocks = run.offers_by_block()
  expect blocks[5..].sum() >= 50
}

// For some rounds, the budget leaves this many units at most, or is whole.
data Spell { rounds: Rounds, spare: u8? }

type Spells = List<Spell> where 1 <= it.size <= 6

test "no series of cuts and raises gets ahead of the pace of the highest budget" (
  budget: Uses,
  spells: Spells,
) {
  var run = start([budget])
  while run.bandit.rounds_left > 0 {
    for spell in spells {
      figure = if spell.spare is some(spare) { min(run.spent() + spare, budget) } else { budget }
      run.bandit.set_budget(0, figure)
      run.play(min(spell.rounds, run.bandit.rounds_left))
      played = 10_000 - run.bandit.rounds_left
      expect run.spent() <= budget * played / 10_000 + budget / 10
    }
  }
}

type Ample = Int where 1000 <= it <= 4000

test "a resource lasts, and goes to the thrifty option, while another's budget is paused" (
  budget: Ample,
  running: Rounds,
  paused: Rounds,
  stops_both: Bool,
) {
  thrifty = sale([1, Int(stops_both)])
  var run = start([budget, 100_000], [thrifty, sale([100, 1], prize: 2.0)])
  rounds = min(paused, running)
  pause = Pause { period: running + rounds, rounds, resource: 1 }
  pause.play(edit run)
  blocks = run.offers_by_block()

  // The other option's trials take 100 units each, early or late.
  expect blocks.sum() >= budget * 6 / 10 and blocks[5..].sum() >= blocks.sum() / 3
}

test "a small raise just after the first use doesn't hold offers back, whatever the unit" {
  unit = each(1, 14, 1_000_000_000)
  var run = start([1010 * unit], [sale([unit])])
  run.bandit.write_off([each(0, 10) * unit])
  run.play(1)
  run.bandit.set_budget(0, 1011 * unit)
  expect 90 <= run.play(1000) <= 120
}

// One option pays 1 for 1 unit, and the other pays `prize` for `units`. The budget starts with one
// delivery, and gets another after every `period` rounds. Returns each option's offers.
fn deliver(delivery: Int, period: Int, prize: F64, units: Int = 100) -> List<Int> {
  var run = start([delivery], [sale([1]), sale([units], prize: prize)])
  for round in 0..10_000 {
    run.bandit.set_budget(0, delivery * (round / period + 1))
    run.play(1)
  }

  run.bandit.estimates().map(estimate => estimate?.reports else 0)
}

test "deliveries go to the option that pays far more for them" {
  offers = deliver(100, 200, 2.0)
  expect offers[1] <= 8 and offers[0] + 2 * offers[1] >= 3500

  rarer = deliver(150, 500, 2.0)
  expect rarer[0] + 2 * rarer[1] >= 2200
}

test "deliveries go to an option that takes each one whole, if that's the better use of them" {
  offers = deliver(100, 200, 300.0)
  expect offers[0] + 300 * offers[1] >= 12_000
}

type Bulk = Int where 20 <= it <= 200
type Deliveries = Int where 10 <= it <= 500
type Share = Int where -10 <= it <= 10

test "a poor option gets little more of a budget that comes in parts than of one that's whole" (
  total: Ample,
  deliveries: Deliveries,
  units: Bulk,
  percent: Share,
) {
  // For each unit, it pays this percentage of what the other does.
  prize = F64(units * percent) / 100.0
  delivery = total / deliveries
  in_parts = deliver(delivery, (10_000).ceil_div(deliveries), prize, units)
  whole = deliver(delivery * deliveries, 10_000, prize, units)
  expect in_parts[1] * units <= whole[1] * units + total / 5
  expect in_parts[0] >= whole[0] - total / 4
}

test "a poor option doesn't get the units that each pause gives back" (
  budget: Ample,
  running: Rounds,
  paused: Rounds,
  spare: u8,
) {
  var run = start([budget], [sale([1]), sale([100], prize: 2.0)])
  rounds = min(paused, running / 4 + 1)
  pause = Pause { period: running + 1 + rounds, rounds, spare }
  pause.play(edit run)
  expect run.offers_of(1) <= 8
}
