// Plays whole plans in which some outcomes are reported later than others, or never.

import bandit { Bandit, Option, Plan, Resource, Ticket }
import random

// It's reported `delay` rounds after its offer, or never if that's none.
data Outcome { reward: F64 = 1.0, used: Int, delay: Int? = 0 }

// For each block of 1,000 rounds, its offers and the units that they used.
data Run { offers: List<Int>, used: List<Int> }

// Plays 10,000 rounds with one option. `outcome_of` is given an offer's number and round, from 1.
fn play(budget: Int, worst_case: Int, outcome_of: fn(Int, Int) -> Outcome) -> Run {
  var shop = Bandit(Plan {
    rounds: 10_000,
    resources: [Resource { name: "units", budget }],
    options: [Option { name: "only", worst_case: [worst_case] }],
  })

  var run = Run { offers: List.filled(10, 0), used: List.filled(10, 0) }
  var due = Map<Int, List<(Ticket, Outcome)>>()
  for round in 1..=10_000 {
    if shop.choose().choice is :offer(offer) {
      block = (round - 1) / 1000
      run.offers[block] += 1
      outcome = outcome_of(run.offers.sum(), round)
      run.used[block] += outcome.used
      if outcome.delay is some(delay) {
        due.get_or_insert(round + delay, []).push((offer.ticket, outcome))
      }
    }

    reports = due.swap_remove(round) else continue
    for (ticket, outcome) in reports { shop.report(ticket, outcome.reward, [outcome.used]) }
  }

  run
}

test "mugs last when sales are reported later than refusals" {
  sale = Outcome { used: 1, delay: each(500, 3000) }
  refusal = Outcome { reward: 0.0, used: 0 }
  mugs = play(100, 1, (offer, _) => if offer % 4 == 0 { sale } else { refusal }).used
  expect mugs.all(taken => taken <= 30) and mugs[5..].all(taken => taken >= 5)
  expect mugs.sum() >= 85
}

test "offers go on to the end when every tenth job hangs" {
  run = play(100_000, 1000, (offer, _) => {
    Outcome { used: 10, delay: if offer % 10 == 0 { none } else { 0 } }
  })

  expect run.offers.all(offers => 40 <= offers <= 250)
}

test "a loose worst case holds no offers back when no job hangs" {
  expect play(100_000, 1000, (_, _) => Outcome { used: 10 }).offers.sum() >= 9800
}

type WorstCase = Int where 1 <= it <= 1000
type WorstCases = Int where 100 <= it <= 500
type Percent = Int where 0 <= it <= 100
type Delay = Int where 0 <= it <= 3000
type Period = Int where 2 <= it <= 10
type Round = Int where 1 <= it <= 5000

// A kind of outcome, which uses this share of the worst case.
data Kind { percent: Percent, delay: Delay? }

fn Kind.outcome(self, worst_case: Int) -> Outcome {
  Outcome { used: worst_case * @percent / 100, delay: @delay }
}

test "supplies last, whichever outcomes are reported late or never" (
  worst_case: WorstCase,
  worst_cases: WorstCases,
  usual: Kind,
  rare: Kind,
  period: Period,
) {
  budget = worst_case * worst_cases
  run = play(budget, worst_case, (offer, _) => {
    if offer % period == 0 { rare.outcome(worst_case) } else { usual.outcome(worst_case) }
  })

  expect run.used[..5].sum() <= budget * 7 / 10
  expect run.offers[5..].chunks(3).all(blocks => blocks.sum() > 0)
}

test "supplies last when some tickets are only overdue for a moment" {
  (usual, rare, period) = each((21, 24, 3), (0, 3, 3), (0, 3, 10), (0, 10, 10))
  run = play(400, 4, (offer, _) => {
    if offer % period == 0 {
      Outcome { used: 1, delay: rare }
    } else {
      Outcome { used: 0, delay: usual }
    }
  })

  expect run.used[1..].all(units => 28 <= units <= 50)
}

test "supplies last when the overdue tickets turn out to have used nothing" {
  (refusal, sale) = each((27, 11), (100, 11), (300, 100))
  run = play(200, 2, (offer, _) => {
    if offer % 3 == 0 {
      Outcome { used: 1, delay: sale }
    } else {
      Outcome { used: 0, delay: refusal }
    }
  })

  expect run.used[..5].sum() <= 120 and run.used[5..].all(units => units >= 10)
}

test "offers go on to the end if the reports stop coming" (
  worst_case: WorstCase,
  worst_cases: WorstCases,
  percent: Percent,
  last_reported: Round,
) {
  run = play(worst_case * worst_cases, worst_case, (_, round) => {
    Kind { percent, delay: if round <= last_reported { 0 } else { none } }.outcome(worst_case)
  })

  expect run.offers.all(offers => offers > 0)
}

// Counting every pending ticket at its worst case would also make supplies last, at this one's
// cost.
test "reports that only come at uneven times don't hold offers back" {
  var rng = random.new(each(0..3))
  delays = List.filled_by(10_000, _ => rng.below(41))
  uneven = play(100_000, 1000, (offer, _) => Outcome { used: 10, delay: delays[offer - 1] })
  even = play(100_000, 1000, (_, _) => Outcome { used: 10, delay: 20 })
  expect uneven.offers.sum() > even.offers.sum() * 97 / 100
}

test "units go to a reliable option, and not to one that only looks cheaper as its jobs hang" {
  var shop = Bandit(Plan {
    rounds: 10_000,
    resources: [Resource { name: "units", budget: 100_000 }],
    options: [
      Option { name: "hangs", worst_case: [1000] },
      Option { name: "reliable", worst_case: [20] },
    ],
  })

  var offers = [0, 0]
  while shop.rounds_left > 0 {
    :offer(offer) = shop.choose().choice else continue
    offers[offer.option] += 1
    if offer.option == 0 and offers[0] % 10 == 0 { continue }
    shop.report(offer.ticket, 1.0, [[10, 20][offer.option]])
  }

  // The reliable one alone would get 5,000 offers.
  expect offers[1] > 4000
}
