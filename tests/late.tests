// Plays whole plans in which some outcomes are reported later than others, or never.

import bandit { Bandit, Option, Plan, Resource, Ticket }

// It's reported `delay` rounds after its offer, or never if that's none.
data Outcome { reward: F64 = 1.0, used: Int, delay: Int? = 0 }

// For each block of 1,000 rounds, its offers and the units that they used.
data Run { offers: List<Int>, used: List<Int> }

// Plays 10,000 rounds with one option. `outcome_of` is given an offer's number and round, from 1.
fn play(budget: Int, worst_case: Int, outcome_of: fn(Int, Int) -> Outcome) -> Run {
  var shop = Bandit(Plan {
    rounds: 10_000,
    resources: [Resource { name: "units", budget }],
    options: [Option { name: "only", worst_case: [worst_case] }],
  })

  var run = Run { offers: List.filled(10, 0), used: List.filled(10, 0) }
  var due = Map<Int, List<(Ticket, Outcome)>>()
  for round in 1..=10_000 {
    if shop.choose().choice is :offer(offer) {
      block = (round - 1) / 1000
      run.offers[block] += 1
      outcome = outcome_of(run.offers.sum(), round)
      run.used[block] += outcome.used
      if outcome.delay is some(delay) {
        due.get_or_insert(round + delay, []).push((offer.ticket, outcome))
      }
    }

    reports = due.swap_remove(round) else continue
    for (ticket, outcome) in reports { shop.report(ticket, outcome.reward, [outcome.used]) }
  }

  run
}

test "mugs last when sales are reported later than refusals" {
  sale = Outcome { used: 1, delay: each(500, 3000) }
  refusal = Outcome { reward: 0.0, used: 0 }
  mugs = play(100, 1, (offer, _) => if offer % 4 == 0 { sale } else { refusal }).used
  expect mugs.all(taken => taken <= 30) and mugs[5..].all(taken => taken >= 5)
  expect mugs.sum() >= 85
}

test "offers go on to the end when every tenth job hangs" {
  run = play(100_000, 1000, (offer, _) => {
    Outcome { used: 10, delay: if offer % 10 == 0 { none } else { 0 } }
  })

  expect run.offers.all(offers => 40 <= offers <= 250)
}

test "a loose worst case holds no offers back when no job hangs" {
  expect play(100_000, 1000, (_, _) => Outcome { used: 10 }).offers.sum() >= 9800
}
