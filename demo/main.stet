// A shop offers each of 10,000 visitors a promotion, and hears what came of it 20 visitors later.

import bandit { Bandit, Offer, Option, Plan, Resource }
import random

// The bandit is told the costs as worst cases, and has to find out the chances for itself. A
// promotion only costs anything if the visitor buys.
data Promotion { name: Text, cents: Int, mugs: Int, chance_of_sale: F64 }

const promotions: List<Promotion> = [
  Promotion { name: "banner", cents: 0, mugs: 0, chance_of_sale: 0.05 },
  Promotion { name: "$2 coupon", cents: 200, mugs: 0, chance_of_sale: 0.25 },
  Promotion { name: "$10 coupon", cents: 1000, mugs: 0, chance_of_sale: 0.4 },
  Promotion { name: "free mug", cents: 50, mugs: 1, chance_of_sale: 0.3 },
]

const visitors = 10_000
const delay = 20

fn report_outcome(edit shop: Bandit, offer: Offer, edit rng: random.Rng) {
  promotion = promotions[offer.option]
  if rng.chance(promotion.chance_of_sale) {
    shop.report(offer.ticket, 1.0, [promotion.cents, promotion.mugs])
  } else {
    shop.report(offer.ticket, 0.0, [0, 0])
  }
}

fn print_supplies(shop: Bandit, binding: Text?) {
  Console.print(
    "After {visitors - shop.rounds_left} visitors, what binds is {binding else "nothing"}."
  )
  for at, balance in shop.balances() {
    units = "{balance.spent} spent, {balance.reserved} reserved, {balance.remaining} remaining"
    Console.print(
      "  {shop.plan.resources[at].name}: {units}, at {shop.prices()[at].to_fixed(4)} sales each"
    )
  }
}

fn print_findings(shop: Bandit) {
  Console.print("What it found:")
  for at, found in shop.estimates() {
    estimate = found else continue
    rate = (100.0 * estimate.reward).to_fixed(0)
    Console.print("  {promotions[at].name}: {estimate.reports} offers, and {rate}% sold")
  }
}

fn main() {
  var shop = Bandit(Plan {
    rounds: visitors,
    resources: [
      Resource { name: "cents", budget: 250_000 },
      Resource { name: "mugs", budget: 600 },
    ],
    options: promotions.map(each => Option {
      name: each.name,
      worst_case: [each.cents, each.mugs],
    }),
  })

  var rng = random.new(1), waiting = Deque<Offer>()
  for visitor in 1..=visitors {
    decision = shop.choose()
    if decision.choice is :offer(offer) { waiting.push_back(offer) }
    if waiting.size > delay and waiting.pop_front() is some(offer) {
      report_outcome(edit shop, offer, edit rng)
    }

    if visitor % 2500 == 0 { print_supplies(shop, decision.binding) }
  }

  for offer in waiting { report_outcome(edit shop, offer, edit rng) }
  print_findings(shop)
}
