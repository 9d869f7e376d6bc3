// Plays a given series of calls on a bandit with two resources, for tests of a rule that has to
// hold after any history. To simulate options with real odds, use simulator.tests.

import bandit { Bandit, Decision, Offer, Option, Plan, Resource }

pub type WorstCase = Int where 0 <= it <= 20
pub type Position = Int where 0 <= it <= 1
pub type Reward = Int where -3 <= it <= 3

// What happens to the oldest pending offer. The flags say which resources it used in full.
pub type Settlement = wait | report(Reward, Bool, Bool) | cancel

// Sets a resource's budget so that this many units remain.
pub data Change { resource: Position, remaining: Int }

// One round, with any change of budget before it and what's settled after it.
pub data Turn { change: Change? = none, available: List<Int> = [], settlement: Settlement = :wait }

// What a user sees in one round.
pub data Seen { decision: Decision, prices: List<F64> }

pub fn plan_of(rounds: Int, budgets: (Int, Int), worst_cases: [(WorstCase, WorstCase)]) -> Plan {
  Plan {
    rounds,
    resources: [
      Resource { name: "a", budget: budgets.0 },
      Resource { name: "b", budget: budgets.1 },
    ],
    options: worst_cases.map(((a, b)) => Option { name: "option", worst_case: [a, b] }),
  }
}

pub fn Change.apply(self, edit shop: Bandit) {
  balance = shop.balances()[@resource]
  shop.set_budget(@resource, balance.spent + balance.reserved + @remaining)
}

// `choose` has to play one round, and is given that turn's list.
pub fn play_turns<E>(
  edit shop: Bandit,
  turns: [Turn],
  choose: fn(edit Bandit, [Int]) -> Decision fails E,
) -> ignorable List<Seen> {
  var seen = List<Seen>(), pending = Deque<Offer>()
  for turn in turns {
    if turn.change is some(change) { change.apply(edit shop) }
    decision = choose(edit shop, turn.available)
    seen.push(Seen { decision, prices: shop.prices() })
    if decision.choice is :offer(offer) { pending.push_back(offer) }
    if turn.settlement is :wait { continue }
    oldest = pending.pop_front() else continue
    if turn.settlement is :report(reward, uses_a, uses_b) {
      worst_case = shop.plan.options[oldest.option].worst_case
      used = [worst_case[0] * Int(uses_a), worst_case[1] * Int(uses_b)]
      shop.report(oldest.ticket, F64(reward), used)
    } else {
      shop.cancel(oldest.ticket)
    }
  }

  seen
}
