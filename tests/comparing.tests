// Plays any history in two ways that should make no difference, and compares what a user sees.

import bandit { Bandit, Choice, Decision, Offer, Option, Plan, Resource }

type Budget = Int where 0 <= it <= 300
type WorstCase = Int where 0 <= it <= 20
type Position = Int where 0 <= it <= 1
type Reward = Int where -3 <= it <= 3
type Repeats = Int where 1 <= it <= 30
type Options = List<(WorstCase, WorstCase)> where 1 <= it.size <= 6
type Spells = List<Spell> where it.size <= 20

// What happens to the oldest pending offer. The flags say which resources it used in full.
type Outcome = wait | report(Reward, Bool, Bool) | cancel

// Some rounds in a row, each with the same list and followed by the same outcome. Before them, one
// resource's budget may be set so that `remaining` units remain.
data Spell { rounds: Repeats, is_listed: [Bool; 6], outcome: Outcome, change: Change? = none }

data Change { resource: Position, remaining: Budget }

data History { budgets: (Budget, Budget), worst_cases: Options, spells: Spells }

data Seen { decision: Decision, prices: List<F64> }

// The plan has the `extra` options after the history's own. `choose` is given each round's list.
fn History.play<E>(
  self,
  choose: fn(edit Bandit, [Int]) -> Decision fails E,
  extra: [Option] = [],
) -> List<Seen> {
  var shop = Bandit(Plan {
    rounds: 2 * @spells.sum(spell => Int(spell.rounds)),
    resources: [
      Resource { name: "a", budget: @budgets.0 },
      Resource { name: "b", budget: @budgets.1 },
    ],
    options: @worst_cases.map(((a, b)) => Option { name: "option", worst_case: [a, b] }) + extra,
  })

  var seen = List<Seen>(), pending = Deque<Offer>()
  for spell in @spells {
    if spell.change is some(change) {
      balance = shop.balances()[change.resource]
      shop.set_budget(change.resource, balance.spent + balance.reserved + change.remaining)
    }

    for _ in 0..spell.rounds {
      decision = choose(edit shop, @positions().filter(option => spell.is_listed[option]))
      seen.push(Seen { decision, prices: shop.prices() })
      if decision.choice is :offer(offer) { pending.push_back(offer) }
      if spell.outcome is :wait { continue }
      oldest = pending.pop_front() else continue
      if spell.outcome is :report(reward, uses_a, uses_b) {
        (a, b) = @worst_cases[oldest.option]
        shop.report(oldest.ticket, F64(reward), [a * Int(uses_a), b * Int(uses_b)])
      } else {
        shop.cancel(oldest.ticket)
      }
    }
  }

  seen
}

fn History.positions(self) -> List<Int> { List.filled_by(@worst_cases.size, option => option) }

fn as_listed(edit shop: Bandit, available: [Int]) -> Decision { shop.choose_among(available) }

test "listing every option is the same as giving no list" (history: History) {
  expect history.play((edit shop, _) => shop.choose_among(history.positions()))
    == history.play((edit shop, _) => shop.choose())
}

test "the order of a list and its repeats make no difference" (history: History) {
  expect history.play((edit shop, list) => shop.choose_among(list.reversed() + list.last_items(1)))
    == history.play(as_listed)
}

test "setting a budget to its own figure changes nothing, even by way of another" (
  history: History,
  at: Position,
  detour: Budget?,
) {
  expect history.play(as_listed) == history.play((edit shop, available) => {
    balance = shop.balances()[at]
    if detour is some(units) {
      shop.set_budget(at, balance.spent + balance.reserved + units)
    }

    shop.set_budget(at, balance.budget)
    shop.choose_among(available)
  })
}

fn choices(rounds: [Seen]) -> List<Choice> { rounds.map(seen => seen.decision.choice) }

test "an option that's never listed changes no choice, whatever its size" (
  history: History,
  a: Size,
  b: Size,
) {
  unseen = Option { name: "unseen", worst_case: [a, b] }
  expect choices(history.play(as_listed, [unseen])) == choices(history.play(as_listed))
}

fn check_leaving_out(history: History) {
  _ = history.play((edit shop, available) => {
    decision = shop.choose()
    var with_all = copy shop, with_some = copy shop
    _ = with_all.choose()
    _ = with_some.choose_among(available)
    expect with_some.prices() == with_all.prices() and with_some.estimates() == shop.estimates()
    decision
  })
}

test "leaving out options that were just listed changes no price or estimate" (history: History) {
  check_leaving_out(history)
}

test "leaving out an option that could use the last units changes no price in that round" {
  sales: List<(Repeats, Reward, Bool)> = [
    (22, 0, false),
    (22, 0, false),
    (1, 1, false),
    (10, 0, false),
    (5, 0, true),
  ]
  spells = sales.map(((rounds, reward, uses_a)) => {
    Spell { rounds, is_listed: [false; 6], outcome: :report(reward, uses_a, false) }
  })

  check_leaving_out(History {
    budgets: (13, 0),
    worst_cases: [(1, 0), (0, 0), (0, 0), (5, 0)],
    spells,
  })
}
