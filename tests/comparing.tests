// Plays any history in two ways that should make no difference, and compares what a user sees.

import bandit { Bandit, Choice, Decision, Option }
import ./histories {
  Change, Position, Reward, Seen, Settlement, Turn, WorstCase, plan_of, play_turns,
}

type Budget = Int where 0 <= it <= 300
type Repeats = Int where 1 <= it <= 30
type Options = List<(WorstCase, WorstCase)> where 1 <= it.size <= 6
type Spells = List<Spell> where it.size <= 20

// Some rounds in a row, each with the same list and the same settlement. Before them, one
// resource's budget may be set so that a given number of units remain.
data Spell {
  rounds: Repeats,
  is_listed: [Bool; 6],
  settlement: Settlement,
  change: (Position, Budget)? = none,
}

fn Spell.turns(self, positions: [Int]) -> List<Turn> {
  available = positions.filter(option => @is_listed[option])
  var turns = List.filled(@rounds, Turn { available, settlement: @settlement })
  turns[0].change = @change.map(((resource, remaining)) => Change { resource, remaining })
  turns
}

// A history that's long enough for options to come and go.
data SpellHistory { budgets: (Budget, Budget), worst_cases: Options, spells: Spells }

// The plan has the `extra` options after the history's own. `choose` is given each round's list.
fn SpellHistory.play<E>(
  self,
  choose: fn(edit Bandit, [Int]) -> Decision fails E,
  extra: [Option] = [],
) -> List<Seen> {
  turns = @spells.flat_map(spell => spell.turns(@positions()))
  var plan = plan_of(2 * turns.size, @budgets, @worst_cases)
  plan.options.extend(extra)
  var shop = Bandit(plan)
  play_turns(edit shop, turns, choose)
}

fn SpellHistory.positions(self) -> List<Int> { List.filled_by(@worst_cases.size, option => option) }

fn as_listed(edit shop: Bandit, available: [Int]) -> Decision { shop.choose_among(available) }

test "listing every option is the same as giving no list" (history: SpellHistory) {
  expect history.play((edit shop, _) => shop.choose_among(history.positions()))
    == history.play((edit shop, _) => shop.choose())
}

test "the order of a list and its repeats make no difference" (history: SpellHistory) {
  expect history.play((edit shop, list) => shop.choose_among(list.reversed() + list.last_items(1)))
    == history.play(as_listed)
}

test "setting a budget to its own figure changes nothing, even by way of another" (
  history: SpellHistory,
  at: Position,
  detour: Budget?,
) {
  expect history.play(as_listed) == history.play((edit shop, available) => {
    budget = shop.balances()[at].budget
    if detour is some(remaining) { Change { resource: at, remaining }.apply(edit shop) }
    shop.set_budget(at, budget)
    shop.choose_among(available)
  })
}

fn choices(rounds: [Seen]) -> List<Choice> { rounds.map(seen => seen.decision.choice) }

test "an option that's never listed changes no choice, whatever its size" (
  history: SpellHistory,
  a: Size,
  b: Size,
) {
  unseen = Option { name: "unseen", worst_case: [a, b] }
  expect choices(history.play(as_listed, [unseen])) == choices(history.play(as_listed))
}

fn check_leaving_out(history: SpellHistory) {
  _ = history.play((edit shop, available) => {
    decision = shop.choose()
    var with_all = copy shop, with_some = copy shop
    _ = with_all.choose()
    _ = with_some.choose_among(available)
    expect with_some.prices() == with_all.prices() and with_some.estimates() == shop.estimates()
    decision
  })
}

test "leaving out options that were just listed changes no price or estimate" (
  history: SpellHistory,
) {
  check_leaving_out(history)
}

test "leaving out an option that could use the last units changes no price in that round" {
  sales: List<(Repeats, Reward, Bool)> = [
    (22, 0, false),
    (22, 0, false),
    (1, 1, false),
    (10, 0, false),
    (5, 0, true),
  ]
  spells = sales.map(((rounds, reward, uses_a)) => {
    Spell { rounds, is_listed: [false; 6], settlement: :report(reward, uses_a, false) }
  })

  check_leaving_out(SpellHistory {
    budgets: (13, 0),
    worst_cases: [(1, 0), (0, 0), (0, 0), (5, 0)],
    spells,
  })
}
