// The package has no tasks of its own. This shares a bandit the way that a server would.

import bandit { Balance, Bandit, BudgetTooLow, Option, Plan, Resource }
import shared_state { SharedState }
import tasks

shared port Shop = SharedState<Bandit>

// Takes an offer if there is one, and reports it from two tasks. Returns how many were accepted.
fn visit() -> Int {
  decision = shared_state.change(Shop, (shop, _) => shop.choose())
  :offer(offer) = decision.choice else return 0
  accepted = tasks.map([1, 2], _ => {
    _ = tasks.sleep(10ms)
    shared_state.change(Shop, (shop, _) => shop.report(offer.ticket, 1.0, [
      3,
    ])) catch :already_settled {
      return 0
    }

    1
  })

  expect accepted.sum() == 1
  1
}

test "tasks that act at once can't overdraw a budget or settle a ticket twice" {
  plan = Plan {
    rounds: 8,
    resources: [Resource { name: "cents", budget: 30 }],
    options: [Option { name: "coupon", worst_case: [10] }],
  }

  with Shop = shared_state.new(Bandit(plan)) {
    offers = tasks.map([1, 2, 3, 4, 5, 6, 7, 8], _ => visit()).sum()
    expect offers == 3
    balance = shared_state.read(Shop, shop => shop.balances()[0])
    expect balance == Balance { budget: 30, spent: 9, reserved: 0, remaining: 21 }
  }
}

// Returns whether the budget was accepted.
fn set_budget(cents: Int) -> Bool {
  shared_state.change(Shop, (shop, _) => shop.set_budget(0, cents)) catch BudgetTooLow(_) {
    return false
  }

  true
}

test "a cut that races with offers is either refused or kept to" {
  plan = Plan {
    rounds: 8,
    resources: [Resource { name: "cents", budget: 1000 }],
    options: [Option { name: "coupon", worst_case: [10] }],
  }

  cutter = each(0..5)
  with Shop = shared_state.new(Bandit(plan)) {
    counts = tasks.map([0, 1, 2, 3, 4], task => {
      if task == cutter { Int(set_budget(20)) } else { visit() }
    })

    budget = if counts[cutter] == 1 { 20 } else { 1000 }
    spent = 3 * (counts.sum() - counts[cutter])
    expect counts[cutter] == Int(cutter <= 2)
    balance = shared_state.read(Shop, shop => shop.balances()[0])
    expect balance == Balance { budget, spent, reserved: 0, remaining: budget - spent }
  }
}
