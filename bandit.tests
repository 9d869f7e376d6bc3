fn one_resource(rounds: Int, budget: Int, worst_cases: [Int]) -> Bandit {
  Bandit(Plan {
    rounds,
    resources: [Resource { name: "cents", budget }],
    options: worst_cases.map(units => Option { name: "up to {units}", worst_case: [units] }),
  })
}

fn Bandit.next_offer(edit self) -> Offer {
  :offer(offer) = @choose().choice else panic("expected an offer")
  offer
}

test "an offer reserves its worst case, and its report settles that once" {
  var bandit = one_resource(5, 100, [10])
  offer = bandit.next_offer()
  expect offer.option == 0 and offer.name == "up to 10"
  expect bandit.balances() == [Balance { budget: 100, spent: 0, reserved: 10, remaining: 90 }]

  bandit.report(offer.ticket, 1.0, [7])
  expect bandit.report(offer.ticket, 1.0, [7]) fails :already_settled
  expect bandit.balances() == [Balance { budget: 100, spent: 7, reserved: 0, remaining: 93 }]
}

test "an option isn't offered while pending choices hold the units that it needs" {
  var bandit = one_resource(3, 15, [10])
  first = bandit.next_offer()
  expect bandit.choose().choice == :pass(:nothing_fits)
  bandit.report(first.ticket, 1.0, [5])
  expect bandit.next_offer().ticket != first.ticket
}

test "a pass uses up a round, and reports still count after the last one" {
  var bandit = one_resource(2, 10, [10])
  offer = bandit.next_offer()
  expect bandit.choose().choice == :pass(:nothing_fits)
  expect bandit.choose() fails NoRoundsLeft {}
  bandit.report(offer.ticket, 1.0, [4])
  expect bandit.rounds_left == 0 and bandit.balances()[0].spent == 4
}

test "a reward that isn't finite is refused, and the ticket stays pending" {
  var bandit = one_resource(1, 10, [10])
  ticket = bandit.next_offer().ticket
  expect bandit.report(ticket, each(F64.nan(), F64.infinity()), [1]) fails RewardNotFinite {}
  bandit.report(ticket, -F64.max_value(), [1])
}

test "a batch with no reports yet is spread over the options" {
  var bandit = one_resource(30, 1000, [1, 2, 3]), picks = [0, 0, 0]
  for _ in 0..30 { picks[bandit.next_offer().option] += 1 }
  expect picks == [10, 10, 10]
}

test "a tie between options goes to the earlier one" {
  var bandit = one_resource(6, 1000, [5, 5, 5])
  for round in 0..6 {
    offer = bandit.next_offer()
    expect offer.option == round % 3
    bandit.report(offer.ticket, 1.0, [5])
  }
}

test "with plenty of everything, it settles on the option that pays best" {
  var bandit = one_resource(1000, 10_000, [1, 2, 3]), picks = [0, 0, 0]
  for _ in 0..1000 {
    offer = bandit.next_offer()
    picks[offer.option] += 1
    bandit.report(offer.ticket, [2.0, 5.0, 3.0][offer.option], [1])
  }

  expect picks[1] > 950
}

test "it passes rather than keep losing" {
  var bandit = one_resource(1000, 10_000, [1]), offers = 0
  for _ in 0..1000 {
    match bandit.choose().choice {
      :offer(offer) => {
        offers += 1
        bandit.report(offer.ticket, -1.0, [1])
      }
      :pass(reason) => expect reason == :not_worthwhile
    }
  }

  expect 1 < offers < 10
}

test "an option that began with losses is tried again, though its resource has a price" {
  var bandit = one_resource(1000, 100, [1]), offers = 0
  for _ in 0..1000 {
    :offer(offer) = bandit.choose().choice else continue
    offers += 1
    bandit.report(offer.ticket, if offers <= 3 { -1.0 } else { 1.0 }, [1])
  }

  expect offers == 100
}

test "an option that began with losses is tried again, though another has rare offers" {
  var bandit = one_resource(1000, 5, [0, 1]), offers = 0
  for _ in 0..1000 {
    :offer(offer) = bandit.choose().choice else continue
    is_unlucky_one = offer.option == 0
    if is_unlucky_one { offers += 1 }
    bandit.report(offer.ticket, if is_unlucky_one and offers <= 3 { -1.0 } else { 1.0 }, [
      offer.option,
    ])
  }

  expect offers > 900
}

fn cents_and_stock(cents: Int, stock: Int, worst_cases: [List<Int>]) -> Bandit {
  Bandit(Plan {
    rounds: 10,
    resources: [
      Resource { name: "cents", budget: cents },
      Resource { name: "stock", budget: stock },
    ],
    options: worst_cases.map(worst_case => Option { name: "gift", worst_case }),
  })
}

test "when nothing fits, it names the resource that keeps out the most options" {
  var bandit = cents_and_stock(5, 1, [[9, 0], [1, 2], [0, 3]])
  expect bandit.choose() == Decision { choice: :pass(:nothing_fits), binding: "stock" }
}

test "before anything has a price, it names what keeps out the most promising option" {
  var bandit = cents_and_stock(1000, 1, [[1, 2], [1, 0]])
  decision = bandit.choose()
  expect decision.choice is :offer(offer) and offer.option == 1
  expect decision.binding == "stock"
}

test "a tie between the resources that keep out the most options goes to the earlier one" {
  var bandit = cents_and_stock(5, 1, [[0, 2], [9, 0], [9, 2]])
  expect bandit.choose() == Decision { choice: :pass(:nothing_fits), binding: "cents" }
}

test "if two resources keep out the most promising option, it names the earlier one" {
  var bandit = cents_and_stock(5, 1, [[9, 2], [0, 0]])
  expect bandit.choose().binding == "cents"
}

test "with no options, every round is a pass and nothing binds" {
  var bandit = cents_and_stock(5, 1, [])
  expect bandit.choose() == Decision { choice: :pass(:nothing_fits), binding: none }
}

test "an estimate has the means of the reports that were accepted" {
  var bandit = cents_and_stock(1000, 100, [[8, 1], [2000, 0]])
  first = bandit.next_offer().ticket
  second = bandit.next_offer().ticket
  expect bandit.estimates() == [none, none]

  bandit.report(second, 4.0, [8, 1])
  bandit.report(first, -1.0, [2, 0])
  expect bandit.report(first, 9.0, [2, 0]) fails :already_settled
  expect bandit.estimates() == [Estimate { reports: 2, reward: 1.5, used: [5.0, 0.5] }, none]
}

test "an overdue ticket doesn't show in an estimate until it's reported" {
  var bandit = one_resource(100, 10_000, [100])
  bandit.report(bandit.next_offer().ticket, 1.0, [10])
  overdue = bandit.next_offer().ticket
  for _ in 0..10 { _ = bandit.choose_among([]) }
  expect bandit.estimates() == [Estimate { reports: 1, reward: 1.0, used: [10.0] }]
  expect bandit.balances()[0].spent == 10 and bandit.balances()[0].reserved == 100

  bandit.report(overdue, 3.0, [20])
  expect bandit.estimates() == [Estimate { reports: 2, reward: 2.0, used: [15.0] }]
  expect bandit.balances()[0].spent == 30 and bandit.balances()[0].reserved == 0
}

test "only the resource that's going too fast gets a price" {
  var bandit = cents_and_stock(1000, 5, [[1, 1]])
  bandit.report(bandit.next_offer().ticket, 1.0, [1, 1])
  expect bandit.prices() == [0.0, 0.0]
  expect bandit.choose().binding == "stock"
  expect bandit.prices()[0] == 0.0 and bandit.prices()[1] > 0.0
}

test "the resource whose whole budget is worth most binds, though its unit price is lower" {
  var bandit = cents_and_stock(1000, 8, [[400, 1]])
  bandit.report(bandit.next_offer().ticket, 1.0, [400, 1])
  expect bandit.choose().binding == "cents"
  expect 0.0 < bandit.prices()[0] < bandit.prices()[1]
}

test "a tie between the resources that are worth most goes to the earlier one" {
  var bandit = cents_and_stock(5, 5, [[1, 1]])
  bandit.report(bandit.next_offer().ticket, 1.0, [1, 1])
  expect bandit.choose().binding == "cents"
  expect bandit.prices()[0] == bandit.prices()[1] and bandit.prices()[0] > 0.0
}

test "a resource with a price binds before one that keeps out the most promising option" {
  var bandit = cents_and_stock(5, 1, [[0, 2], [1, 0]])
  bandit.report(bandit.next_offer().ticket, 1.0, [1, 0])
  expect bandit.choose().binding == "cents"
}

test "a resource doesn't bind by keeping out an option that looks like a loss" {
  var bandit = cents_and_stock(1000, 100, [[0, 100], [0, 0]])

  for round in 0..4 {
    offer = bandit.next_offer()
    expect offer.option == round % 2

    // The third offer stays pending, and holds all of the stock.
    if round != 2 { bandit.report(offer.ticket, -1.0, [0, 0]) }
  }

  expect bandit.choose() == Decision { choice: :pass(:not_worthwhile), binding: none }
}

test "a resource that's gone doesn't bind if only a worthless option needs it" {
  var bandit = one_resource(1000, 100_000, [0, 1])
  for round in 0..1000 {
    if round == 100 { bandit.write_off([bandit.balances()[0].remaining]) }
    decision = bandit.choose()
    expect decision.binding is none and bandit.prices() == [0.0]
    if decision.choice is :offer(offer) {
      bandit.report(offer.ticket, [1.0, 0.0][offer.option], [offer.option])
    }
  }
}

test "a price that's too large for a float stops at the largest one" {
  var bandit = Bandit(Plan { ..one_resource(100, 10, [1]).plan, largest_reward: 1.7e308 })
  bandit.report(bandit.next_offer().ticket, 1.7e308, [1])
  expect bandit.choose().binding == "cents"
  expect bandit.prices() == [F64.max_value()]
}

test "a resource that goes too fast gets dearer, even in a round where nothing fits" {
  var bandit = one_resource(10, 15, [10])
  _ = bandit.next_offer()
  expect bandit.choose() == Decision { choice: :pass(:nothing_fits), binding: "cents" }
  expect bandit.prices()[0] > 0.0
}

test "canceling releases the whole reservation, once, and teaches nothing" {
  var bandit = one_resource(5, 100, [10, 20])
  offer = bandit.next_offer()
  bandit.cancel(offer.ticket)
  expect bandit.cancel(offer.ticket) fails :already_settled
  expect bandit.report(offer.ticket, 1.0, [1]) fails :already_settled
  expect bandit.balances() == [Balance { budget: 100, spent: 0, reserved: 0, remaining: 100 }]
  expect bandit.rounds_left == 4 and bandit.estimates() == [none, none]
  expect bandit.next_offer().option == offer.option
}

test "use beyond a worst case can be written off, but not from another offer's reservation" {
  var bandit = one_resource(2, 25, [10])
  first = bandit.next_offer().ticket
  _ = bandit.next_offer()
  expect bandit.report(first, 1.0, [13]) fails :over_worst_case(0)
  bandit.report(first, 1.0, [10])
  bandit.write_off([3])
  expect bandit.write_off([3]) fails :over_remaining(0)
  expect bandit.write_off([-1]) fails :negative_use(0)
  expect bandit.write_off([]) fails :wrong_resource_count
  expect bandit.balances() == [Balance { budget: 25, spent: 13, reserved: 10, remaining: 2 }]
}

test "units that are written off count against the pace" {
  var bandit = one_resource(10, 100, [1])
  _ = bandit.choose()
  bandit.write_off([50])
  expect bandit.choose().binding == "cents" and bandit.prices()[0] > 0.0
}

test "what's left after a huge write-off is still offered at its pace" {
  var bandit = one_resource(1000, Int.max_value(), [1]), offers = 0
  bandit.write_off([Int.max_value() - 500])
  for round in 0..1000 {
    if round == 500 { expect 220 < offers < 280 }
    :offer(offer) = bandit.choose().choice else continue
    offers += 1
    bandit.report(offer.ticket, 1.0, [1])
  }

  expect offers == 500
}

test "only a listed option is offered, and its ticket outlasts the list" {
  var bandit = one_resource(10, 100, [10, 10, 10])
  :offer(first) = bandit.choose_among([2, 1, 2]).choice else panic("expected an offer")
  expect first.option == 1
  expect bandit.choose_among([2]).choice is :offer(second) and second.option == 2
  expect bandit.balances()[0].reserved == 20

  bandit.report(first.ticket, 1.0, [4])
  expect bandit.balances() == [Balance { budget: 100, spent: 4, reserved: 10, remaining: 86 }]
  expect bandit.report(first.ticket, 1.0, [4]) fails :already_settled
}

test "a position that isn't in the plan is refused, and an empty list uses up a round" {
  var bandit = one_resource(10, 100, [10, 10, 10])
  expect bandit.choose_among([0, 3, -1]) fails UnknownOption { position: 3 }
  expect bandit.choose_among([-1]) fails UnknownOption { position: -1 }
  expect bandit.rounds_left == 10 and bandit.balances()[0].reserved == 0

  for left in reverse 0..10 {
    expect bandit.choose_among([]) == Decision { choice: :pass(:nothing_fits), binding: none }
    expect bandit.rounds_left == left
  }

  expect bandit.choose_among([3]) fails NoRoundsLeft {}
}

fn out_of_stock() -> Bandit {
  cents_and_stock(100, 0, [[200, 0], [300, 0], [10, 1], [10, 0]])
}

test "when no listed option fits, it names the resource that keeps out the most of those" {
  var bandit = out_of_stock()
  expect bandit.choose_among([2]) == Decision { choice: :pass(:nothing_fits), binding: "stock" }
  expect bandit.choose_among([2, 0]) == Decision { choice: :pass(:nothing_fits), binding: "cents" }

  // A repeat doesn't break the tie.
  expect bandit.choose_among([2, 2, 0]).binding == "cents"
}

test "the most promising option is sought only among those that are listed" {
  var listing = out_of_stock(), plain = out_of_stock()
  listed = listing.choose_among([2, 3])
  expect listed.choice is :offer(offer) and offer.option == 3
  expect listed.binding == "stock"
  expect plain.choose() == Decision { choice: listed.choice, binding: "cents" }
}

test "a resource with a price binds though no listed option needs it, unless the list is empty" {
  var bandit = cents_and_stock(1000, 3, [[0, 1], [1, 0]])
  bandit.report(bandit.next_offer().ticket, 1.0, [0, 1])
  expect bandit.choose_among([1]).binding == "stock"
  expect bandit.choose_among([]).binding is none and bandit.prices()[1] > 0.0
}

test "a new budget shows at once, and keeps the rounds, prices, estimates and pending tickets" {
  var bandit = one_resource(10, 100, [30])
  bandit.report(bandit.next_offer().ticket, 1.0, [20])
  pending = bandit.next_offer().ticket
  prices = copy bandit.prices()

  bandit.set_budget(0, 150)
  expect bandit.balances() == [Balance { budget: 150, spent: 20, reserved: 30, remaining: 100 }]
  expect bandit.plan.resources[0].budget == 150

  bandit.set_budget(0, 120)
  expect bandit.balances()[0].remaining == 70 and bandit.rounds_left == 8
  expect bandit.prices() == prices and prices[0] > 0.0
  expect bandit.estimates() == [Estimate { reports: 1, reward: 1.0, used: [20.0] }]

  bandit.report(pending, 1.0, [5])
  expect bandit.balances() == [Balance { budget: 120, spent: 25, reserved: 0, remaining: 95 }]
}

test "an option is offered once a new budget makes it fit" {
  var bandit = cents_and_stock(100, 0, [[10, 1]])
  expect bandit.choose() == Decision { choice: :pass(:nothing_fits), binding: "stock" }
  bandit.set_budget(1, 1)
  expect bandit.next_offer().option == 0
  expect bandit.choose() == Decision { choice: :pass(:nothing_fits), binding: "stock" }
  expect bandit.balances()[0] == Balance { budget: 100, spent: 0, reserved: 10, remaining: 90 }
}

test "a budget needs a position in the plan and can't be negative, but can be set at the end" {
  var bandit = cents_and_stock(100, 0, [[10, 1]])
  expect bandit.set_budget(2, 5) fails UnknownResource { position: 2 }
  expect bandit.set_budget(-1, -5) fails UnknownResource { position: -1 }
  expect bandit.set_budget(0, -1) fails InvalidPlan.negative_budget("cents")
  expect bandit.balances().map(balance => balance.budget) == [100, 0]

  for _ in 0..10 { _ = bandit.choose() }
  bandit.set_budget(0, 200)
  expect bandit.balances()[0].remaining == 200
  expect bandit.choose() fails NoRoundsLeft {}
}

test "a cut can't take units that are spent or reserved" {
  var bandit = one_resource(10, 100, [30])
  bandit.report(bandit.next_offer().ticket, 1.0, [20])
  pending = bandit.next_offer().ticket
  expect bandit.set_budget(0, each(0, 19, 20, 49)) fails BudgetTooLow { least: 50 }
  expect bandit.balances()[0].budget == 100

  bandit.set_budget(0, 50)
  expect bandit.choose().choice == :pass(:nothing_fits)
  bandit.cancel(pending)
  bandit.set_budget(0, 20)
  expect bandit.balances() == [Balance { budget: 20, spent: 20, reserved: 0, remaining: 0 }]
}

test "the resource that binds goes by the worth of the new budget" {
  var bandit = cents_and_stock(5, 5, [[1, 1]])
  bandit.report(bandit.next_offer().ticket, 1.0, [1, 1])
  expect bandit.choose().binding == "cents"

  // At the old budgets, the lower price would make the stock worth less than the cents.
  bandit.set_budget(1, 6)
  expect bandit.choose().binding == "stock"
  expect 0.0 < bandit.prices()[1] < bandit.prices()[0]
}
