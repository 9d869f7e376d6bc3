test "a reservation moves units from remaining to reserved" {
  var ledger = Ledger([10, 3], [[4, 1], [6, 0]])
  expect ledger.reserve(0) == Ticket { number: 0 }
  expect ledger.reserve(1) == Ticket { number: 1 }
  expect ledger.balances == [
    Balance { budget: 10, spent: 0, reserved: 10, remaining: 0 },
    Balance { budget: 3, spent: 0, reserved: 1, remaining: 2 },
  ]
}

test "pending reservations count against what fits" {
  var ledger = Ledger([10, 3], [[4, 1], [6, 2], [6, 3], [11, 0]])
  expect ledger.shortage(2) is none and ledger.shortage(3) == 0
  _ = ledger.reserve(0)
  expect ledger.shortage(1) is none and ledger.shortage(2) == 1
}

test "settling spends what was used and releases the rest, once" {
  var ledger = Ledger([10], [[0], [4]])
  first = ledger.reserve(1)
  _ = ledger.reserve(1)
  expect ledger.settle(first, [3]) == 1
  expect ledger.settle(first, [3]) fails :already_settled
  expect ledger.balances == [Balance { budget: 10, spent: 3, reserved: 4, remaining: 3 }]
}

test "a refused settlement leaves the ticket pending" {
  var ledger = Ledger([10, 10], [[4, 2]])
  ticket = ledger.reserve(0)
  expect ledger.settle(Ticket { number: each(-1, 1) }, [0, 0]) fails :unknown_ticket
  expect ledger.settle(ticket, [1]) fails :wrong_resource_count
  expect ledger.settle(ticket, [1, -1]) fails :negative_use(1)
  expect ledger.settle(ticket, [4, 3]) fails :over_worst_case(1)
  expect ledger.settle(ticket, [4, 2]) == 0
  expect ledger.balances.map(balance => balance.spent) == [4, 2]
}

test "the largest budget doesn't overflow" {
  most = Int.max_value()
  var ledger = Ledger([most], [[most]])
  _ = ledger.settle(ledger.reserve(0), [most - 1])
  expect ledger.balances == [Balance { budget: most, spent: most - 1, reserved: 0, remaining: 1 }]
}
