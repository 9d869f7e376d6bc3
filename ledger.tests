test "a reservation moves units from remaining to reserved" {
  var ledger = Ledger([10, 3], [[4, 1], [6, 0]])
  expect ledger.reserve(0) == Ticket { number: 0 }
  expect ledger.reserve(1) == Ticket { number: 1 }
  expect ledger.balances == [
    Balance { budget: 10, spent: 0, reserved: 10, remaining: 0 },
    Balance { budget: 3, spent: 0, reserved: 1, remaining: 2 },
  ]
}

test "pending reservations count against what fits" {
  var ledger = Ledger([10, 3], [[4, 1], [6, 2], [6, 3], [11, 0]])
  expect ledger.shortage(2) is none and ledger.shortage(3) == 0
  _ = ledger.reserve(0)
  expect ledger.shortage(1) is none and ledger.shortage(2) == 1
}
