import ./progress { demand_for, progress_of }

// Gives the option one pick that's reported, as a round would if it chose that option.
fn Policy.try_out(edit self, edit ledger: Ledger, option: Size, reward: F64, used: Int) {
  ticket = ledger.reserve(option)
  @arms[option].start_round(true, true)
  @arms[option].note_offer(ticket)
  @learn(ledger.settle(ticket, [used]), ticket, reward, [used])
}

// What the pace of the next round is taken from.
fn Policy.next_usable(edit self, ledger: Ledger) -> F64 {
  if @propose(ledger, @arms.map(_ => true), 10).pick is :option(option) {
    @forget(option, Ticket { number: ledger.issued })
  }

  outlook = Outlook(@arms, ledger, @largest_reward, @trials, 10)
  progress_of(outlook, 0, demand_for(outlook, 0), typical_use: none).usable
}

test "the pace leaves out the least headroom that an option needs, as far as that one pays" {
  // For each unit, the second option pays nothing, half the average or more than the average.
  (reward, headroom) = each((0.0, 15.0), (1.0, 10.625), (4.0, 5.0))
  var ledger = Ledger([100], [[20], [15], [45]]), policy = Policy(ledger, 0.0)
  policy.try_out(edit ledger, 0, 1.0, 5)
  policy.try_out(edit ledger, 1, reward, 10)
  policy.try_out(edit ledger, 2, 2.0, 5)

  // Weighted by use, the headrooms of 15, 5 and 40 come to 16.25. The first option pays above
  // the average when the second pays nothing, so no more than its 15 is left out.
  expect policy.next_usable(ledger) == 80.0 - headroom
}

test "an option's headroom still counts while pending offers keep it out" {
  var ledger = Ledger([100], [[60]]), policy = Policy(ledger, 0.0)
  policy.try_out(edit ledger, 0, 1.0, 2)
  expect policy.propose(ledger, [true], 10).pick == :option(0)
  _ = ledger.reserve(0)

  // 38 units remain, and the option needs 58 to spare.
  expect policy.next_usable(ledger) == 0.0
}

test "rounds in which nothing fits don't add to the doubt about any option" {
  var ledger = Ledger([5], [[10]]), policy = Policy(ledger, 0.0)
  expect policy.propose(ledger, [true], 10).pick == :pass(:nothing_fits)
  expect policy.trials == 0.0
}
