// The books: what each resource has spent, reserved and left, and which choices are still pending.
// They're kept in whole units, and know nothing of rewards or prices.

must only panic explicitly

pub type Units = Int where it >= 0

pub data Balance { budget: Units, spent: Units, reserved: Units, remaining: Units }

// Stands for one reservation. It's plain data, so it can travel with the work that it pays for.
pub data Ticket { number: Int }

// Why the books weren't changed. A `resource` is a position in the list of resources.
pub type Refusal =
  | unknown_ticket
  | already_settled
  | wrong_resource_count
  | negative_use(resource: Int)
  | over_worst_case(resource: Int)
  | over_remaining(resource: Int)

Refusal is Shown {
  fn text(self) -> Text {
    match self {
      :unknown_ticket => "that ticket was never issued"
      :already_settled => "that ticket has already been settled"
      :wrong_resource_count => "the use has to have one amount for each resource"
      :negative_use(resource) => "the use of resource {resource} is negative"
      :over_worst_case(resource) => "the use of resource {resource} is over the option's worst case"
      :over_remaining(resource) => "the use of resource {resource} is more than remains"
    }
  }
}

pub type Ledger {
  pub readonly balances: List<Balance>,
  // The most that each option can use of each resource.
  pub readonly worst_cases: List<List<Units>>,
  // The option that each unsettled ticket was issued for.
  pub readonly pending: Map<Int, Size>,
  // Tickets are numbered from 0, and a number is never used again.
  pub readonly issued: Units,
}
  claim every balance in @balances {
    balance.spent + balance.reserved + balance.remaining == balance.budget
  }

  claim every worst_case in @worst_cases { worst_case.size == @balances.size }
  claim every number, option in @pending { 0 <= number < @issued and option < @worst_cases.size }

  // The reserved units are exactly the worst cases of the pending tickets.
  claim every resource, balance in @balances {
    balance.reserved == @pending.values().sum(option => units_held(@worst_cases, option, resource))
  }

pub fn Ledger.new(budgets: [Units], take worst_cases: List<List<Units>>) -> Ledger {
  proved require every worst_case in worst_cases { worst_case.size == budgets.size }
  claim result.issued == 0 and result.pending.is_empty() and result.worst_cases == old worst_cases
  claim result.balances.size == budgets.size
  claim every resource, budget in budgets {
    result.balances[resource] == Balance { budget, spent: 0, reserved: 0, remaining: budget }
  }

  balances = budgets.map(budget => Balance { budget, spent: 0, reserved: 0, remaining: budget })
  Ledger { balances, worst_cases, pending: Map(), issued: 0 }
}

// Returns the first resource that can't cover the option's worst case, if there is one.
pub fn Ledger.shortage(self, option: Size) -> Size? {
  require option < @worst_cases.size
  claim (result is none) == fits(@worst_cases[option], @balances)
  claim if result is some(resource) { is_first_shortage(resource, @worst_cases[option], @balances) }

  for resource, balance in @balances {
    if @worst_cases[option][resource] > balance.remaining { return resource }
  }

  none
}

// Whether the option would fit if the pending tickets used nothing. If not, only a larger budget
// can make it fit.
pub fn Ledger.may_yet_fit(self, option: Size) -> Bool {
  require option < @worst_cases.size
  claim result == every resource, balance in @balances {
    @worst_cases[option][resource] <= balance.remaining + balance.reserved
  }

  for resource, balance in @balances {
    if @worst_cases[option][resource] > balance.budget - balance.spent { return false }
  }

  true
}

// Sets the option's worst case aside, until the ticket is settled.
pub fn Ledger.reserve(edit self, option: Size) -> Ticket {
  proved require option < @worst_cases.size and fits(@worst_cases[option], @balances)
  proved require @issued < Int.max_value()
  claim result.number == old @issued and @issued == old @issued + 1
  claim @worst_cases == old @worst_cases
  claim is_reserved(old @balances, @balances, @worst_cases[option])
  claim @pending.get(result.number) == option
  claim every other: Int {
    @tickets_for(other) == (old self).tickets_for(other) + Int(other == option)
  }

  claim every other: Int {
    other == result.number or @pending.get(other) == (old @pending).get(other)
  }

  for resource, edit balance in @balances {
    balance.remaining -= @worst_cases[option][resource]
    balance.reserved += @worst_cases[option][resource]
  }

  ticket = Ticket { number: @issued }
  @pending[ticket.number] = option
  @issued += 1
  ticket
}

// Returns the option that a pending ticket was issued for.
fn Ledger.option_of(self, ticket: Ticket) -> Size fails Refusal {
  @pending.get(ticket.number) else {
    fail if 0 <= ticket.number < @issued { Refusal.already_settled } else { Refusal.unknown_ticket }
  }
}

// Spends what was used and releases the rest of the reservation. Returns the ticket's option.
pub fn Ledger.settle(edit self, ticket: Ticket, used: [Int]) -> Size fails Refusal {
  claim succeeds == (old self).can_settle(ticket, used)
  claim if (old self).is_settled(ticket) { fails :already_settled }
  claim if fails { identical(self, old self) }
  claim if succeeds {
    (old @pending).get(ticket.number) == result
      and is_spent(old @balances, @balances, @worst_cases[result], used)
      and @is_settled(ticket)
  }

  claim if succeeds {
    every other: Int {
      @tickets_for(other) == (old self).tickets_for(other) - Int(other == result)
    }
  }

  claim @issued == old @issued and @worst_cases == old @worst_cases
  claim every other: Int {
    other == ticket.number or @pending.get(other) == (old @pending).get(other)
  }

  option = @option_of(ticket)
  held = @worst_cases[option]
  if used.size != held.size { fail :wrong_resource_count }
  for resource, units in used {
    if units < 0 { fail :negative_use(resource) }

    // The excess may have been promised to another pending ticket.
    if units > held[resource] { fail :over_worst_case(resource) }
  }

  @pending.swap_remove(ticket.number)
  for resource, edit balance in @balances {
    balance.reserved -= held[resource]
    balance.spent += used[resource]
    balance.remaining += held[resource] - used[resource]
  }

  option
}

// Spends units that no ticket holds.
pub fn Ledger.write_off(edit self, used: [Int]) fails Refusal {
  claim succeeds == can_write_off(used, old @balances)
  claim if succeeds {
    is_written_off(old @balances, @balances, used)
  } else {
    identical(self, old self)
  }

  claim identical(@pending, old @pending) and @issued == old @issued
  claim @worst_cases == old @worst_cases

  if used.size != @balances.size { fail :wrong_resource_count }
  for resource, units in used {
    if units < 0 { fail :negative_use(resource) }
    if units > @balances[resource].remaining { fail :over_remaining(resource) }
  }

  prove can_write_off(used, @balances)
  spec before = @balances
  for resource, edit balance in @balances {
    prove balance == before[resource] and 0 <= used[resource] <= before[resource].remaining
    balance.remaining -= used[resource]
    balance.spent += used[resource]
  }
}

// Only the remaining units take up the difference, so the budget has to cover all the others.
pub fn Ledger.set_budget(edit self, resource: Size, budget: Units) {
  proved require resource < @balances.size
  proved require budget >= @balances[resource].spent + @balances[resource].reserved
  claim is_rebudgeted(old @balances, @balances, resource, budget)
  claim identical(@pending, old @pending) and @issued == old @issued
  claim @worst_cases == old @worst_cases

  edit balance = @balances[resource]
  balance.remaining += budget - balance.budget
  balance.budget = budget
}

// The claims are written in terms of these definitions, which are never compiled.

spec fn units_held(worst_cases: [List<Units>], option: Int, resource: Int) -> Int {
  claim result >= 0

  worst_case = worst_cases.get(option) else return 0
  worst_case.get(resource) else 0
}

pub spec fn fits(units: [Int], balances: [Balance]) -> Bool {
  units.size == balances.size
    and every resource, balance in balances { units[resource] <= balance.remaining }
}

pub spec fn Ledger.has_room_for(self, option: Int) -> Bool {
  0 <= option < @worst_cases.size and fits(@worst_cases[option], @balances)
}

// Whether this resource can't cover the units, and every earlier one can.
pub spec fn is_first_shortage(resource: Int, units: [Int], balances: [Balance]) -> Bool {
  0 <= resource < balances.size
    and units.size == balances.size
    and units[resource] > balances[resource].remaining
    and every earlier in 0..resource { units[earlier] <= balances[earlier].remaining }
}

// How many of the listed options need more of this resource than remains. `listed` has a flag for
// each option.
pub spec fn Ledger.kept_out_by(self, resource: Int, listed: [Bool]) -> Int {
  balance = @balances.get(resource) else return 0
  range_list(0, listed.size).count(option => {
    listed.get(option) == true and units_held(@worst_cases, option, resource) > balance.remaining
  })
}

// Whether this resource keeps out the most listed options, and no earlier one keeps out as many.
pub spec fn Ledger.keeps_out_most(self, resource: Int, listed: [Bool]) -> Bool {
  most = @kept_out_by(resource, listed)
  most > 0
    and (every other in 0..@balances.size { @kept_out_by(other, listed) <= most })
    and every earlier in 0..resource { @kept_out_by(earlier, listed) < most }
}

// Whether exactly these units moved from remaining to reserved.
pub spec fn is_reserved(before: [Balance], after: [Balance], units: [Int]) -> Bool {
  after.size == before.size and units.size == before.size and every resource, was in before {
    after[resource].budget == was.budget
      and after[resource].spent == was.spent
      and after[resource].reserved == was.reserved + units[resource]
      and after[resource].remaining == was.remaining - units[resource]
  }
}

// Whether the held units left reserved, with the used ones going to spent and the rest to
// remaining.
pub spec fn is_spent(before: [Balance], after: [Balance], held: [Int], used: [Int]) -> Bool {
  after.size == before.size
    and held.size == before.size
    and used.size == before.size
    and every resource, was in before {
      after[resource].budget == was.budget
        and after[resource].spent == was.spent + used[resource]
        and after[resource].reserved == was.reserved - held[resource]
        and after[resource].remaining == was.remaining + held[resource] - used[resource]
    }
}

pub spec fn Ledger.tickets_for(self, option: Int) -> Int {
  @pending.values().count(held => held == option)
}

pub spec fn Ledger.is_settled(self, ticket: Ticket) -> Bool {
  0 <= ticket.number < @issued and not @pending.has(ticket.number)
}

// Whether the ticket is pending, and the use is within its option's worst case.
pub spec fn Ledger.can_settle(self, ticket: Ticket, used: [Int]) -> Bool {
  @pending.get(ticket.number) is some(option)
    and used.size == @balances.size
    and every resource, units in used { 0 <= units <= units_held(@worst_cases, option, resource) }
}

pub spec fn can_write_off(used: [Int], balances: [Balance]) -> Bool {
  used.size == balances.size
    and every resource, balance in balances { 0 <= used[resource] <= balance.remaining }
}

// Whether exactly these units moved from remaining to spent.
pub spec fn is_written_off(before: [Balance], after: [Balance], used: [Int]) -> Bool {
  after.size == before.size and used.size == before.size and every resource, was in before {
    after[resource].budget == was.budget
      and after[resource].spent == was.spent + used[resource]
      and after[resource].reserved == was.reserved
      and after[resource].remaining == was.remaining - used[resource]
  }
}

// Whether this resource has the new budget, with the difference in its remaining units, and every
// other resource is as it was.
pub spec fn is_rebudgeted(before: [Balance], after: [Balance], changed: Int, budget: Int) -> Bool {
  after.size == before.size and every resource, was in before {
    if resource == changed {
      after[resource].budget == budget
        and after[resource].spent == was.spent
        and after[resource].reserved == was.reserved
        and after[resource].remaining == was.remaining + budget - was.budget
    } else {
      after[resource] == was
    }
  }
}
