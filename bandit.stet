// A bandit with limited supplies. It learns which options pay best when each also uses up scarce
// resources.
//
// Call `choose` or `choose_among` once for each round, and `report` when an offer's outcome is
// known. Any number of offers can be pending, and they can be reported in any order.

pub module

must only panic explicitly

import ./arm
import ./ledger {
  Ledger, can_write_off, fits, is_rebudgeted, is_reserved, is_spent, is_written_off,
}
import ./picks
import ./plan as plans
import ./policy { Policy }

pub type Units = ledger.Units

pub type Plan = plans.Plan
pub type Resource = plans.Resource
pub type Option = plans.Option
pub type InvalidPlan = plans.InvalidPlan
pub type Balance = ledger.Balance
pub type Ticket = ledger.Ticket
pub type Refusal = ledger.Refusal
pub type Estimate = arm.Estimate
pub type Pass = picks.Pass

// `option` is a position in the plan's options, and `name` is that option's name.
pub data Offer { ticket: Ticket, option: Size, name: Text }

pub type Choice = offer(Offer) | pass(Pass)

// `binding` names the resource that's holding the reward back, or is none if supplies aren't.
pub data Decision { choice: Choice, binding: Text? }

pub data NoRoundsLeft {}

NoRoundsLeft is Shown {
  fn text(self) -> Text { "all of the planned rounds have been played" }
}

pub data UnknownOption { position: Int }

UnknownOption is Shown {
  fn text(self) -> Text { "the plan has no option at position {@position}" }
}

pub data UnknownResource { position: Int }

UnknownResource is Shown {
  fn text(self) -> Text { "the plan has no resource at position {@position}" }
}

// `least` is the resource's spent and reserved units, which a budget has to cover.
pub data BudgetTooLow { least: Int }

BudgetTooLow is Shown {
  fn text(self) -> Text {
    "the budget has to be at least the {@least} already spent or reserved"
  }
}

pub data RewardNotFinite {}

RewardNotFinite is Shown {
  fn text(self) -> Text { "the reward isn't a finite number" }
}

pub type Bandit {
  pub readonly plan: Plan,
  pub readonly rounds_left: Int,
  books: Ledger,
  learner: Policy,
}
  claim 0 <= @rounds_left <= @plan.rounds - @books.issued
  claim @learner.is_for(@books)

  // The learner waits for exactly the outcomes that can still be reported.
  claim every option: Int { @learner.pending_picks(option) == @books.tickets_for(option) }

  // A ticket that has been settled is never pending again.
  claim every pub method {
    every ticket: Ticket {
      if (old self).is_settled(ticket) { @is_settled(ticket) }
    }
  }

  // No call brings back units that were spent, or rounds that were played.
  claim every pub method {
    @rounds_left <= old @rounds_left
      and @books.balances.size == (old @books).balances.size
      and every at, was in (old @books).balances { @books.balances[at].spent >= was.spent }
  }

  // The books are kept for the user's own budgets and worst cases.
  claim @books.balances.size == @plan.resources.size
    and every at, resource in @plan.resources { @books.balances[at].budget == resource.budget }

  claim @books.worst_cases.size == @plan.options.size
    and every at, option in @plan.options { @books.worst_cases[at] == option.worst_case }

pub fn Bandit.new(plan: Plan) -> Bandit fails InvalidPlan {
  claim succeeds == plans.is_valid(plan)
  claim if succeeds {
    identical(result.plan, plan) and result.rounds_left == plan.rounds
  }

  claim if succeeds {
    every balance in result.balances() { balance.remaining == balance.budget }
  }

  plans.check(plan)
  books = Ledger(
    plan.resources.map(resource => ledger.Units(resource.budget)),
    plan.options.map(option => option.worst_case.map(units => ledger.Units(units))),
  )

  Bandit { plan, rounds_left: plan.rounds, learner: Policy(books, plan.largest_reward), books }
}

// Plays one round, with every option available. An offer's worst case stays reserved until its
// ticket is settled.
pub fn Bandit.choose(edit self) -> Decision fails NoRoundsLeft {
  claim fails == (old @rounds_left == 0)
  claim if fails { identical(self, old self) } else { @rounds_left == old @rounds_left - 1 }
  claim identical(@plan, old @plan) and @learner.knows_same_as(old @learner)
  claim if succeeds and result.choice is :offer(offer) { @has_offered(old self, offer) }
  claim if succeeds and result.choice is :pass(_) { identical(@books, old @books) }
  claim if succeeds {
    (result.choice == :pass(:nothing_fits))
      == every option in @plan.options { not fits(option.worst_case, old @books.balances) }
  }

  // When nothing fits, it names the resource that keeps out the most options.
  claim if succeeds and result.choice == :pass(:nothing_fits) and not @plan.options.is_empty() {
    any at, resource in @plan.resources {
      result.binding == resource.name
        and @books.keeps_out_most(at, List.filled(@plan.options.size, true))
    }
  }

  if @rounds_left == 0 { fail NoRoundsLeft {} }
  @play(List.filled(@plan.options.size, true))
}

// Plays one round, in which only the options at these positions in the plan are available. Order
// and repeats make no difference.
pub fn Bandit.choose_among(edit self, available: [Int]) -> Decision
    fails NoRoundsLeft | UnknownOption {
  spec unknown = available.first_where(position => not 0 <= position < (old @plan).options.size)

  claim if old @rounds_left == 0 {
    fails NoRoundsLeft {}
  } else if unknown is some(first) {
    fails UnknownOption { position } and position == first
  } else {
    succeeds
  }

  claim if fails { identical(self, old self) } else { @rounds_left == old @rounds_left - 1 }
  claim identical(@plan, old @plan) and @learner.knows_same_as(old @learner)
  claim if succeeds and result.choice is :offer(offer) {
    available.has(offer.option) and @has_offered(old self, offer)
  }

  claim if succeeds and result.choice is :pass(_) { identical(@books, old @books) }
  claim if succeeds {
    (result.choice == :pass(:nothing_fits)) == every position in available {
      not fits(@plan.options[position].worst_case, old @books.balances)
    }
  }

  // When nothing fits, it names the resource that keeps out the most listed options.
  claim if succeeds and available.is_empty() { result.binding is none }
  claim if succeeds and result.choice == :pass(:nothing_fits) and not available.is_empty() {
    any at, resource in @plan.resources {
      result.binding == resource.name and @books.keeps_out_most(at, @flags_for(available))
    }
  }

  if @rounds_left == 0 { fail NoRoundsLeft {} }
  var listed = List.filled(@plan.options.size, false)
  for position in available {
    if not 0 <= position < listed.size { fail UnknownOption { position } }
    listed[position] = true
  }

  prove listed == @flags_for(available)
  @play(listed)
}

// `listed` says whether each option is available.
fn Bandit.play(edit self, listed: [Bool]) -> Decision {
  require @rounds_left > 0 and listed.size == @plan.options.size

  proposal = @learner.propose(@books, listed, @rounds_left)
  @rounds_left -= 1
  choice: Choice = match proposal.pick {
    :option(option) => {
      :offer(Offer { ticket: @books.reserve(option), option, name: @plan.options[option].name })
    }
    :pass(reason) => :pass(reason)
  }

  Decision {
    choice,
    binding: proposal.binding.map(resource => copy @plan.resources[resource].name),
  }
}

// Settles an offer with what it paid, and what it used of each resource in the plan's order. The
// rest of its reservation is released. A report that's refused changes nothing.
pub fn Bandit.report(edit self, ticket: Ticket, reward: F64, used: [Int])
    fails Refusal | RewardNotFinite {
  claim succeeds == (reward.is_finite() and (old @books).can_settle(ticket, used))
  claim if succeeds { @has_settled(old self, ticket, used) } else { identical(self, old self) }
  claim identical(@plan, old @plan) and @rounds_left == old @rounds_left

  // The outcome is credited once, to the option that the ticket was issued for.
  claim if succeeds {
    (old self).pending_option(ticket) is some(offered)
      and @learner.has_learned_once(old @learner, offered)
  }

  if not reward.is_finite() { fail RewardNotFinite {} }
  option = @books.settle(ticket, used)
  @learner.learn(option, ticket, reward, used)
}

// Settles an offer that wasn't carried out. Its whole reservation is released, and nothing is
// learned from it. Its round isn't given back.
pub fn Bandit.cancel(edit self, ticket: Ticket) fails Refusal {
  spec nothing = (old @plan).resources.map(_ => 0)

  claim succeeds == ((old self).pending_option(ticket) is not none)
  claim if succeeds { @has_settled(old self, ticket, nothing) } else { identical(self, old self) }
  claim identical(@plan, old @plan) and @rounds_left == old @rounds_left
  claim @learner.knows_same_as(old @learner)

  option = @books.settle(ticket, List.filled(@books.balances.size, 0))
  @learner.forget(option, ticket)
}

// Spends units that no offer accounts for, such as spoiled stock or use beyond a worst case. It
// can't take units that are reserved.
pub fn Bandit.write_off(edit self, used: [Int]) fails Refusal {
  claim succeeds == can_write_off(used, old @books.balances)
  claim if succeeds { is_written_off(old @books.balances, @books.balances, used) }
  claim if fails { identical(self, old self) }
  claim identical(@books.pending, old @books.pending) and identical(@learner, old @learner)
  claim identical(@plan, old @plan) and @rounds_left == old @rounds_left

  @books.write_off(used)
}

// Sets the total for the whole plan of the resource at this position. Its remaining units change by
// the difference. It uses no round, and prices stay as they are until the next one.
pub fn Bandit.set_budget(edit self, resource: Int, budget: Int)
    fails UnknownResource | InvalidPlan | BudgetTooLow {
  claim if (old @books).balances.get(resource) is some(was) {
    if budget < 0 {
      fails InvalidPlan.negative_budget(name) and name == (old @plan).resources[resource].name
    } else if budget < was.spent + was.reserved {
      fails BudgetTooLow { least } and least == was.spent + was.reserved
    } else {
      succeeds
    }
  } else {
    fails UnknownResource { position } and position == resource
  }

  claim if succeeds {
    is_rebudgeted(old @books.balances, @books.balances, resource, budget)
  }

  claim if fails { identical(self, old self) }
  claim identical(@books.pending, old @books.pending) and identical(@learner, old @learner)
  claim @rounds_left == old @rounds_left

  // The plan's budgets always match the books, and the rest of it is as it was.
  claim identical(@plan, Plan { ..old @plan, resources: @plan.resources })
  claim every at, was in (old @plan).resources { @plan.resources[at].name == was.name }

  // The figure that it already has leaves no trace, so no later answer or price can differ.
  claim if (old @plan).resources.get(resource)?.budget == budget {
    succeeds and identical(self, old self)
  }

  balance = @books.balances.get(resource) else fail UnknownResource { position: resource }
  if budget < 0 {
    fail InvalidPlan.negative_budget(@plan.resources[resource].name)
  }

  least = balance.spent + balance.reserved
  if budget < least { fail BudgetTooLow { least } }
  @books.set_budget(resource, budget)
  @plan.resources[resource].budget = budget
}

// Each resource's units, in the plan's order.
pub fn Bandit.balances(self) -> [Balance] {
  claim result == @books.balances and result.size == @plan.resources.size
  claim every at, balance in result {
    balance.spent + balance.reserved + balance.remaining == @plan.resources[at].budget
      and balance.spent <= @plan.resources[at].budget
  }

  @books.balances
}

// The reward that one unit of each resource has to earn, in the plan's order. It's 0 for a resource
// that's keeping to its pace by itself, or that no option can use again within the budgets.
pub fn Bandit.prices(self) -> [F64] {
  claim result.size == @plan.resources.size and every price in result { price != F64.infinity() }

  @learner.market.prices
}

// What each option has paid and used on average, in the plan's order, or none if it has no reports.
pub fn Bandit.estimates(self) -> List<Estimate?> { @learner.estimates() }

// The claims are written in terms of these definitions, which are never compiled.

pub spec fn Bandit.pending_option(self, ticket: Ticket) -> Size? {
  @books.pending.get(ticket.number)
}

pub spec fn Bandit.is_settled(self, ticket: Ticket) -> Bool { @books.is_settled(ticket) }

// For each of the plan's options, whether its position is in the list.
spec fn Bandit.flags_for(self, available: [Int]) -> [Bool] {
  range_list(0, @plan.options.size).map(option => available.has(option))
}

// Whether this offer's worst case fitted, and is now reserved under a new ticket.
spec fn Bandit.has_offered(self, before: Bandit, offer: Offer) -> Bool {
  offer.option < @plan.options.size
    and offer.name == @plan.options[offer.option].name
    and fits(@plan.options[offer.option].worst_case, before.books.balances)
    and is_reserved(before.books.balances, @books.balances, @plan.options[offer.option].worst_case)
    and @pending_option(offer.ticket) == offer.option
    and before.pending_option(offer.ticket) is none
    and not before.is_settled(offer.ticket)
    and @keeps_other_tickets(before, offer.ticket)
}

spec fn Bandit.keeps_other_tickets(self, before: Bandit, ticket: Ticket) -> Bool {
  every other: Ticket {
    other == ticket or @pending_option(other) == before.pending_option(other)
  }
}

// Whether this ticket, and no other, went from pending to settled, with exactly this use.
spec fn Bandit.has_settled(self, before: Bandit, ticket: Ticket, used: [Int]) -> Bool {
  before.pending_option(ticket) is some(option)
    and option < @plan.options.size
    and is_spent(before.books.balances, @books.balances, @plan.options[option].worst_case, used)
    and @is_settled(ticket)
    and @keeps_other_tickets(before, ticket)
}
