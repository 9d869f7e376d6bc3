// This file is only here for its proofs, which are about whole series of calls.

import ./bandit { Bandit, Ticket }

pub type Call =
  | choose
  | choose_among(List<Int>)
  | report(Ticket, F64, List<Int>)
  | cancel(Ticket)
  | write_off(List<Int>)
  | set_budget(Int, Int)

// However the calls go, and whichever are refused, at most one of them settles this ticket.
pub fn count_settlements(edit bandit: Bandit, ticket: Ticket, calls: [Call]) -> Int {
  claim result <= 1

  var settlements = 0
  for call in calls {
    invariant settlements == 0 or (settlements == 1 and bandit.is_settled(ticket))

    settled = make(edit bandit, call) catch _ { continue }
    if settled == ticket { settlements += 1 }
  }

  settlements
}

// A list of every option, in any order and with any repeats, gives the same answer as no list. It
// also leaves the same bandit, so every later answer and price is the same too.
pub fn full_list_is_no_list(bandit: Bandit, available: [Int]) -> ProofOnly<Bool> {
  proved require bandit.rounds_left > 0
  proved require every position in available { 0 <= position < bandit.plan.options.size }
  proved require every option in 0..bandit.plan.options.size { available.has(option) }
  claim succeeds and result

  var listing = copy bandit, plain = copy bandit
  with_list = listing.choose_among(available)
  without = plain.choose()
  proof_only(with_list == without and identical(listing, plain))
}

// Returns the ticket that the call settled, if it settled one.
fn make(edit bandit: Bandit, call: Call) -> Ticket? {
  match call {
    :choose => _ = bandit.choose()
    :choose_among(available) => _ = bandit.choose_among(available)
    :write_off(used) => bandit.write_off(used)
    :set_budget(resource, budget) => bandit.set_budget(resource, budget)
    :report(ticket, reward, used) => {
      bandit.report(ticket, reward, used)
      return ticket
    }
    :cancel(ticket) => {
      bandit.cancel(ticket)
      return ticket
    }
  }

  none
}
