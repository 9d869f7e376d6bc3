// Learns what each option pays and uses, and picks the one that looks best at the current prices.
// It only reads the ledger, so a poor estimate can cost some reward but can't break a budget.

must only panic explicitly

import ./arm { Arm, Estimate }
import ./binding { binding_resource }
import ./ledger { Ledger, Ticket, fits }
import ./market { Market }
import ./outlook { Outlook }
import ./picks { Pick, best_that_fits, has_one_that_fits, is_open }

pub type Policy {
  arms: List<Arm>,
  pub readonly market: Market,
  largest_reward: F64,
  // The rounds that could have taught something, which leaves out those that supplies ruled out.
  trials: F64 = 0.0,
}
  claim every arm in @arms { arm.uses.size == @market.prices.size }

  // Until a ticket has been overdue, `Pacer.start_round`'s claims leave out no units.
  claim @market.counts_all_use() or any arm in @arms { arm.backlog.has_had_overdue }

// `binding` is the position of the resource that binds, if one does.
pub data Proposal { pick: Pick, binding: Size? }

pub fn Policy.new(ledger: Ledger, largest_reward: F64) -> Policy {
  claim result.is_for(ledger)
  claim every option: Int { result.pending_picks(option) == 0 }

  Policy {
    arms: ledger.worst_cases.map(_ => Arm(ledger.balances.size)),
    market: Market(ledger.balances),
    largest_reward,
  }
}

// Plays one round, which `rounds_left` includes. `listed` says whether each option is available in
// it. The caller has to reserve the option that's picked, under the ledger's next ticket.
pub fn Policy.propose(edit self, ledger: Ledger, listed: [Bool], rounds_left: Int) -> Proposal {
  require @is_for(ledger) and listed.size == ledger.worst_cases.size
  claim @is_for(ledger)
  claim if result.pick is :option(option) {
    option < listed.size and listed[option] and fits(ledger.worst_cases[option], ledger.balances)
  }

  claim every option: Int {
    @pending_picks(option)
      == (old self).pending_picks(option) + Int(result.pick is :option(picked) and picked == option)
  }

  // Nothing overrules the scores, so it can't pass up a listed option that fits and scores above
  // zero.
  claim last best_that_fits(allowed: listed) returned best and result.pick == best

  claim @knows_same_as(old self)
  claim if result.binding is some(resource) { resource < ledger.balances.size }
  claim (result.pick == :pass(:nothing_fits))
    == every option in 0..listed.size { not is_open(option, listed, ledger) }

  claim if result.pick == :pass(:nothing_fits) and listed.has(true) {
    result.binding is some(resource) and ledger.keeps_out_most(resource, listed)
  }

  claim if not listed.has(true) { result.binding is none }

  anything_fits = has_one_that_fits(listed, ledger)
  for option, edit arm in @arms { arm.start_round(listed[option], anything_fits) }
  outlook = Outlook(@arms, ledger, @largest_reward, @trials, rounds_left)
  @market.start_round(outlook)
  pick = best_that_fits(@scores(outlook, listed), listed, ledger)
  @count_trial(pick, outlook, listed, ledger)
  if pick is :option(option) { @arms[option].note_offer(Ticket { number: ledger.issued }) }

  Proposal { pick, binding: binding_resource(pick, listed, ledger, @market, @arms) }
}

// What each listed option is hoped to pay beyond its cost. The others can't be picked.
fn Policy.scores(self, outlook: Outlook, listed: [Bool]) -> List<F64> {
  require outlook.prospects.size == listed.size and outlook.supplies.size == @market.prices.size
  claim result.size == listed.size

  List.filled_by(listed.size, option => {
    if not listed[option] { return 0.0 }
    outlook.prospects[option].hoped_reward - outlook.top_reward * @market.cost(outlook, option)
  })
}

// Trials are what makes the doubt about an option grow while it's left alone.
fn Policy.count_trial(edit self, pick: Pick, outlook: Outlook, listed: [Bool], ledger: Ledger) {
  require @is_for(ledger) and outlook.is_for(ledger) and listed.size == @arms.size

  match pick {
    :option(_) => @trials += 1.0
    // If everything looks like a loss, doubt has to keep growing, or nothing would be tried again.
    :pass(:not_worthwhile) if outlook.top_reward == 0.0 => @trials += 1.0
    // Nor can a loss wait on picks that another option's supplies make rare. The pass counts as far
    // as the loser's own supplies allow, so that a small budget isn't spent on retries.
    :pass(:not_worthwhile) => for option, edit arm in @arms {
      prospect = outlook.prospects[option]
      if listed[option] and prospect.is_a_loss and ledger.shortage(option) is none {
        arm.note_missed_trial(prospect.affordable_rounds / F64(outlook.rounds_left))
      }
    }
    :pass(:nothing_fits) => {}
  }
}

// Records the outcome of a pending pick.
pub fn Policy.learn(edit self, option: Size, ticket: Ticket, reward: F64, used: [Int]) {
  require option < @arms.size and used.size == @market.prices.size
  proved require @pending_picks(option) > 0
  claim @has_one_less_pending(old self, option)
  claim @has_learned_once(old self, option)

  @arms[option].learn(ticket, reward, used)
  @market.note_report(used)
}

// Drops a pending pick that will have no outcome.
pub fn Policy.forget(edit self, option: Size, ticket: Ticket) {
  require option < @arms.size
  proved require @pending_picks(option) > 0
  claim @has_one_less_pending(old self, option) and @knows_same_as(old self)

  @arms[option].forget(ticket)
}

pub fn Policy.estimates(self) -> List<Estimate?> { @arms.map(arm => arm.estimate()) }

pub fn Policy.is_for(self, ledger: Ledger) -> Bool {
  @arms.size == ledger.worst_cases.size and @market.prices.size == ledger.balances.size
}

// The claims are written in terms of these definitions, which are never compiled.

pub spec fn Policy.pending_picks(self, option: Int) -> Int { @arms.get(option)?.pending else 0 }

spec fn Policy.has_one_less_pending(self, before: Policy, option: Int) -> Bool {
  every other: Int {
    @pending_picks(other) == before.pending_picks(other) - Int(other == option)
  }
}

// Whether every option has the same record of rewards and uses as before.
pub spec fn Policy.knows_same_as(self, before: Policy) -> Bool {
  @arms.size == before.arms.size
    and every option, arm in @arms { arm.knows_same_as(before.arms[option]) }
}

// Whether this option has one more report than before, and the others have the same records.
pub spec fn Policy.has_learned_once(self, before: Policy, option: Int) -> Bool {
  @arms.size == before.arms.size and every other, arm in @arms {
    was = before.arms[other]
    if other == option { arm.reward.count == was.reward.count + 1 } else { arm.knows_same_as(was) }
  }
}
