// Learns what each option pays and uses, and picks the one that looks best at the current prices.
// It only reads the ledger, so a poor estimate can cost some reward but can't break a budget.

must only panic explicitly

import ./arm { Arm, Estimate }
import ./ledger { Ledger, Ticket, fits }
import ./outlook { Outlook }
import ./pacer { Pacer, Revisions }
import ./picks { Pick, best_that_fits, has_one_that_fits, is_open }
import ./progress { demand_for, progress_of }

pub type Policy {
  arms: List<Arm>,
  pacers: List<Pacer>,
  revisions: List<Revisions>,
  largest_reward: F64,
  // What a unit of each resource has to earn, as of the last round.
  pub readonly prices: List<F64>,
  // The best reward on offer, in the last round that had one to hope for. It turns the pacers'
  // prices into rewards, so that those keep moving through the rounds that have none.
  last_top_reward: F64 = 0.0,
  // The rounds that could have taught something, which leaves out those that supplies ruled out.
  trials: F64 = 0.0,
}
  claim every arm in @arms { arm.uses.size == @pacers.size }
  claim @revisions.size == @pacers.size
  claim @prices.size == @pacers.size and every price in @prices { price != F64.infinity() }

// `binding` is the position of the resource that binds, if one does.
pub data Proposal { pick: Pick, binding: Size? }

pub fn Policy.new(ledger: Ledger, largest_reward: F64) -> Policy {
  claim result.is_for(ledger)
  claim every option: Int { result.pending_picks(option) == 0 }

  Policy {
    arms: ledger.worst_cases.map(_ => Arm(ledger.balances.size)),
    pacers: ledger.balances.map(_ => Pacer()),
    revisions: ledger.balances.map(balance => Revisions(balance.budget)),
    largest_reward,
    prices: ledger.balances.map(_ => 0.0),
  }
}

// Plays one round, which `rounds_left` includes. `listed` says whether each option is available in
// it. The caller has to reserve the option that's picked, under the ledger's next ticket.
pub fn Policy.propose(edit self, ledger: Ledger, listed: [Bool], rounds_left: Int) -> Proposal {
  require @is_for(ledger) and listed.size == ledger.worst_cases.size
  claim @is_for(ledger)
  claim if result.pick is :option(option) {
    option < listed.size and listed[option] and fits(ledger.worst_cases[option], ledger.balances)
  }

  claim every option: Int {
    @pending_picks(option)
      == (old self).pending_picks(option) + Int(result.pick is :option(picked) and picked == option)
  }

  // Nothing overrules the scores, so it can't pass up a listed option that fits and scores above
  // zero.
  claim last best_that_fits(allowed: listed) returned best and result.pick == best

  claim @knows_same_as(old self)
  claim if result.binding is some(resource) { resource < ledger.balances.size }
  claim (result.pick == :pass(:nothing_fits))
    == every option in 0..listed.size { not is_open(option, listed, ledger) }

  claim if result.pick == :pass(:nothing_fits) and listed.has(true) {
    result.binding is some(resource) and ledger.keeps_out_most(resource, listed)
  }

  claim if not listed.has(true) { result.binding is none }

  anything_fits = has_one_that_fits(listed, ledger)
  for option, edit arm in @arms { arm.start_round(listed[option], anything_fits) }
  outlook = Outlook(@arms, ledger, @largest_reward, @trials, rounds_left)
  top_reward = outlook.top_reward
  if top_reward > 0.0 { @last_top_reward = top_reward }

  is_revised = @has_new_budget(ledger)
  has_dropouts = @arms.any(arm => arm.reward.count > 0 and not arm.presence.is_expected())
  for resource in 0..@pacers.size {
    demand = demand_for(outlook, resource)
    progress = progress_of(outlook, resource, demand, @pacers[resource].typical_use())
    if is_revised {
      @revisions[resource].adjust(
        edit @pacers[resource],
        outlook,
        resource,
        progress,
        @last_top_reward,
      )
    }

    // Untried options are judged by the recent uses, so a dropout's would put off their trials.
    if has_dropouts { @pacers[resource].limit_typical_use(progress.peak_use) }
    @pacers[resource].start_round(progress, rounds_left)

    // Its pace is still followed, since a raise of any budget may bring it back into use.
    if demand is :impossible { @pacers[resource].waive_price() }
  }

  // Rewards can be so large that a price would overflow. Picks only use the pacers' own prices.
  @prices = @pacers.map(
    pacer => min(pacer.price * @last_top_reward * outlook.reward_scale, F64.max_value())
  )

  scores = List.filled_by(listed.size, option => {
    if not listed[option] { return 0.0 }
    outlook.prospects[option].hoped_reward - top_reward * @cost(outlook, option)
  })

  pick = best_that_fits(scores, listed, ledger)
  match pick {
    :option(option) => {
      @arms[option].note_offer(Ticket { number: ledger.issued })
      @trials += 1.0
    }
    // If everything looks like a loss, doubt has to keep growing, or nothing would be tried again.
    :pass(:not_worthwhile) if top_reward == 0.0 => @trials += 1.0
    // Nor can a loss wait on picks that another option's supplies make rare. The pass counts as far
    // as the loser's own supplies allow, so that a small budget isn't spent on retries.
    :pass(:not_worthwhile) => for option, edit arm in @arms {
      if listed[option]
          and outlook.prospects[option].is_a_loss
          and ledger.shortage(option) is none {
        arm.note_missed_trial(outlook.prospects[option].affordable_rounds / F64(rounds_left))
      }
    }
    :pass(:nothing_fits) => {}
  }

  binding = if pick is :pass(:nothing_fits) {
    commonest_shortage(ledger, listed)
  } else {
    @dearest(ledger) else { @favorites_shortage(ledger, listed) }
  }

  Proposal { pick, binding }
}

// Records the outcome of a pending pick.
pub fn Policy.learn(edit self, option: Size, ticket: Ticket, reward: F64, used: [Int]) {
  require option < @arms.size and used.size == @pacers.size
  proved require @pending_picks(option) > 0
  claim @has_one_less_pending(old self, option)
  claim @has_learned_once(old self, option)

  @arms[option].learn(ticket, reward, used)
  for resource, units in used { @pacers[resource].note_report(F64(units)) }
}

// Drops a pending pick that will have no outcome.
pub fn Policy.forget(edit self, option: Size, ticket: Ticket) {
  require option < @arms.size
  proved require @pending_picks(option) > 0
  claim @has_one_less_pending(old self, option) and @knows_same_as(old self)

  @arms[option].forget(ticket)
}

pub fn Policy.estimates(self) -> List<Estimate?> { @arms.map(arm => arm.estimate()) }

pub fn Policy.is_for(self, ledger: Ledger) -> Bool {
  @arms.size == ledger.worst_cases.size and @pacers.size == ledger.balances.size
}

fn Policy.has_new_budget(self, ledger: Ledger) -> Bool {
  require @is_for(ledger)

  for resource, balance in ledger.balances {
    if balance.budget != @revisions[resource].budget { return true }
  }

  false
}

// What an option costs at the current prices, as a share of the best reward on offer.
fn Policy.cost(self, outlook: Outlook, option: Size) -> F64 {
  require outlook.supplies.size == @pacers.size and option < outlook.prospects.size

  var cost = 0.0
  for resource, pacer in @pacers {
    if pacer.price > 0.0 {
      cost += pacer.price * outlook.need(option, resource).optimistic_use(pacer.typical_use())
    }
  }

  cost
}

// The resource whose whole budget is worth most at the current prices, if any has a price.
fn Policy.dearest(self, ledger: Ledger) -> Size? {
  require @is_for(ledger)

  worths = List.filled_by(@pacers.size, at => @pacers[at].price * F64(ledger.balances[at].budget))
  resource = try worths.find_max_by(worth => worth)
  if worths[resource] > 0.0 { resource } else { none }
}

// The resource that keeps out the most promising listed option, if one does. That goes by what an
// option has paid, since doubt about one that's kept out only grows, however worthless it has been.
fn Policy.favorites_shortage(self, ledger: Ledger, listed: [Bool]) -> Size? {
  require @is_for(ledger) and listed.size == @arms.size

  rewards = List.filled_by(@arms.size, option => {
    if listed[option] { @arms[option].reward.mean() else F64.infinity() } else { 0.0 }
  })

  favorite = try rewards.find_max_by(reward => reward)
  if rewards[favorite] > 0.0 { ledger.shortage(favorite) } else { none }
}

// The resource that keeps out the most listed options, if any does.
fn commonest_shortage(ledger: Ledger, listed: [Bool]) -> Size? {
  require listed.size == ledger.worst_cases.size
  claim if result is some(resource) {
    ledger.keeps_out_most(resource, listed)
  } else {
    every resource in 0..ledger.balances.size { ledger.kept_out_by(resource, listed) == 0 }
  }

  var commonest: Size? = none, most = 0
  for resource, balance in ledger.balances {
    invariant every other in 0..resource { ledger.kept_out_by(other, listed) <= most }
    invariant if commonest is some(found) {
      found < resource
        and most > 0
        and ledger.kept_out_by(found, listed) == most
        and every earlier in 0..found { ledger.kept_out_by(earlier, listed) < most }
    } else {
      most == 0
    }

    var kept_out = 0
    for option, worst_case in ledger.worst_cases {
      kept_out += Int(listed[option] and worst_case[resource] > balance.remaining)
    }

    if kept_out > most {
      commonest = resource
      most = kept_out
    }
  }

  commonest
}

// The claims are written in terms of these definitions, which are never compiled.

pub spec fn Policy.pending_picks(self, option: Int) -> Int { @arms.get(option)?.pending else 0 }

spec fn Policy.has_one_less_pending(self, before: Policy, option: Int) -> Bool {
  every other: Int {
    @pending_picks(other) == before.pending_picks(other) - Int(other == option)
  }
}

// Whether every option has the same record of rewards and uses as before.
pub spec fn Policy.knows_same_as(self, before: Policy) -> Bool {
  @arms.size == before.arms.size
    and every option, arm in @arms { arm.knows_same_as(before.arms[option]) }
}

// Whether this option has one more report than before, and the others have the same records.
pub spec fn Policy.has_learned_once(self, before: Policy, option: Int) -> Bool {
  @arms.size == before.arms.size and every other, arm in @arms {
    was = before.arms[other]
    if other == option { arm.reward.count == was.reward.count + 1 } else { arm.knows_same_as(was) }
  }
}
