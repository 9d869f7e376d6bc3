// Prices all the resources, with a pacer for each, and says what an option costs at those prices.

must only panic explicitly

import ./ledger { Balance }
import ./outlook { Outlook }
import ./pacer { Pacer, Revisions }
import ./progress { demand_for, progress_of }

pub type Market {
  // What a unit of each resource has to earn, in the user's own rewards, as of the last round.
  pub readonly prices: List<F64>,
  pacers: List<Pacer>,
  revisions: List<Revisions>,
  // The best reward on offer, in the last round that had one to hope for. It turns the pacers'
  // prices into rewards, so that those keep moving through the rounds that have none.
  last_top_reward: F64 = 0.0,
}
  claim @pacers.size == @prices.size and @revisions.size == @prices.size
  claim every price in @prices { price != F64.infinity() }

pub fn Market.new(balances: [Balance]) -> Market {
  claim result.prices.size == balances.size and result.counts_all_use()

  Market {
    prices: balances.map(_ => 0.0),
    pacers: balances.map(_ => Pacer()),
    revisions: balances.map(balance => Revisions(balance.budget)),
  }
}

// Sets this round's prices.
pub fn Market.start_round(edit self, outlook: Outlook) {
  require outlook.supplies.size == @prices.size
  claim @prices.size == old @prices.size
  claim if (old self).counts_all_use() and not outlook.has_had_overdue() { @counts_all_use() }

  if outlook.top_reward > 0.0 { @last_top_reward = outlook.top_reward }
  is_revised = @has_new_budget(outlook)
  has_dropouts =
    outlook.prospects.any(prospect => prospect.reports > 0.0 and not prospect.is_expected)
  for resource, edit pacer in @pacers {
    demand = demand_for(outlook, resource)
    progress = progress_of(outlook, resource, demand, pacer.typical_use())
    if is_revised {
      @revisions[resource].adjust(edit pacer, outlook, resource, progress, @last_top_reward)
    }

    // Untried options are judged by the recent uses, so a dropout's would put off their trials.
    if has_dropouts { pacer.limit_typical_use(progress.peak_use) }
    pacer.start_round(progress, outlook.rounds_left)

    // Its pace is still followed, since a raise of any budget may bring it back into use.
    if demand is :impossible { pacer.waive_price() }

    // Rewards can be so large that a price would overflow. Picks only use the pacers' own prices.
    @prices[resource] = min(pacer.price * @last_top_reward * outlook.reward_scale, F64.max_value())
  }
}

fn Market.has_new_budget(self, outlook: Outlook) -> Bool {
  require outlook.supplies.size == @prices.size

  for resource, supply in outlook.supplies {
    if supply.balance.budget != @revisions[resource].budget { return true }
  }

  false
}

pub fn Market.note_report(edit self, used: [Int]) {
  require used.size == @prices.size
  claim identical(@prices, old @prices)
  claim if (old self).counts_all_use() { @counts_all_use() }

  for resource, edit pacer in @pacers { pacer.note_report(F64(used[resource])) }
}

// What an expected option costs at the current prices, as a share of the best reward on offer.
pub fn Market.cost(self, outlook: Outlook, option: Size) -> F64 {
  require outlook.supplies.size == @prices.size and option < outlook.prospects.size

  var cost = 0.0
  for resource, pacer in @pacers {
    if pacer.price > 0.0 {
      cost += pacer.price * outlook.need(option, resource).optimistic_use(pacer.typical_use())
    }
  }

  cost
}

// The resource whose whole budget is worth most at the current prices, if any has a price. A tie
// goes to the earlier one.
pub fn Market.dearest(self, balances: [Balance]) -> Size? {
  require balances.size == @prices.size
  claim if result is some(resource) { resource < balances.size }

  var dearest: Size? = none, most = 0.0
  for resource, pacer in @pacers {
    worth = pacer.price * F64(balances[resource].budget)
    if worth > most {
      dearest = resource
      most = worth
    }
  }

  dearest
}

// The claims are written in terms of this definition, which is never compiled.

pub spec fn Market.counts_all_use(self) -> Bool {
  (every pacer in @pacers { pacer.counts_all_use() })
    and every revisions in @revisions { revisions.counts_all_use() }
}
