// How the options and the resources stand in one round. An Outlook is made at the start of each
// round and dropped at its end, so none of its figures can be stale.

must only panic explicitly

import ./arm { Arm }
import ./ledger { Balance, Ledger, Units }

pub type Outlook {
  // This includes the round itself.
  pub readonly rounds_left: Int,
  // The rewards in an outlook are in multiples of this.
  pub readonly reward_scale: F64,
  // The most that can be hoped for from an expected option that fits, or zero. If prices went by
  // this round's list, a unit would be cheap whenever the good options are missing.
  pub readonly top_reward: F64,
  pub readonly prospects: List<Prospect>,
  pub readonly supplies: List<Supply>,
  // All the needs for each resource in turn, which is the order that they're mostly read in.
  needs: List<Need>,
}
  claim @needs.size == @prospects.size * @supplies.size

// How one option stands.
pub data Prospect {
  reports: F64,
  // Whether it has been offered, apart from offers that were canceled.
  is_tried: Bool,
  has_had_overdue: Bool,
  // The mean of its reports, or zero if it has none, and the most that the true mean could be.
  mean_reward: F64,
  hoped_reward: F64,
  is_a_loss: Bool,
  has_been_listed: Bool,
  is_expected: Bool,
  // Whether it would fit if the pending picks used nothing.
  may_yet_fit: Bool = true,
  // Whether it will fit if they use what they're expected to.
  should_fit: Bool = true,
  // How many of the rounds that are left the unspent supplies could cover for it alone.
  affordable_rounds: F64,
  // How many of the rounds that are left should list it.
  listed_rounds: F64,
}

// What one choice of an option uses of one resource.
pub data Need {
  worst: Units,
  // The most that has been reported.
  peak: F64 = 0.0,
  // The mean of its assumed uses, once it has a report.
  mean: F64? = none,
  // The least that the true mean could be. It's only worked out for an expected option, since no
  // other is charged for.
  lower_bound: F64? = none,
}

// How one resource stands. `pending_use` is what the pending picks are expected to use.
pub data Supply { balance: Balance, pending_use: F64 = 0.0 }

// `trials` is the number of rounds that could have taught something.
pub fn Outlook.new(
  arms: [Arm],
  ledger: Ledger,
  largest_reward: F64,
  trials: F64,
  rounds_left: Int,
) -> Outlook {
  require arms.size == ledger.worst_cases.size
  proved require every arm in arms { arm.uses.size == ledger.balances.size }
  claim result.is_for(ledger)
  claim if result.has_had_overdue() {
    any arm in arms { arm.backlog.has_had_overdue }
  }

  reward_scale = reward_scale_of(arms, largest_reward)
  var supplies = ledger.balances.map(balance => Supply { balance })
  size = arms.size.checked_mul(supplies.size) else panic("the worst cases fit in memory")
  var needs = List.filled(size, Need { worst: 0 }), prospects = List<Prospect>()
  prospects.reserve(arms.size)
  for option, arm in arms {
    optimism = arm.optimism(trials)
    var affordable_rounds = F64(rounds_left)
    for resource, worst in ledger.worst_cases[option] {
      if worst == 0 { continue }
      need = need_of(arm, resource, worst, optimism)
      edit supply = supplies[resource]
      if arm.pending > 0 { supply.pending_use += pending_use(arm, need) }
      use = need.known_use()
      if use > 0.0 {
        affordable_rounds = min(affordable_rounds, supply.unspent() / use)
      }

      needs[resource * arms.size + option] = need
    }

    prospects.push(prospect_of(arm, optimism, reward_scale, affordable_rounds, rounds_left))
  }

  // What fits depends on the pending picks of all the options.
  for option, edit prospect in prospects {
    prospect.may_yet_fit = ledger.may_yet_fit(option)
    prospect.should_fit = should_fit(ledger.worst_cases[option], supplies)
  }

  top_reward = top_reward_of(prospects, ledger)
  Outlook { rounds_left, reward_scale, top_reward, prospects, supplies, needs }
}

pub fn Outlook.need(self, option: Size, resource: Size) -> read Need {
  require option < @prospects.size and resource < @supplies.size

  @needs[resource * @prospects.size + option]
}

fn Supply.unspent(self) -> F64 { F64(@balance.budget - @balance.spent) }

pub fn Outlook.is_for(self, ledger: Ledger) -> Bool {
  @prospects.size == ledger.worst_cases.size and @supplies.size == ledger.balances.size
}

// Whether it can be counted on to use supplies.
pub fn Prospect.is_in_play(self) -> Bool { @is_expected and @may_yet_fit and not @is_a_loss }

// The most offers that it could get in the rounds that are left.
pub fn Prospect.possible_offers(self) -> F64 { min(@affordable_rounds, @listed_rounds) }

// The use to allow for, which is its worst case until it has a report.
pub fn Need.expected_use(self) -> F64 { @mean else F64(@worst) }

// The use that there's evidence of, which is zero until it has a report.
pub fn Need.known_use(self) -> F64 { @mean else 0.0 }

// The use that it's charged for. An option with no reports is taken to use half of the resource's
// typical use. Its worst case may be far too gloomy, and if it looked free, trying many options
// could empty a budget at once.
pub fn Need.optimistic_use(self, typical_use: F64?) -> F64 {
  @lower_bound else {
    worst = F64(@worst)
    min(worst, typical_use else worst) / 2.0
  }
}

// Rewards have no fixed range, so they're measured against the largest gain that's been foretold,
// or seen from an expected option. Until there's one, the losses of the option that risks least are
// the only guide.
fn reward_scale_of(arms: [Arm], largest_reward: F64) -> F64 {
  var gain = largest_reward, least_peak = F64.infinity()
  for arm in arms {
    if not arm.presence.is_expected() { continue }
    gain = max(gain, arm.gains.peak)
    if gain > 0.0 { continue }
    peak = arm.assumed_rewards().peak
    if peak > 0.0 { least_peak = min(least_peak, peak) }
  }

  if gain > 0.0 { gain } else if least_peak.is_finite() { least_peak } else { 1.0 }
}

fn top_reward_of(prospects: [Prospect], ledger: Ledger) -> F64 {
  require prospects.size == ledger.worst_cases.size

  var top = 0.0
  for option, prospect in prospects {
    if prospect.hoped_reward > top and prospect.is_expected and ledger.shortage(option) is none {
      top = prospect.hoped_reward
    }
  }

  top
}

fn prospect_of(
  arm: Arm,
  optimism: F64,
  reward_scale: F64,
  affordable_rounds: F64,
  rounds_left: Int,
) -> Prospect {
  mean_reward = arm.reward.mean() else 0.0
  Prospect {
    reports: F64(arm.reward.count),
    is_tried: arm.samples() > 0.0,
    has_had_overdue: arm.backlog.has_had_overdue,
    mean_reward: mean_reward / reward_scale,
    hoped_reward: arm.hoped_reward(reward_scale, optimism),
    is_a_loss: mean_reward < 0.0,
    has_been_listed: arm.presence.has_been_listed(),
    is_expected: arm.presence.is_expected(),
    affordable_rounds,
    listed_rounds: arm.presence.earlier_frequency * F64(rounds_left),
  }
}

fn need_of(arm: Arm, resource: Size, worst: Units, optimism: F64) -> Need {
  require resource < arm.uses.size

  assumed = arm.assumed_uses(resource, worst)
  lower_bound = if arm.presence.is_expected() { assumed.lower_bound(optimism) } else { none }
  Need { worst, peak: arm.uses[resource].peak, mean: assumed.mean(), lower_bound }
}

fn pending_use(arm: Arm, need: Need) -> F64 {
  overdue = F64(arm.backlog.overdue())
  overdue * F64(need.worst) + (F64(arm.pending) - overdue) * need.expected_use()
}

fn should_fit(worst_case: [Units], supplies: [Supply]) -> Bool {
  require worst_case.size == supplies.size

  for resource, supply in supplies {
    if F64(worst_case[resource]) > supply.unspent() - supply.pending_use { return false }
  }

  true
}

// The claims are written in terms of this definition, which is never compiled.

pub spec fn Outlook.has_had_overdue(self) -> Bool {
  any prospect in @prospects { prospect.has_had_overdue }
}
