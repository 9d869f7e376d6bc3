// What has been learned about one option. The figures that only hold for one round are worked out
// from this, in outlook.stet.

must only panic explicitly

import ./backlog { Backlog }
import ./ledger { Ticket, Units }
import ./presence { Presence }
import ./tally { Tally, doubt }

pub type Arm {
  pub readonly reward: Tally,
  // The same rewards, with each loss counted as zero.
  pub readonly gains: Tally,
  // The reported uses of each resource.
  pub readonly uses: List<Tally>,
  pub readonly presence: Presence,
  pub readonly backlog: Backlog,
  pub readonly pending: Size = 0,
  // The passes that could have been trials of it, while it looked like a loss.
  missed_trials: F64 = 0.0,
}

// The means of an option's reports. `used` has one amount for each resource.
pub data Estimate { reports: Int, reward: F64, used: List<F64> }

pub fn Arm.new(resources: Size) -> Arm {
  Arm {
    reward: Tally(),
    gains: Tally(),
    uses: List.filled(resources, Tally()),
    presence: Presence(),
    backlog: Backlog(),
  }
}

pub fn Arm.start_round(edit self, is_listed: Bool, anything_fits: Bool) {
  @backlog.start_round()
  @presence.note_round(is_listed, anything_fits)
}

pub fn Arm.note_offer(edit self, ticket: Ticket) {
  @pending += 1
  @backlog.note_offer(ticket.number)
}

pub fn Arm.note_missed_trial(edit self, share: F64) { @missed_trials += share }

pub fn Arm.learn(edit self, ticket: Ticket, reward: F64, used: [Int]) {
  require used.size == @uses.size
  proved require @pending > 0

  @pending -= 1
  @backlog.note_report(ticket.number)
  @reward.add(reward)
  @gains.add(max(reward, 0.0))
  for resource, units in used { @uses[resource].add(F64(units)) }
}

pub fn Arm.forget(edit self, ticket: Ticket) {
  proved require @pending > 0

  @pending -= 1
  @backlog.remove(ticket.number)
}

pub fn Arm.estimate(self) -> Estimate? {
  reward = try @reward.mean()
  Estimate { reports: @reward.count, reward, used: @uses.filter_map(use => use.mean()) }
}

// A pending pick counts as a sample, or a whole batch would go to the least known option.
pub fn Arm.samples(self) -> F64 { F64(@reward.count) + F64(@pending) }

// The benefit of the doubt that it gets, after this many trials of all the options.
pub fn Arm.optimism(self, trials: F64) -> F64 { doubt(@samples(), trials + @missed_trials) }

// The uses that it's judged by, which are those reported and a worst case for each overdue ticket.
// The reports alone would make it look free, if only the offers that use nothing come in time.
pub fn Arm.assumed_uses(self, resource: Size, worst: Units) -> Tally {
  require resource < @uses.size

  @uses[resource].plus(@backlog.overdue(), F64(worst))
}

// The rewards that it's judged by. If it has never gained, their spread comes from losses alone and
// is no reason for hope, so it's taken to have lost its mean every time.
pub fn Arm.assumed_rewards(self) -> Tally {
  if @gains.peak > 0.0 { @reward } else { @reward.evened_out() }
}

// The most that it could plausibly pay on average, in multiples of `scale`.
pub fn Arm.hoped_reward(self, scale: F64, optimism: F64) -> F64 {
  rewards = @assumed_rewards()
  peak = rewards.peak
  if peak <= scale { return rewards.upper_bound(scale, optimism) }

  // It has lost more than the scale. That may have been bad luck, so it's doubted at its own size,
  // but it's no reason to hope for more than if the option had never lost at all.
  min(rewards.upper_bound(peak, optimism) * peak / scale, @gains.upper_bound(scale, optimism))
}

// The claims are written in terms of this definition, which is never compiled.

pub spec fn Arm.knows_same_as(self, before: Arm) -> Bool {
  identical(@reward, before.reward)
    and identical(@gains, before.gains)
    and identical(@uses, before.uses)
}
