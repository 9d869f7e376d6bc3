// Learns what each option pays, and picks the most promising one that fits. It only reads the
// ledger, so a poor estimate can cost some reward but can't break a budget.

must only panic explicitly

import ./ledger { Ledger, fits }
import ./tally { Tally }

// What's known about one option.
type Arm { reward: Tally, pending: F64 = 0.0 }

pub type Policy { arms: List<Arm>, trials: F64 = 0.0 }

pub type Pass =
  // No option's worst case fits what remains. Settling a pending ticket may change that.
  | nothing_fits
  // Some option fits, but none is likely to pay more than it costs.
  | not_worthwhile

pub type Pick = option(Size) | pass(Pass)

pub fn Policy.new(ledger: Ledger) -> Policy {
  claim result.is_for(ledger)

  Policy { arms: ledger.worst_cases.map(_ => Arm { reward: Tally() }) }
}

// Plays one round. The caller has to reserve the option that's picked.
pub fn Policy.pick(edit self, ledger: Ledger) -> Pick {
  require @is_for(ledger)
  claim @is_for(ledger)
  claim if result is :option(option) {
    option < ledger.worst_cases.size and fits(ledger.worst_cases[option], ledger.balances)
  }

  claim (result == :pass(:nothing_fits))
    == every worst_case in ledger.worst_cases { not fits(worst_case, ledger.balances) }

  pick = best_that_fits(@optimistic_rewards(), ledger)
  if pick is :option(option) { @arms[option].pending += 1.0 }
  @trials += 1.0
  pick
}

// Records the outcome of a pending pick.
pub fn Policy.learn(edit self, option: Size, reward: F64) {
  require option < @arms.size

  edit arm = @arms[option]
  arm.pending -= 1.0
  arm.reward.add(reward)
}

pub fn Policy.is_for(self, ledger: Ledger) -> Bool { @arms.size == ledger.worst_cases.size }

// Rewards have no stated range, so they're measured against the largest that any option has paid.
fn Policy.reward_scale(self) -> F64 {
  var peak = 0.0
  for arm in @arms { peak = max(peak, arm.reward.peak) }
  if peak > 0.0 { peak } else { 1.0 }
}

// A pending pick counts as a sample, or a whole batch would go to the least known option.
fn Policy.optimistic_rewards(self) -> List<F64> {
  scale = @reward_scale()
  @arms.map(arm => arm.reward.upper_bound(scale, arm.reward.count + arm.pending, @trials))
}

// A pass scores zero, and a tie goes to the earlier option.
fn best_that_fits(scores: [F64], ledger: Ledger) -> Pick {
  require scores.size == ledger.worst_cases.size

  var pick: Pick = :pass(:nothing_fits), best = 0.0
  for option, score in scores {
    if ledger.shortage(option) is not none { continue }
    if score > best {
      pick = :option(option)
      best = score
    } else if pick is :pass(_) {
      pick = :pass(:not_worthwhile)
    }
  }

  pick
}
