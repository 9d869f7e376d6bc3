// Sums up, from all the options that need one resource, what its pacer has to know about a round.

must only panic explicitly

import ./outlook { Outlook }
import ./pacer { Progress }

// Whether any option that needs a resource may yet fit, and if so whether one of those is expected.
pub type Demand = expected | left_out | impossible

pub fn demand_for(outlook: Outlook, resource: Size) -> Demand {
  require resource < outlook.supplies.size

  var demand = Demand.impossible
  for option, prospect in outlook.prospects {
    if not prospect.may_yet_fit or outlook.need(option, resource).worst == 0 { continue }
    if prospect.is_expected { return :expected }
    demand = :left_out
  }

  demand
}

// `typical_use` is that of the resource's recent reports.
pub fn progress_of(
  outlook: Outlook,
  resource: Size,
  demand: Demand,
  typical_use: F64?,
) -> Progress {
  require resource < outlook.supplies.size
  claim outlook.has_had_overdue() or result.overdue_worst_case is none

  supply = outlook.supplies[resource]
  remaining = F64(supply.balance.remaining)
  var least_use = 1.0, largest_use = 1.0, peak_use = 1.0, smallest_mean = F64.infinity()
  var overdue_worst_case: F64? = none
  for option, prospect in outlook.prospects {
    need = outlook.need(option, resource)
    if need.worst == 0 { continue }
    if prospect.is_tried { smallest_mean = min(smallest_mean, need.expected_use()) }

    // A use that won't happen again would make the others look too small to put a price on.
    if not prospect.is_expected { continue }

    // While other resources keep every option out, these sizes wait as they are for a raise of
    // theirs.
    has_room = if demand is :expected { prospect.should_fit } else { F64(need.worst) <= remaining }
    if prospect.is_tried and has_room {
      largest_use = max(largest_use, need.expected_use())
      peak_use = max(peak_use, need.peak)
      if prospect.has_had_overdue {
        overdue_worst_case = max(overdue_worst_case else 0.0, F64(need.worst))
      }
    }

    hoped = need.optimistic_use(typical_use)
    if hoped > 0.0 { least_use = min(least_use, hoped) }
  }

  // Even if none of them is expected and should fit, the price has to suit the size of their uses.
  if smallest_mean.is_finite() { largest_use = max(largest_use, smallest_mean) }

  Progress {
    spent: supply.balance.spent,
    pending_use: supply.pending_use,
    usable: remaining - min(headroom(outlook, resource), remaining),
    least_use,
    largest_use,
    peak_use: max(peak_use, largest_use),
    overdue_worst_case,
  }
}

// The last units can't be spent, since an option needs room for more than it's expected to use.
// This is how many of them the pace shouldn't count on.
fn headroom(outlook: Outlook, resource: Size) -> F64 {
  require resource < outlook.supplies.size

  var least = F64.infinity(), spent = 0.0, weighted = 0.0, earned = 0.0
  for option, prospect in outlook.prospects {
    need = outlook.need(option, resource)
    if need.worst == 0 or not prospect.is_in_play() { continue }
    use = need.expected_use()
    least = min(least, F64(need.worst) - use)
    spent += prospect.reports * use
    weighted += prospect.reports * use * (F64(need.worst) - use)
    earned += prospect.reports * prospect.mean_reward
  }

  // With no option in play there's still a pace, or a price could put off a loser's next trial for
  // good.
  if spent == 0.0 {
    return if least.is_finite() { least } else { 0.0 }
  }

  // The options that the resource goes to need this much. One that needs less can go on after them.
  // It counts for the units that it could get through, as far as it pays as well for them.
  usual = weighted / spent
  var saved = 0.0
  for option, prospect in outlook.prospects {
    need = outlook.need(option, resource)
    use = need.known_use()
    if use == 0.0 or not prospect.is_in_play() { continue }
    spare = usual - (F64(need.worst) - use)
    if spare <= saved { continue }
    would_earn = prospect.mean_reward * (spent / use)
    worth = if would_earn >= earned { 1.0 } else { would_earn / earned }
    saved = max(saved, min(spare, use * prospect.possible_offers()) * worth)
  }

  usual - saved
}
