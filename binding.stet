// Names the resource that binds.

must only panic explicitly

import ./arm { Arm }
import ./ledger { Ledger }
import ./market { Market }
import ./picks { Pick }

// Returns the resource's position, if one binds in a round with this list and this pick.
pub fn binding_resource(
  pick: Pick,
  listed: [Bool],
  ledger: Ledger,
  market: Market,
  arms: [Arm],
) -> Size? {
  require listed.size == ledger.worst_cases.size and arms.size == listed.size
  require market.prices.size == ledger.balances.size

  if pick is :pass(:nothing_fits) { return commonest_shortage(ledger, listed) }
  market.dearest(ledger.balances) else { favorites_shortage(ledger, listed, arms) }
}

// The resource that keeps out the most promising listed option, if one does. That goes by what an
// option has paid, since doubt about one that's kept out only grows, however worthless it has been.
fn favorites_shortage(ledger: Ledger, listed: [Bool], arms: [Arm]) -> Size? {
  require listed.size == ledger.worst_cases.size and arms.size == listed.size

  var favorite: Size? = none, best = 0.0
  for option, arm in arms {
    if not listed[option] { continue }

    // An option with no reports might be the best of all.
    reward = arm.reward.mean() else return ledger.shortage(option)
    if reward > best {
      favorite = option
      best = reward
    }
  }

  ledger.shortage(try favorite)
}

// The resource that keeps out the most listed options, if any does.
fn commonest_shortage(ledger: Ledger, listed: [Bool]) -> Size? {
  require listed.size == ledger.worst_cases.size
  claim if result is some(resource) {
    ledger.keeps_out_most(resource, listed)
  } else {
    every resource in 0..ledger.balances.size { ledger.kept_out_by(resource, listed) == 0 }
  }

  var commonest: Size? = none, most = 0
  for resource, balance in ledger.balances {
    invariant every other in 0..resource { ledger.kept_out_by(other, listed) <= most }
    invariant if commonest is some(found) {
      found < resource
        and most > 0
        and ledger.kept_out_by(found, listed) == most
        and every earlier in 0..found { ledger.kept_out_by(earlier, listed) < most }
    } else {
      most == 0
    }

    var kept_out = 0
    for option, worst_case in ledger.worst_cases {
      kept_out += Int(listed[option] and worst_case[resource] > balance.remaining)
    }

    if kept_out > most {
      commonest = resource
      most = kept_out
    }
  }

  commonest
}
