// Names the resource that binds.

must only panic explicitly

import ./arm { Arm }
import ./ledger { Ledger }
import ./market { Market }
import ./picks { Pick }

// Returns the resource's position, if one binds in a round with this list and this pick.
pub fn binding_resource(
  pick: Pick,
  listed: [Bool],
  ledger: Ledger,
  market: Market,
  arms: [Arm],
) -> Size? {
  require listed.size == ledger.worst_cases.size and arms.size == listed.size
  require market.prices.size == ledger.balances.size

  if pick is :pass(:nothing_fits) { return commonest_shortage(ledger, listed) }
  market.dearest(ledger.balances) else { favorites_shortage(ledger, listed, arms) }
}

// The resource that keeps out the most promising listed option, if one does. That goes by what an
// option has paid, since doubt about one that's kept out only grows, however worthless it has been.
fn favorites_shortage(ledger: Ledger, listed: [Bool], arms: [Arm]) -> Size? {
  require listed.size == ledger.worst_cases.size and arms.size == listed.size

  rewards = List.filled_by(arms.size, option => {
    if listed[option] { arms[option].reward.mean() else F64.infinity() } else { 0.0 }
  })

  favorite = try rewards.find_max_by(reward => reward)
  if rewards[favorite] > 0.0 { ledger.shortage(favorite) } else { none }
}

// The resource that keeps out the most listed options, if any does.
fn commonest_shortage(ledger: Ledger, listed: [Bool]) -> Size? {
  require listed.size == ledger.worst_cases.size
  claim if result is some(resource) {
    ledger.keeps_out_most(resource, listed)
  } else {
    every resource in 0..ledger.balances.size { ledger.kept_out_by(resource, listed) == 0 }
  }

  var commonest: Size? = none, most = 0
  for resource, balance in ledger.balances {
    invariant every other in 0..resource { ledger.kept_out_by(other, listed) <= most }
    invariant if commonest is some(found) {
      found < resource
        and most > 0
        and ledger.kept_out_by(found, listed) == most
        and every earlier in 0..found { ledger.kept_out_by(earlier, listed) < most }
    } else {
      most == 0
    }

    var kept_out = 0
    for option, worst_case in ledger.worst_cases {
      kept_out += Int(listed[option] and worst_case[resource] > balance.remaining)
    }

    if kept_out > most {
      commonest = resource
      most = kept_out
    }
  }

  commonest
}
