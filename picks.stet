// Picks the option with the best score, of those that are allowed and fit.

must only panic explicitly

import ./ledger { Ledger }

pub type Pass =
  // No listed option's worst case fits what remains. Settling a pending ticket may change that.
  | nothing_fits
  // Some listed option fits, but none is likely to pay more than it costs at the current prices.
  | not_worthwhile

pub type Pick = option(Size) | pass(Pass)

pub fn has_one_that_fits(listed: [Bool], ledger: Ledger) -> Bool {
  require listed.size == ledger.worst_cases.size

  for option, is_listed in listed {
    if is_listed and ledger.shortage(option) is none { return true }
  }

  false
}

// Picks from the options that `allowed` flags. A pass scores zero, and a tie goes to the earlier
// option.
pub fn best_that_fits(scores: [F64], allowed: [Bool], ledger: Ledger) -> Pick {
  require scores.size == ledger.worst_cases.size and allowed.size == scores.size
  claim is_best_among(result, scores.size, scores, allowed, ledger)

  var pick: Pick = :pass(:nothing_fits), best = 0.0
  for option, score in scores {
    invariant best == if pick is :option(chosen) { scores[chosen] } else { 0.0 }

    // Once something fits, an option that can't win needn't be checked.
    if not score > best and pick is not :pass(:nothing_fits) { continue }
    if not allowed[option] or ledger.shortage(option) is not none { continue }
    if score > best {
      pick = :option(option)
      best = score
    } else if pick is :pass(_) {
      pick = :pass(:not_worthwhile)
    }
  }

  pick
}

// The claims are written in terms of these definitions, which are never compiled.

pub spec fn is_open(option: Int, allowed: [Bool], ledger: Ledger) -> Bool {
  allowed.get(option) == true and ledger.has_room_for(option)
}

// Whether this is the right pick from the first `count` options. A score that isn't a number loses.
spec fn is_best_among(
  pick: Pick,
  count: Int,
  scores: [F64],
  allowed: [Bool],
  ledger: Ledger,
) -> Bool {
  0 <= count <= scores.size and scores.size == ledger.worst_cases.size and match pick {
    :option(chosen) => chosen < count
      and is_open(chosen, allowed, ledger)
      and scores[chosen] > 0.0
      and every other in 0..count {
        if is_open(other, allowed, ledger) {
          not scores[other] > scores[chosen]
            and (other >= chosen or scores[other] != scores[chosen])
        }
      }
    :pass(:not_worthwhile) => (any option in 0..count { is_open(option, allowed, ledger) })
      and every option in 0..count {
        not (is_open(option, allowed, ledger) and scores[option] > 0.0)
      }
    :pass(:nothing_fits) => every option in 0..count { not is_open(option, allowed, ledger) }
  }
}
