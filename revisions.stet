// Remembers enough of one resource's past budgets to tell new units from ones that are given back.

must only panic explicitly

import ./ledger { Units }
import ./pacer { Pacer }

// How the pacer stood when a cut took effect, and the rounds that were left then.
pub data Cut { pacer: Pacer, rounds_left: Int }

pub type Revisions {
  // As of the last round.
  pub readonly budget: Units,
  pub readonly highest: Units,
  // The first cut since the last raise, if there has been one.
  pub readonly cut: Cut? = none,
}

pub fn Revisions.new(budget: Units) -> Revisions { Revisions { budget, highest: budget } }

// The pacer has to have counted the last round's use. `rounds_left` includes the coming round.
pub fn Revisions.note_budget(edit self, budget: Units, pacer: Pacer, rounds_left: Int) {
  if budget > @budget {
    @cut = none
  } else if budget < @budget and @cut is none {
    @cut = Cut { pacer, rounds_left }
  }

  @budget = budget
  @highest = max(@highest, budget)
}
