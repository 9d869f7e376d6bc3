// All that a change of budget does to one resource's price. It's applied at the start of the next
// round, just before the pacer's own `start_round`.

part of pacer

// An option pays far less than another if it pays under this share as much for a unit.
const far_less = 0.5

// With fewer uses left than this, each one moves the pressure by a lot.
const few_uses = 10.0

// Enough of one resource's past budgets to tell new units from ones that are given back.
pub type Revisions {
  // As of the last round.
  pub readonly budget: Units,
  highest: Units,
  // The first cut since the last raise, if there has been one.
  cut: Cut? = none,
}

// How the pacer stood when a cut took effect, and the rounds that were left then.
data Cut { pacer: Pacer, rounds_left: Int }

// What can become of a price. The last three follow a refill, and then the price is also raised to
// the opening price if it's below that.
type Adjustment =
  // After a cut, a small raise or a change to another resource's budget, the price carries on.
  | carry_on
  // The units above the highest budget so far are a refill by themselves, so the price starts
  // again. If those that a cut took counted too, every pause would forgive some use.
  | restart
  // The refill gives back what this cut took, so the price is as if there had been no pause.
  | resume(Cut)
  // The refill gives back the rest of a cut that an earlier raise began to undo. Nothing is
  // forgiven, and there's no pause to go back to.
  | leave

pub fn Revisions.new(budget: Units) -> Revisions { Revisions { budget, highest: budget } }

// Call this for every resource, in the first round after any budget has changed. `top_reward` is
// the reward that the pacer's price is a share of.
pub fn Revisions.adjust(
  edit self,
  edit pacer: Pacer,
  outlook: Outlook,
  resource: Size,
  progress: Progress,
  top_reward: F64,
) {
  require resource < outlook.supplies.size
  claim if (old self).counts_all_use()
      and (old pacer).counts_all_use()
      and progress.overdue_worst_case is none {
    @counts_all_use() and pacer.counts_all_use()
  }

  budget = outlook.supplies[resource].balance.budget
  adjustment = @adjustment(outlook, resource, progress)
  match adjustment {
    :carry_on => pacer.carry_on(progress, cut: max(@budget - budget, 0))
    :restart => pacer.restart(progress)
    :resume(cut) => pacer.resume(cut, progress, outlook.rounds_left)
    :leave => {}
  }

  if adjustment is not :carry_on and top_reward > 0.0 {
    pacer.raise_price_to(opening_price(outlook, resource, progress.usable) / top_reward, progress)
  }

  @note_budget(budget, pacer, outlook.rounds_left)
}

fn Revisions.adjustment(self, outlook: Outlook, resource: Size, progress: Progress) -> Adjustment {
  require resource < outlook.supplies.size

  if not is_refill_from(@budget, outlook, resource, progress) { return :carry_on }
  if is_refill_from(@highest, outlook, resource, progress) { return :restart }
  if @cut is some(cut) { :resume(cut) } else { :leave }
}

fn Revisions.note_budget(edit self, budget: Units, pacer: Pacer, rounds_left: Int) {
  if budget > @budget {
    @cut = none
  } else if budget < @budget and @cut is none {
    @cut = Cut { pacer, rounds_left }
  }

  @budget = budget
  @highest = max(@highest, budget)
}

// Whether going from this earlier budget to the present one changes the supply too much for its
// price to carry on.
fn is_refill_from(earlier: Units, outlook: Outlook, resource: Size, progress: Progress) -> Bool {
  require resource < outlook.supplies.size

  added = outlook.supplies[resource].balance.budget - earlier
  added > 0 and (lets_one_in(added, outlook, resource) or doubles_last_uses(added, progress))
}

// Whether these units made enough of the resource for an option that lacked it. One that has never
// been listed doesn't count.
fn lets_one_in(added: Units, outlook: Outlook, resource: Size) -> Bool {
  require resource < outlook.supplies.size

  remaining = outlook.supplies[resource].balance.remaining
  for option, prospect in outlook.prospects {
    worst = outlook.need(option, resource).worst
    if worst == 0 or not prospect.has_been_listed { continue }
    if remaining - added < worst <= remaining { return true }
  }

  false
}

// Whether these units more than doubled a supply that was down to its last few uses. The pressure
// from their large steps would take many of the new, small ones to let out.
fn doubles_last_uses(added: Units, progress: Progress) -> Bool {
  before = max(progress.usable - F64(added), 0.0)
  before < few_uses * progress.largest_use and progress.usable > 2.0 * before
}

// The least that a unit should cost after a refill, in multiples of the reward scale. That's
// nothing, unless a cheap start would let one option take units that are worth far more to another,
// which could use them all. Then it's what that one pays for a unit, beyond what can be had without
// any.
fn opening_price(outlook: Outlook, resource: Size, usable: F64) -> F64 {
  require resource < outlook.supplies.size

  var free_reward = 0.0
  for option, prospect in outlook.prospects {
    if not prospect.is_in_play() or outlook.need(option, resource).worst > 0 { continue }
    free_reward = max(free_reward, prospect.mean_reward)
  }

  var best = 0.0, poorest = F64.infinity()
  for option, prospect in outlook.prospects {
    use = outlook.need(option, resource).known_use()
    if use == 0.0 or not prospect.is_expected or not prospect.may_yet_fit { continue }
    pay = (prospect.mean_reward - free_reward) / use
    poorest = min(poorest, pay)
    if prospect.possible_offers() >= usable / use { best = max(best, pay) }
  }

  if poorest < far_less * best { best } else { 0.0 }
}

// The next three each account for the last round in their own way, in place of `start_round`. They
// claim that they leave it nothing to count again.

// The last round is judged by the supply before any `cut`, and by the larger of the old and new
// sizes of use, since the large steps of a small one would skew the pace each time.
fn Pacer.carry_on(edit self, progress: Progress, cut: Units) {
  claim @has_counted_up_to(progress)

  largest_use = max(@priced_use else 0.0, progress.largest_use)
  @spread_price_over(largest_use)
  @count_last_round(Progress { ..progress, usable: progress.usable + F64(cut), largest_use })
  @spread_price_over(progress.largest_use)
}

// Drops the pressure that's built up, and forgives the last round's use.
fn Pacer.restart(edit self, progress: Progress) {
  claim @has_counted_up_to(progress)

  @pressure = min(@pressure, 0.0)
  @count_from(progress)
}

// Goes back to the cut, and counts all the rounds since then at once, as if the present budget had
// held. A cut leaves so little to go by that the steps taken under it are far too large to keep.
fn Pacer.resume(edit self, cut: Cut, progress: Progress, rounds_left: Int) {
  claim @has_counted_up_to(progress)

  used = cut.pacer.use_since(progress)
  share_gone_by = 1.0 - F64(rounds_left) / F64(cut.rounds_left)
  excess = used - share_gone_by * (used + progress.usable)

  // The excess came in many typical uses, and not in a single large one.
  typical = @coming_use(progress)
  move = excess / typical * move_for(typical, typical, progress.usable)
  @count_from(progress)
  @pressure = cut.pacer.pressure
  @priced_use = cut.pacer.priced_use
  @uncounted = cut.pacer.uncounted
  @spread_price_over(progress.largest_use)
  @pressure = moved(@pressure, move, progress)
}

fn Pacer.raise_price_to(edit self, least: F64, progress: Progress) {
  if least > 0.0 {
    @pressure = max(@pressure, pressure_for(least, progress.largest_use))
  }
}

// Keeps the price of a unit as it is. A change of budget may let a larger option in or shut one
// out, which is no reason for a new price.
fn Pacer.spread_price_over(edit self, largest_use: F64) {
  priced_use = @priced_use else return
  if @pressure > 0.0 and priced_use != largest_use {
    @pressure = pressure_for(price_at(@pressure, priced_use), largest_use)
  }

  @priced_use = largest_use
}

// The inverse of `price_at`.
fn pressure_for(price: F64, largest_use: F64) -> F64 { (price * largest_use).log1p() }

// The claims are written in terms of this definition, which is never compiled.

// Whether any pacer that a refill could go back to counts all use.
pub spec fn Revisions.counts_all_use(self) -> Bool {
  if @cut is some(cut) { cut.pacer.counts_all_use() } else { true }
}
