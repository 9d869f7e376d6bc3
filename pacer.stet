// Sets one resource's price, by comparing its use with an even pace.
//
// Use that's ahead of the pace builds up pressure, and use that's behind lets it out. The price
// grows exponentially with the pressure, so it finds its level whatever the units are.

must only panic explicitly

part revisions

import ./ledger { Units }
import ./outlook { Outlook }

// The most that the pressure moves in a round. More keeps closer to the pace, with noisier prices.
const gain = 2.0

// A resource that's behind its pace banks this much, so that one busy round doesn't give it a
// price.
const lowest_pressure = -0.5

// The weight of the latest use in the typical one.
const recency = 0.05

pub type Pacer {
  // The price of one unit, as a share of the best reward on offer.
  pub readonly price: F64 = 0.0,
  pressure: F64 = 0.0,
  // How the last round began, and the use that it was allowed. They're kept apart, since a small
  // pace would be lost in rounding if it were added to a large total.
  spent: Units = 0,
  pending_use: F64 = 0.0,
  pace: F64 = 0.0,
  // The use that the price is spread over, once any has been reported.
  priced_use: F64? = none,
  // Use that came while the pressure was at its limit, and that overdue tickets may yet give back.
  // It's none until a ticket has been overdue.
  uncounted: F64? = none,
  // The use that has been reported since the last step, which leaves out write-offs.
  reported: F64 = 0.0,
  recent_use: F64 = 0.0,
  recent_squared_use: F64 = 0.0,
}

// How a resource stands at the start of a round, in its own units.
pub data Progress {
  spent: Units,
  // What the pending choices are expected to use.
  pending_use: F64,
  // What's left to share among the remaining rounds.
  usable: F64,
  // The range of what one choice is thought to use, if it uses any. Both are positive.
  least_use: F64,
  largest_use: F64,
  // The most that one choice has used, of those that can still be made.
  peak_use: F64,
  // The largest worst case among the options that can still be chosen and have had an overdue
  // ticket, if there are any.
  overdue_worst_case: F64? = none,
}

pub fn Pacer.new() -> Pacer { Pacer {} }

// `rounds_left` includes the round that's starting.
pub fn Pacer.start_round(edit self, progress: Progress, rounds_left: Int) {
  spec was = old @pressure
  spec highest = highest_pressure(progress)
  spec use = F64(progress.spent - old @spent) + (progress.pending_use - old @pending_use)
  spec given_back = max(old @pending_use - progress.pending_use - old @reported, 0.0)
  spec excess = if old @uncounted is some(uncounted) {
    use + min(given_back, uncounted) - old @pace
  } else {
    use - old @pace
  }

  spec typical = (old self).coming_use(progress)
  spec is_ordinary =
    is_in_range(excess, typical, progress.usable) and was.abs() <= 1000.0 and highest >= 0.0

  // Until a ticket has been overdue, the excess is simply the use less the pace.
  claim @counts_all_use() == ((old self).counts_all_use() and progress.overdue_worst_case is none)

  // The pressure never moves against the use, except to get back within its limits.
  claim if is_ordinary and excess >= 0.0 { @pressure >= min(was, highest) }
  claim if is_ordinary and excess <= 0.0 { @pressure <= max(was, lowest_pressure) }

  // It moves with the use, unless it's at a limit or the excess could be lost in rounding.
  claim if is_ordinary and excess >= least_excess(typical, progress.usable) and was < highest {
    @pressure > was
  }

  claim if is_ordinary
      and -excess >= least_excess(typical, progress.usable)
      and was > lowest_pressure {
    @pressure < was
  }

  claim identical(@price, price_at(@pressure, progress.largest_use))

  @count_last_round(progress)
  @price = price_at(@pressure, progress.largest_use)
  @pace = progress.usable / F64(rounds_left)
  @priced_use = if @recent_use > 0.0 { progress.largest_use } else { none }
}

// Moves the pressure by one step, for the last round's use. If a change of budget has already
// counted that round, there's no use or pace left, so this only applies the limits.
fn Pacer.count_last_round(edit self, progress: Progress) {
  claim @has_counted_up_to(progress)

  // Units that never raised the pressure mustn't let any out when they come back.
  returned = @returned_uncounted(progress)
  excess = @use_since(progress) + returned - @pace
  move = move_for(excess, @coming_use(progress), progress.usable)

  // An overdue ticket counts as its worst case, and most of that usually comes back. So once there
  // has been one, the use that the limit hides has to be remembered.
  if progress.overdue_worst_case is not none {
    @uncounted = (@uncounted else 0.0) + excess * share_over_limit(@pressure, move, progress)
  }

  // No more can still come back than the pending tickets count for.
  @uncounted = @uncounted.map(units => min(units - returned, progress.pending_use))
  @pressure = moved(@pressure, move, progress)
  @count_from(progress)
}

// How much of the uncounted use has come back since the last round began. Pending use that was
// reported as spent hasn't.
fn Pacer.returned_uncounted(self, progress: Progress) -> F64 {
  uncounted = @uncounted else return 0.0
  given_back = max(@pending_use - progress.pending_use - @reported, 0.0)
  min(given_back, uncounted)
}

// The share of an upward move that the upper limit cuts off.
fn share_over_limit(pressure: F64, move: F64, progress: Progress) -> F64 {
  overflow = min(pressure + move - highest_pressure(progress), move)
  if overflow > 0.0 { overflow / move } else { 0.0 }
}

fn Pacer.count_from(edit self, progress: Progress) {
  @spent = progress.spent
  @pending_use = progress.pending_use
  @reported = 0.0
  @pace = 0.0
}

// Leaves this round without a price. The pressure stays.
pub fn Pacer.waive_price(edit self) { @price = 0.0 }

// What has been used since this pacer's last round began.
fn Pacer.use_since(self, progress: Progress) -> F64 {
  F64(progress.spent - @spent) + (progress.pending_use - @pending_use)
}

// This is the usual step of multiplicative weights, one over the root of the number of uses left.
fn move_for(excess: F64, typical: F64, usable: F64) -> F64 {
  claim if is_in_range(excess, typical, usable) {
    result.abs() <= 10.0
      and (if excess >= 0.0 { result >= 0.0 })
      and (if excess <= 0.0 { result <= 0.0 })
      and (if excess >= least_excess(typical, usable) { result >= 1e-10 })
      and (if -excess >= least_excess(typical, usable) { result <= -1e-10 })
  }

  // An excess above the typical use counts as one large use, which keeps the move within the gain.
  size = max(typical, excess.abs())
  gain * excess / (size * max(usable, size)).sqrt()
}

// The pressure after this move, within its limits.
fn moved(pressure: F64, move: F64, progress: Progress) -> F64 {
  spec highest = highest_pressure(progress)

  claim if pressure.abs() <= 1000.0 and move.abs() <= 10.0 and highest >= 0.0 {
    (if move >= 0.0 { result >= min(pressure, highest) })
      and (if move <= 0.0 { result <= max(pressure, lowest_pressure) })
      and (if move >= 1e-10 and pressure < highest { result > pressure })
      and (if move <= -1e-10 and pressure > lowest_pressure { result < pressure })
  }

  max(min(pressure + move, highest_pressure(progress)), lowest_pressure)
}

// Pressure beyond what stops even the least use would only delay the price's coming down.
fn highest_pressure(progress: Progress) -> F64 {
  (progress.largest_use / progress.least_use).log1p() + gain
}

fn price_at(pressure: F64, largest_use: F64) -> F64 { max(pressure, 0.0).expm1() / largest_use }

pub fn Pacer.note_report(edit self, units: F64) {
  @reported += units
  @note_use(units)
}

fn Pacer.note_use(edit self, units: F64) {
  if units == 0.0 { return }
  @recent_use += (units - @recent_use) * recency
  @recent_squared_use += (units * units - @recent_squared_use) * recency
}

// The mean of the recent uses, weighted by their sizes, since the large ones are what jolt a price.
pub fn Pacer.typical_use(self) -> F64? {
  if @recent_use > 0.0 { @recent_squared_use / @recent_use } else { none }
}

// Shrinks the recent uses in proportion, until the typical one is at most this.
pub fn Pacer.limit_typical_use(edit self, most: F64) {
  typical = @typical_use() else return
  if typical <= most { return }
  shrink = most / typical
  @recent_use *= shrink
  @recent_squared_use *= shrink * shrink
}

// The typical use from now on. Recent ones are no guide where they're too large to happen again.
fn Pacer.coming_use(self, progress: Progress) -> F64 {
  typical = min(@typical_use() else progress.largest_use, progress.peak_use)

  // An overdue ticket counts as a use of its worst case, and its report takes most of that back.
  // Unless both steps go by one size of use, they don't cancel, and the use drifts from the pace.
  if progress.overdue_worst_case is some(worst) { max(typical, worst) } else { typical }
}

// The claims are written in terms of these definitions, which are never compiled.

// Whether every unit that's used or given back moves the pressure.
pub spec fn Pacer.counts_all_use(self) -> Bool { @uncounted is none }

// Whether no use and no pace are left to count, at this point in the plan.
spec fn Pacer.has_counted_up_to(self, progress: Progress) -> Bool {
  @spent == progress.spent
    and identical(@pending_use, progress.pending_use)
    and @reported == 0.0
    and @pace == 0.0
}

// These ranges leave room for any amounts that fit in an Int.
spec fn is_in_range(excess: F64, typical: F64, usable: F64) -> Bool {
  excess.abs() <= 1e20 and 0.5 <= typical <= 1e20 and 0.0 <= usable <= 1e20
}

// A billionth of a typical use, or of what's left if that's more.
spec fn least_excess(typical: F64, usable: F64) -> F64 { 1e-9 * max(typical, usable) }
