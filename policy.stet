// Learns what each option pays and uses, and picks the one that looks best at the current prices.
// It only reads the ledger, so a poor estimate can cost some reward but can't break a budget.

must only panic explicitly

import ./backlog { Backlog }
import ./ledger { Ledger, Ticket, Units, fits }
import ./pacer { Pacer, Progress }
import ./picks { Pick, best_that_fits, has_one_that_fits, is_open }
import ./presence { Presence }
import ./revisions { Revisions }
import ./tally { Tally, doubt }

// An option pays far less than another if it pays under this share as much for a unit.
const far_less = 0.5

// What's known about one option.
type Arm {
  reward: Tally,
  // The same rewards, with each loss counted as zero.
  gains: Tally,
  uses: List<Tally>,
  // The same uses, and a worst case for each overdue ticket. The reports alone would make it look
  // free, if only the offers that use nothing are reported in time.
  assumed_uses: List<Tally>,
  presence: Presence,
  backlog: Backlog,
  pending: Size = 0,
  // The passes that could have been trials of it, while it looked like a loss.
  missed_trials: F64 = 0.0,
  // These are worked out again at the start of each round.
  optimism: F64 = 0.0,
  may_yet_fit: Bool = true,
  // Whether it will fit if the pending picks use what they're expected to.
  should_fit: Bool = true,
  affordable_rounds: F64 = 0.0,
  // How many of the rounds that are left should list it, to judge by those so far.
  listed_rounds: F64 = 0.0,
  // Whether it can be counted on to use supplies, since it's expected, may yet fit and hasn't been
  // a loss.
  is_in_play: Bool = true,
}

// A pending pick counts as a sample, or a whole batch would go to the least known option.
fn Arm.samples(self) -> F64 { F64(@reward.count) + F64(@pending) }

fn Arm.is_a_loss(self) -> Bool { (@reward.mean() else 0.0) < 0.0 }

// The rewards that it's judged by. If it has never gained, their spread comes from losses alone and
// is no reason for hope, so it's taken to have lost its mean every time.
fn Arm.assumed_rewards(self) -> Tally {
  if @gains.peak > 0.0 { @reward } else { @reward.evened_out() }
}

fn Arm.count_overdue_tickets(edit self, worst_case: [Units]) {
  require @uses.size == worst_case.size and @assumed_uses.size == worst_case.size

  @backlog.start_round()
  if not @backlog.has_had_overdue { return }
  for resource, worst in worst_case {
    @assumed_uses[resource] = @uses[resource].plus(@backlog.overdue(), F64(worst))
  }
}

// How many of the rounds that are left the unspent supplies could cover, if it had them to itself.
fn Arm.rounds_covered(self, ledger: Ledger, rounds_left: Int) -> F64 {
  require @assumed_uses.size == ledger.balances.size

  var rounds = F64(rounds_left)
  for resource, balance in ledger.balances {
    use = @assumed_uses[resource].mean() else 0.0
    if use > 0.0 {
      rounds = min(rounds, F64(balance.budget - balance.spent) / use)
    }
  }

  rounds
}

// The most that it could plausibly pay on average, in multiples of `scale`.
fn Arm.hoped_reward(self, scale: F64) -> F64 {
  rewards = @assumed_rewards()
  peak = rewards.peak
  if peak <= scale { return rewards.upper_bound(scale, @optimism) }

  // It has lost more than the scale. That may have been bad luck, so it's doubted at its own size,
  // but it's no reason to hope for more than if the option had never lost at all.
  min(rewards.upper_bound(peak, @optimism) * peak / scale, @gains.upper_bound(scale, @optimism))
}

// The means of an option's reports. `used` has one amount for each resource.
pub data Estimate { reports: Int, reward: F64, used: List<F64> }

pub type Policy {
  arms: List<Arm>,
  pacers: List<Pacer>,
  revisions: List<Revisions>,
  largest_reward: F64,
  // What a unit of each resource has to earn, as of the last round.
  pub readonly prices: List<F64>,
  // The best reward on offer, in the last round that had one to hope for. It turns the pacers'
  // prices into rewards, so that those keep moving through the rounds that have none.
  last_top_reward: F64 = 0.0,
  // The rounds that could have taught something, which leaves out those that supplies ruled out.
  trials: F64 = 0.0,
}
  claim every arm in @arms {
    arm.uses.size == @pacers.size and arm.assumed_uses.size == @pacers.size
  }
  claim @revisions.size == @pacers.size
  claim @prices.size == @pacers.size and every price in @prices { price != F64.infinity() }

// `binding` is the position of the resource that binds, if one does.
pub data Proposal { pick: Pick, binding: Size? }

pub fn Policy.new(ledger: Ledger, largest_reward: F64) -> Policy {
  claim result.is_for(ledger)
  claim every option: Int { result.pending_picks(option) == 0 }

  untried = Arm {
    reward: Tally(),
    gains: Tally(),
    uses: ledger.balances.map(_ => Tally()),
    assumed_uses: ledger.balances.map(_ => Tally()),
    presence: Presence(),
    backlog: Backlog(),
  }

  Policy {
    arms: ledger.worst_cases.map(_ => untried),
    pacers: ledger.balances.map(_ => Pacer()),
    revisions: ledger.balances.map(balance => Revisions(balance.budget)),
    largest_reward,
    prices: ledger.balances.map(_ => 0.0),
  }
}

// Plays one round, which `rounds_left` includes. `listed` says whether each option is available in
// it. The caller has to reserve the option that's picked, under the ledger's next ticket.
pub fn Policy.propose(edit self, ledger: Ledger, listed: [Bool], rounds_left: Int) -> Proposal {
  require @is_for(ledger) and listed.size == ledger.worst_cases.size
  claim @is_for(ledger)
  claim if result.pick is :option(option) {
    option < listed.size and listed[option] and fits(ledger.worst_cases[option], ledger.balances)
  }

  claim every option: Int {
    @pending_picks(option)
      == (old self).pending_picks(option) + Int(result.pick is :option(picked) and picked == option)
  }

  // Nothing overrules the scores, so it can't pass up a listed option that fits and scores above
  // zero.
  claim last best_that_fits(allowed: listed) returned best and result.pick == best

  claim @knows_same_as(old self)
  claim if result.binding is some(resource) { resource < ledger.balances.size }
  claim (result.pick == :pass(:nothing_fits))
    == every option in 0..listed.size { not is_open(option, listed, ledger) }

  claim if result.pick == :pass(:nothing_fits) and listed.has(true) {
    result.binding is some(resource) and ledger.keeps_out_most(resource, listed)
  }

  claim if not listed.has(true) { result.binding is none }

  for option, edit arm in @arms { arm.count_overdue_tickets(ledger.worst_cases[option]) }
  leftovers = List.filled_by(@pacers.size, at => {
    F64(ledger.balances[at].budget - ledger.balances[at].spent) - @pending_use(ledger, at)
  })

  anything_fits = has_one_that_fits(listed, ledger)
  for option, edit arm in @arms {
    // This goes by the earlier rounds, so that being left out of this one can't move its prices.
    arm.listed_rounds = arm.presence.frequency() * F64(rounds_left)
    arm.presence.note_round(listed[option], anything_fits)
    arm.optimism = doubt(arm.samples(), @trials + arm.missed_trials)
    arm.may_yet_fit = ledger.may_yet_fit(option)
    arm.should_fit = is_within(ledger.worst_cases[option], leftovers)
    arm.affordable_rounds = arm.rounds_covered(ledger, rounds_left)
    arm.is_in_play = arm.presence.is_expected() and arm.may_yet_fit and not arm.is_a_loss()
  }

  scale = @reward_scale()
  rewards = @arms.map(arm => arm.hoped_reward(scale))

  // If prices went by this round's list, a unit would be cheap whenever the good options are
  // missing.
  expected = @arms.map(arm => arm.presence.is_expected())
  top_reward = if best_that_fits(rewards, expected, ledger) is :option(option) {
    rewards[option]
  } else {
    0.0
  }

  if top_reward > 0.0 { @last_top_reward = top_reward }

  is_revised = @has_new_budget(ledger)
  has_dropouts = @arms.any(arm => arm.reward.count > 0 and not arm.presence.is_expected())
  for resource in 0..@pacers.size {
    progress = @progress(ledger, resource, scale)
    if is_revised { @follow_budget(ledger, resource, progress, rounds_left) }

    // Untried options are judged by the recent uses, so a dropout's would put off their trials.
    if has_dropouts { @pacers[resource].limit_typical_use(progress.peak_use) }
    @pacers[resource].start_round(progress, rounds_left)

    // Its pace is still followed, since a raise of any budget may bring it back into use.
    if not @has_use_for(ledger, resource) { @pacers[resource].waive_price() }
  }

  // Rewards can be so large that a price would overflow. Picks only use the pacers' own prices.
  @prices = @pacers.map(pacer => min(pacer.price * @last_top_reward * scale, F64.max_value()))

  scores =
    List.filled_by(rewards.size, option => rewards[option] - top_reward * @cost(ledger, option))

  pick = best_that_fits(scores, listed, ledger)
  match pick {
    :option(option) => {
      @arms[option].pending += 1
      @arms[option].backlog.note_offer(ledger.issued)
      @trials += 1.0
    }
    // If everything looks like a loss, doubt has to keep growing, or nothing would be tried again.
    :pass(:not_worthwhile) if top_reward == 0.0 => @trials += 1.0
    // Nor can a loss wait on picks that another option's supplies make rare. The pass counts as far
    // as the loser's own supplies allow, so that a small budget isn't spent on retries.
    :pass(:not_worthwhile) => for option, edit arm in @arms {
      if listed[option] and arm.is_a_loss() and ledger.shortage(option) is none {
        arm.missed_trials += arm.affordable_rounds / F64(rounds_left)
      }
    }
    :pass(:nothing_fits) => {}
  }

  binding = if pick is :pass(:nothing_fits) {
    commonest_shortage(ledger, listed)
  } else {
    @dearest(ledger) else { @favorites_shortage(ledger, listed) }
  }

  Proposal { pick, binding }
}

// Records the outcome of a pending pick.
pub fn Policy.learn(edit self, option: Size, ticket: Ticket, reward: F64, used: [Int]) {
  require option < @arms.size and used.size == @pacers.size
  proved require @pending_picks(option) > 0
  claim @has_one_less_pending(old self, option)
  claim @has_learned_once(old self, option)

  edit arm = @arms[option]
  arm.pending -= 1
  arm.backlog.note_report(ticket.number)
  arm.reward.add(reward)
  arm.gains.add(max(reward, 0.0))
  for resource, units in used {
    arm.uses[resource].add(F64(units))
    arm.assumed_uses[resource].add(F64(units))
    @pacers[resource].note_report(F64(units))
  }
}

// Drops a pending pick that will have no outcome.
pub fn Policy.forget(edit self, option: Size, ticket: Ticket) {
  require option < @arms.size
  proved require @pending_picks(option) > 0
  claim @has_one_less_pending(old self, option) and @knows_same_as(old self)

  @arms[option].pending -= 1
  @arms[option].backlog.remove(ticket.number)
}

pub fn Policy.estimates(self) -> List<Estimate?> {
  @arms.map(arm => {
    reward = try arm.reward.mean()
    Estimate { reports: arm.reward.count, reward, used: arm.uses.filter_map(use => use.mean()) }
  })
}

pub fn Policy.is_for(self, ledger: Ledger) -> Bool {
  @arms.size == ledger.worst_cases.size and @pacers.size == ledger.balances.size
}

// Rewards have no fixed range, so they're measured against the largest gain that's been foretold,
// or seen from an expected option. Until there's one, the losses of the option that risks least are
// the only guide.
fn Policy.reward_scale(self) -> F64 {
  var gain = @largest_reward, least_peak = F64.infinity()
  for arm in @arms {
    if not arm.presence.is_expected() { continue }
    gain = max(gain, arm.gains.peak)
    peak = arm.assumed_rewards().peak
    if peak > 0.0 { least_peak = min(least_peak, peak) }
  }

  if gain > 0.0 { gain } else if least_peak.is_finite() { least_peak } else { 1.0 }
}

// Whether an option that needs the resource may yet fit. If not, none will without a larger budget.
// One that's left out counts, however long it has been, since it may return.
fn Policy.has_use_for(self, ledger: Ledger, resource: Size) -> Bool {
  require @is_for(ledger) and resource < @pacers.size

  for option, arm in @arms {
    if arm.may_yet_fit and ledger.worst_cases[option][resource] > 0 { return true }
  }

  false
}

// Whether no expected option that needs the resource can fit again without a larger budget.
fn Policy.is_idle(self, ledger: Ledger, resource: Size) -> Bool {
  require @is_for(ledger) and resource < @pacers.size

  for option, arm in @arms {
    if not arm.presence.is_expected() { continue }
    if arm.may_yet_fit and ledger.worst_cases[option][resource] > 0 { return false }
  }

  true
}

fn Policy.has_new_budget(self, ledger: Ledger) -> Bool {
  require @is_for(ledger)

  for resource, balance in ledger.balances {
    if balance.budget != @revisions[resource].budget { return true }
  }

  false
}

// Adjusts a resource's price, in the first round after its own budget or another's has changed.
fn Policy.follow_budget(
  edit self,
  ledger: Ledger,
  resource: Size,
  progress: Progress,
  rounds_left: Int,
) {
  require @is_for(ledger) and resource < @pacers.size
  claim @is_for(ledger) and identical(@arms, old @arms)

  budget = ledger.balances[resource].budget
  raise = budget - @revisions[resource].budget
  if @is_refill(ledger, resource, progress, raise) {
    @reopen(ledger, resource, progress, rounds_left)
  } else {
    @pacers[resource].carry_on(progress, cut: max(-raise, 0))
  }

  @revisions[resource].note_budget(budget, @pacers[resource], rounds_left)
}

// Sets a resource's price after a refill.
fn Policy.reopen(edit self, ledger: Ledger, resource: Size, progress: Progress, rounds_left: Int) {
  require @is_for(ledger) and resource < @pacers.size
  claim @is_for(ledger) and identical(@arms, old @arms)

  // Only new units earn a fresh start. If those that a cut took did too, every pause would forgive
  // some use that's ahead of the pace.
  new_units = ledger.balances[resource].budget - @revisions[resource].highest
  if @is_refill(ledger, resource, progress, new_units) {
    @pacers[resource].restart(progress)
  } else if @revisions[resource].cut is some(cut) {
    @pacers[resource].resume(cut.pacer, progress, 1.0 - F64(rounds_left) / F64(cut.rounds_left))
  }

  if @last_top_reward > 0.0 {
    least = @opening_price(ledger, resource, progress.usable) / @last_top_reward
    @pacers[resource].raise_price_to(least, progress)
  }
}

// The least that a unit should cost after a refill, in multiples of the scale. That's nothing,
// unless a cheap start would let one option take units that are worth far more to another, which
// could use them all. Then it's what that one pays for a unit, beyond what can be had without any.
fn Policy.opening_price(self, ledger: Ledger, resource: Size, usable: F64) -> F64 {
  require @is_for(ledger) and resource < @pacers.size

  scale = @reward_scale()
  var free_reward = 0.0
  for option, arm in @arms {
    if not arm.is_in_play or ledger.worst_cases[option][resource] > 0 { continue }
    free_reward = max(free_reward, (arm.reward.mean() else 0.0) / scale)
  }

  var best = 0.0, poorest = F64.infinity()
  for arm in @arms {
    use = arm.assumed_uses[resource].mean() else 0.0
    if use == 0.0 or not arm.presence.is_expected() or not arm.may_yet_fit { continue }
    pay = ((arm.reward.mean() else 0.0) / scale - free_reward) / use
    poorest = min(poorest, pay)
    if min(arm.affordable_rounds, arm.listed_rounds) >= usable / use { best = max(best, pay) }
  }

  if poorest < far_less * best { best } else { 0.0 }
}

// Whether a raise of this size changed the supply too much for its price to carry on.
fn Policy.is_refill(self, ledger: Ledger, resource: Size, progress: Progress, raise: Int) -> Bool {
  require @is_for(ledger) and resource < @pacers.size

  raise > 0 and (@lets_one_in(ledger, resource, raise) or progress.was_refilled_by(raise))
}

// Whether this raise made enough of the resource for an option that lacked it. One that has never
// been listed doesn't count.
fn Policy.lets_one_in(self, ledger: Ledger, resource: Size, raise: Units) -> Bool {
  require @is_for(ledger) and resource < @pacers.size

  remaining = ledger.balances[resource].remaining
  for option, arm in @arms {
    worst = ledger.worst_cases[option][resource]
    if worst == 0 or arm.presence.frequency() == 0.0 { continue }
    if remaining - raise < worst <= remaining { return true }
  }

  false
}

fn Policy.progress(self, ledger: Ledger, resource: Size, scale: F64) -> Progress {
  require @is_for(ledger) and resource < @pacers.size

  balance = ledger.balances[resource]
  is_idle = @is_idle(ledger, resource)
  var least_use = 1.0, largest_use = 1.0, peak_use = 1.0, smallest_mean = F64.infinity()
  var largest_hold = 0.0
  for option, arm in @arms {
    worst = F64(ledger.worst_cases[option][resource])
    if worst == 0.0 { continue }
    expected = arm.assumed_uses[resource].mean() else worst
    if arm.samples() > 0.0 { smallest_mean = min(smallest_mean, expected) }

    // A use that won't happen again would make the others look too small to put a price on.
    if not arm.presence.is_expected() { continue }

    // While other resources keep every option out, the scale waits as it is for a raise of theirs.
    has_room = if is_idle { worst <= F64(balance.remaining) } else { arm.should_fit }
    if arm.samples() > 0.0 and has_room {
      largest_use = max(largest_use, expected)
      peak_use = max(peak_use, arm.uses[resource].peak)
      if arm.backlog.has_had_overdue { largest_hold = max(largest_hold, worst) }
    }

    hoped = @optimistic_use(ledger, option, resource)
    if hoped > 0.0 { least_use = min(least_use, hoped) }
  }

  // Even if none of them is expected and should fit, the price has to be on the scale of their
  // uses.
  if smallest_mean.is_finite() { largest_use = max(largest_use, smallest_mean) }

  stranded = min(@headroom(ledger, resource, scale), F64(balance.remaining))
  Progress {
    spent: balance.spent,
    pending_use: @pending_use(ledger, resource),
    usable: F64(balance.remaining) - stranded,
    least_use,
    largest_use,
    peak_use: max(peak_use, largest_use),
    largest_hold,
  }
}

// The last units can't be spent, since an option needs room for more than it's expected to use.
// This is how many of them the pace shouldn't count on.
fn Policy.headroom(self, ledger: Ledger, resource: Size, scale: F64) -> F64 {
  require @is_for(ledger) and resource < @pacers.size

  var least = F64.infinity(), spent = 0.0, weighted = 0.0, earned = 0.0
  for option, arm in @arms {
    worst = F64(ledger.worst_cases[option][resource])
    if worst == 0.0 or not arm.is_in_play { continue }
    use = arm.assumed_uses[resource].mean() else worst
    reports = F64(arm.reward.count)
    least = min(least, worst - use)
    spent += reports * use
    weighted += reports * use * (worst - use)
    earned += reports * ((arm.reward.mean() else 0.0) / scale)
  }

  // With no option in play there's still a pace, or a price could put off a loser's next trial for
  // good.
  if spent == 0.0 {
    return if least.is_finite() { least } else { 0.0 }
  }

  // The options that the resource goes to need this much. One that needs less can go on after them.
  // It counts for the units that it could get through, as far as it pays as well for them.
  usual = weighted / spent
  var saved = 0.0
  for option, arm in @arms {
    use = arm.assumed_uses[resource].mean() else 0.0
    if use == 0.0 or not arm.is_in_play { continue }
    spare = usual - (F64(ledger.worst_cases[option][resource]) - use)
    if spare <= saved { continue }
    would_earn = (arm.reward.mean() else 0.0) / scale * (spent / use)
    worth = if would_earn >= earned { 1.0 } else { would_earn / earned }
    saved = max(saved, min(spare, use * min(arm.affordable_rounds, arm.listed_rounds)) * worth)
  }

  usual - saved
}

// What the pending picks are expected to use.
fn Policy.pending_use(self, ledger: Ledger, resource: Size) -> F64 {
  require @is_for(ledger) and resource < @pacers.size

  var use = 0.0
  for option, arm in @arms {
    if arm.pending == 0 { continue }
    worst = F64(ledger.worst_cases[option][resource])
    usual = arm.assumed_uses[resource].mean() else worst
    overdue = F64(arm.backlog.overdue())
    use += overdue * worst + (F64(arm.pending) - overdue) * usual
  }

  use
}

fn is_within(units: [Int], limits: [F64]) -> Bool {
  require units.size == limits.size

  for resource, limit in limits {
    if F64(units[resource]) > limit { return false }
  }

  true
}

// An option with no reports is taken to use half of what recent choices did. Its worst case may be
// far too gloomy, and if it looked free, trying many options could empty a budget at once.
fn Policy.optimistic_use(self, ledger: Ledger, option: Size, resource: Size) -> F64 {
  require @is_for(ledger) and option < @arms.size and resource < @pacers.size

  arm = @arms[option]
  arm.assumed_uses[resource].lower_bound(arm.optimism) else {
    worst = F64(ledger.worst_cases[option][resource])
    min(worst, @pacers[resource].typical_use() else worst) / 2.0
  }
}

// What an option costs at the current prices, as a share of the best reward on offer.
fn Policy.cost(self, ledger: Ledger, option: Size) -> F64 {
  require @is_for(ledger) and option < @arms.size

  var cost = 0.0
  for resource, pacer in @pacers {
    if pacer.price > 0.0 {
      cost += pacer.price * @optimistic_use(ledger, option, resource)
    }
  }

  cost
}

// The resource whose whole budget is worth most at the current prices, if any has a price.
fn Policy.dearest(self, ledger: Ledger) -> Size? {
  require @is_for(ledger)

  worths = List.filled_by(@pacers.size, at => @pacers[at].price * F64(ledger.balances[at].budget))
  resource = try worths.find_max_by(worth => worth)
  if worths[resource] > 0.0 { resource } else { none }
}

// The resource that keeps out the most promising listed option, if one does. That goes by what an
// option has paid, since doubt about one that's kept out only grows, however worthless it has been.
fn Policy.favorites_shortage(self, ledger: Ledger, listed: [Bool]) -> Size? {
  require @is_for(ledger) and listed.size == @arms.size

  rewards = List.filled_by(@arms.size, option => {
    if listed[option] { @arms[option].reward.mean() else F64.infinity() } else { 0.0 }
  })

  favorite = try rewards.find_max_by(reward => reward)
  if rewards[favorite] > 0.0 { ledger.shortage(favorite) } else { none }
}

// The resource that keeps out the most listed options, if any does.
fn commonest_shortage(ledger: Ledger, listed: [Bool]) -> Size? {
  require listed.size == ledger.worst_cases.size
  claim if result is some(resource) {
    ledger.keeps_out_most(resource, listed)
  } else {
    every resource in 0..ledger.balances.size { ledger.kept_out_by(resource, listed) == 0 }
  }

  var commonest: Size? = none, most = 0
  for resource, balance in ledger.balances {
    invariant every other in 0..resource { ledger.kept_out_by(other, listed) <= most }
    invariant if commonest is some(found) {
      found < resource
        and most > 0
        and ledger.kept_out_by(found, listed) == most
        and every earlier in 0..found { ledger.kept_out_by(earlier, listed) < most }
    } else {
      most == 0
    }

    var kept_out = 0
    for option, worst_case in ledger.worst_cases {
      kept_out += Int(listed[option] and worst_case[resource] > balance.remaining)
    }

    if kept_out > most {
      commonest = resource
      most = kept_out
    }
  }

  commonest
}

// The claims are written in terms of these definitions, which are never compiled.

pub spec fn Policy.pending_picks(self, option: Int) -> Int { @arms.get(option)?.pending else 0 }

spec fn Policy.has_one_less_pending(self, before: Policy, option: Int) -> Bool {
  every other: Int {
    @pending_picks(other) == before.pending_picks(other) - Int(other == option)
  }
}

// Whether every option has the same record of rewards and uses as before.
pub spec fn Policy.knows_same_as(self, before: Policy) -> Bool {
  @arms.size == before.arms.size
    and every option, arm in @arms { arm.knows_same_as(before.arms[option]) }
}

// Whether this option has one more report than before, and the others have the same records.
pub spec fn Policy.has_learned_once(self, before: Policy, option: Int) -> Bool {
  @arms.size == before.arms.size and every other, arm in @arms {
    was = before.arms[other]
    if other == option { arm.reward.count == was.reward.count + 1 } else { arm.knows_same_as(was) }
  }
}

spec fn Arm.knows_same_as(self, before: Arm) -> Bool {
  identical(@reward, before.reward)
    and identical(@gains, before.gains)
    and identical(@uses, before.uses)
}
