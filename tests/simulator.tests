// The simulator for every test that plays a whole plan. Describe a World, and then call `play`, or
// call `start` and play it a stretch at a time. Rounds are counted from 0.

import bandit { Bandit, Decision, Option, Plan, Resource, Ticket }
import random

pub data World {
  rounds: Int = 10_000,
  budgets: List<Int>,
  options: List<RealOption>,
  largest_reward: F64 = 0.0,
  // No outcome is known until this many rounds after its offer.
  delay: Int = 0,
  // Reports are made in batches, after this many rounds.
  batch: Int = 1,
}

// An option as it really is. The bandit is only told its worst case. The functions below make each
// kind.
pub data RealOption { worst_case: List<Int>, behavior: Behavior, listing: Listing = :always }

pub type Behavior =
  | sale(units: List<Int>, prize: F64, chance: F64)
  | gamble(uses: List<Use>, prize: F64, chance: F64, unlucky: Int)
  | cycle(List<Outcome>)

// The rounds in which an option is available.
pub type Listing =
  | always
  | never_listed
  | every_nth(Int)
  | between(first_round: Int, end_round: Int)
  | by_chance(F64)
  | on_and_off(Int)

// Uses `units` with the given chance, and otherwise none.
pub data Use { units: Int, chance: F64 = 1.0, worst_case: Int? = none }

// What came of one offer. It's reported `delay` rounds later than the world's other outcomes, or
// never if that's none. If it's canceled, that happens in place of the report.
pub data Outcome { reward: F64 = 1.0, used: List<Int>, delay: Int? = 0, is_canceled: Bool = false }

// With the given chance it sells, which pays `prize` and uses `units`. Otherwise it does neither.
pub fn sale(
  units: [Int],
  prize: F64 = 1.0,
  chance: F64 = 1.0,
  worst_case: List<Int>? = none,
) -> RealOption {
  RealOption { worst_case: worst_case else units, behavior: :sale(units, prize, chance) }
}

// Pays `prize` with the given chance, and otherwise nothing. Each use is drawn apart from that. It
// loses as much as the prize on its first `unlucky` offers.
pub fn gamble(uses: [Use], prize: F64 = 1.0, chance: F64 = 1.0, unlucky: Int = 0) -> RealOption {
  RealOption {
    worst_case: uses.map(use => use.worst_case else use.units),
    behavior: :gamble(uses, prize, chance, unlucky),
  }
}

// Its offers have these outcomes in turn, and then start again.
pub fn cycle(worst_case: [Int], outcomes: [Outcome]) -> RealOption {
  RealOption { worst_case, behavior: :cycle(outcomes) }
}

// Every nth offer has the rare outcome, and the others have the usual one.
pub fn one_in(nth: Int, worst_case: [Int], usual: Outcome, rare: Outcome) -> RealOption {
  cycle(worst_case, List.filled(nth - 1, usual) + [rare])
}

pub fn RealOption.listed(self, listing: Listing) -> RealOption { RealOption { ..self, listing } }

// A promotion sells with this chance, and uses these cents and mugs.
pub data Promotion { chance: F64, units: List<Int> }

// Those of the demo: a banner, a small coupon, a large one and a mug.
pub const promotions: List<Promotion> = [
  Promotion { chance: 0.05, units: [0, 0] },
  Promotion { chance: 0.25, units: [200, 0] },
  Promotion { chance: 0.4, units: [1000, 0] },
  Promotion { chance: 0.3, units: [50, 1] },
]

// What it pays on average, once any early bad luck is over.
pub fn RealOption.mean_reward(self) -> F64 {
  match @behavior {
    :sale(_, prize, chance) | :gamble(_, prize, chance, _) => prize * chance
    :cycle(outcomes) => outcomes.sum(outcome => outcome.reward) / F64(outcomes.size)
  }
}

fn RealOption.draw(self, earlier_offers: Int, edit rng: random.Rng) -> Outcome {
  match @behavior {
    :sale(units, prize, chance) => {
      sales = Int(rng.chance(chance))
      Outcome { reward: prize * F64(sales), used: units.map(amount => amount * sales) }
    }
    :gamble(uses, prize, chance, unlucky) => {
      used = uses.map(use => if rng.chance(use.chance) { use.units } else { 0 })
      reward = if rng.chance(chance) { prize } else { 0.0 }
      Outcome { reward: if earlier_offers < unlucky { -prize } else { reward }, used }
    }
    :cycle(outcomes) => outcomes[earlier_offers % outcomes.size]
  }
}

fn Listing.includes(self, round: Int, edit rng: random.Rng) -> Bool {
  match self {
    :always => true
    :never_listed => false
    :every_nth(nth) => round % nth == 0
    :between(first_round, end_round) => first_round <= round < end_round
    :by_chance(chance) => rng.chance(chance)
    :on_and_off(rounds) => round / rounds % 2 == 0
  }
}

// A plan that's being played. A test may call its bandit, or change its world, between rounds.
pub type Run {
  pub bandit: Bandit,
  pub world: World,
  // One for each round that has been played.
  pub readonly rounds: List<Round> = [],
  rng: random.Rng,
  offer_counts: List<Int>,
  // The outcomes that are still to be reported, by the round after which they will be.
  due: Map<Int, List<(Ticket, Outcome)>> = Map(),
}

// A pass has no option and no outcome.
pub data Round { option: Int? = none, outcome: Outcome? = none, binding: Text?, prices: List<F64> }

pub fn World.start(self, seed: Int = 0) -> Run {
  plan = Plan {
    rounds: @rounds,
    resources: List.filled_by(@budgets.size, at => Resource {
      name: "r{at}",
      budget: @budgets[at],
    }),
    options: @options.map(option => Option { name: "option", worst_case: option.worst_case }),
    largest_reward: @largest_reward,
  }

  Run {
    bandit: Bandit(plan),
    world: self,
    rng: random.new(seed),
    offer_counts: @options.map(_ => 0),
  }
}

pub fn World.play(self, seed: Int = 0) -> Run {
  var run = @start(seed)
  run.finish()
  run
}

// The mean over the first few seeds.
pub fn World.mean_reward(self, runs: Int) -> F64 {
  List.filled_by(runs, seed => @play(seed).reward()).sum() / F64(runs)
}

// Plays the rounds that are left, and then makes the reports that were still to come.
pub fn Run.finish(edit self) {
  @play(@bandit.rounds_left)
  for round in @due.keys().sorted() { @settle_after(round) }
}

// Returns how many of these rounds offered the option.
pub fn Run.play(edit self, rounds: Int, option: Int = 0) -> ignorable Int {
  before = @rounds.size
  for _ in 0..rounds { @carry_out(@choose(@rounds.size)) }
  @offers_of(option, since: before)
}

// Plays one round with this list, whatever the options' own listings say.
pub fn Run.play_among(edit self, available: [Int]) { @carry_out(@bandit.choose_among(available)) }

fn Run.carry_out(edit self, decision: Decision) {
  now = @rounds.size
  var round = Round { binding: decision.binding, prices: @bandit.prices() }
  if decision.choice is :offer(offer) {
    outcome = @world.options[offer.option].draw(@offer_counts[offer.option], edit @rng)
    @offer_counts[offer.option] += 1
    round.option = offer.option
    round.outcome = outcome
    if outcome.delay is some(delay) {
      due = (now + 1 + @world.delay + delay).round_up(@world.batch) - 1
      @due.get_or_insert(due, []).push((offer.ticket, outcome))
    }
  }

  @rounds.push(round)
  @settle_after(now)
}

// A world whose options are always available gives no lists.
fn Run.choose(edit self, round: Int) -> Decision {
  if @world.options.all(option => option.listing is :always) { return @bandit.choose() }
  var available = List<Int>()
  for at, option in @world.options {
    if option.listing.includes(round, edit @rng) { available.push(at) }
  }

  @bandit.choose_among(available)
}

fn Run.settle_after(edit self, round: Int) {
  reports = @due.swap_remove(round) else return
  for (ticket, outcome) in reports {
    if outcome.is_canceled {
      @bandit.cancel(ticket)
    } else {
      @bandit.report(ticket, outcome.reward, outcome.used)
    }
  }
}

pub fn Run.offers(self) -> Int { @offer_counts.sum() }

pub fn Run.offers_between(self, first_round: Int, end_round: Int) -> Int {
  @rounds[first_round..end_round].count(round => round.option is not none)
}

pub fn Run.offers_of(self, option: Int, since: Int = 0) -> Int {
  @rounds[since..].count(round => round.option == option)
}

// The option's offers in each block of 1,000 rounds.
pub fn Run.offers_by_block(self, option: Int = 0) -> List<Int> {
  @rounds.chunks(1000).map(block => block.count(round => round.option == option))
}

// What the offers of each block used of the first resource, whenever they were reported.
pub fn Run.use_by_block(self) -> List<Int> {
  @rounds.chunks(1000)
    .map(block => block.filter_map(round => round.outcome).sum(outcome => outcome.used[0]))
}

pub fn Run.spent(self, resource: Int = 0) -> Int { @bandit.balances()[resource].spent }

pub fn Run.reward(self) -> F64 { @rounds.sum(round => round.outcome?.reward else 0.0) }

// Adds up the true means of what was offered, which leaves out the luck of the draws.
pub fn Run.expected_reward(self) -> F64 {
  @rounds.filter_map(round => round.option).sum(option => @world.options[option].mean_reward())
}
