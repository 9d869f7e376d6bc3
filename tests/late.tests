// Plays whole plans in which some outcomes are reported later than others, or never.

import random
import ./simulator { Outcome, RealOption, Run, World, cycle, one_in, sale }

fn play_alone(budget: Int, option: RealOption) -> Run {
  World { budgets: [budget], options: [option] }.play()
}

// A job uses a hundredth of its worst case.
fn job(delays: [Int]) -> RealOption {
  cycle([1000], delays.map(delay => Outcome { used: [10], delay }))
}

fn job_that_hangs() -> RealOption {
  one_in(10, [1000], usual: Outcome { used: [10] }, rare: Outcome { used: [10], delay: none })
}

test "mugs last when sales are reported later than refusals" {
  sold = Outcome { used: [1], delay: each(500, 3000) }
  refused = Outcome { reward: 0.0, used: [0] }
  mugs = play_alone(100, one_in(4, [1], usual: refused, rare: sold)).use_by_block()
  expect mugs.all(taken => taken <= 30) and mugs[5..].all(taken => taken >= 5)
  expect mugs.sum() >= 85
}

test "offers go on to the end when every tenth job hangs" {
  expect play_alone(100_000, job_that_hangs()).offers_by_block().all(offers => 40 <= offers <= 250)
}

test "a loose worst case holds no offers back when no job hangs" {
  expect play_alone(100_000, job(delays: [0])).offers() >= 9800
}

test "jobs that hang hold few offers back if they're soon canceled" {
  canceled = Outcome { reward: 0.0, used: [0], delay: 10, is_canceled: true }
  option = one_in(10, [1000], usual: Outcome { used: [10] }, rare: canceled)
  expect play_alone(100_000, option).offers() >= 9900
}

type WorstCase = Int where 1 <= it <= 1000
type WorstCases = Int where 100 <= it <= 500
type Percent = Int where 0 <= it <= 100
type Delay = Int where 0 <= it <= 3000
type Period = Int where 2 <= it <= 10
type Round = Int where 1 <= it <= 5000

// A kind of outcome, which uses this share of the worst case.
data Kind { percent: Percent, delay: Delay? }

fn Kind.outcome(self, worst_case: Int) -> Outcome {
  Outcome { used: [worst_case * @percent / 100], delay: @delay }
}

test "supplies last, whichever outcomes are reported late or never" (
  worst_case: WorstCase,
  worst_cases: WorstCases,
  usual: Kind,
  rare: Kind,
  period: Period,
) {
  budget = worst_case * worst_cases
  option = one_in(period, [worst_case], usual.outcome(worst_case), rare.outcome(worst_case))
  run = play_alone(budget, option)
  expect run.use_by_block()[..5].sum() <= budget * 7 / 10
  expect run.offers_by_block()[5..].chunks(3).all(blocks => blocks.sum() > 0)
}

test "supplies last when some tickets are only overdue for a moment" {
  (usual, rare, period) = each((21, 24, 3), (0, 3, 3), (0, 3, 10), (0, 10, 10))
  option =
    one_in(period, [4], Outcome { used: [0], delay: usual }, Outcome { used: [1], delay: rare })
  expect play_alone(400, option).use_by_block()[1..].all(units => 28 <= units <= 50)
}

test "supplies last when the overdue tickets turn out to have used nothing" {
  (refused, sold) = each((27, 11), (100, 11), (300, 100))
  option = one_in(3, [2], Outcome { used: [0], delay: refused }, Outcome { used: [1], delay: sold })
  used = play_alone(200, option).use_by_block()
  expect used[..5].sum() <= 120 and used[5..].all(units => units >= 10)
}

test "offers go on to the end if the reports stop coming" (
  worst_case: WorstCase,
  worst_cases: WorstCases,
  percent: Percent,
  last_reported: Round,
) {
  reported = cycle([worst_case], [Kind { percent, delay: 0 }.outcome(worst_case)])
  var run = World { budgets: [worst_case * worst_cases], options: [reported] }.start()
  run.play(last_reported)
  run.world.options[0] = cycle([worst_case], [Kind { percent, delay: none }.outcome(worst_case)])
  run.finish()
  expect run.offers_by_block().all(offers => offers > 0)
}

// Only an overdue ticket should count as its worst case. If these tickets did, they'd look a
// hundred times as costly as they are, and the price would rise for no reason.
test "reports that only come at uneven times don't hold offers back" {
  var rng = random.new(each(0..3))
  uneven = play_alone(100_000, job(delays: List.filled_by(10_000, _ => rng.below(41))))
  even = play_alone(100_000, job(delays: [20]))
  expect uneven.offers() > even.offers() * 97 / 100
}

test "units go to a reliable option, and not to one that only looks cheaper as its jobs hang" {
  run = World { budgets: [100_000], options: [job_that_hangs(), sale([20])] }.play()

  // The reliable one alone would get 5,000 offers.
  expect run.offers_of(1) > 4000
}
