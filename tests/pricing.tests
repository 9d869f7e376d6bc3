// Checks the prices and the resource that binds after any history, as a user sees them.

import bandit { Bandit, Choice, Decision }
import ./histories { Change, Position, Reward, Turn, WorstCase, plan_of, play_turns }

type Budget = Int where 0 <= it <= 200
type SpareRounds = Int where 2 <= it <= 500

// One round, with its Settlement or with a Change before it.
type Step = wait | report(Reward, Bool, Bool) | cancel | leave(Position, Budget)

fn Step.turn(self) -> Turn {
  match self {
    :wait => Turn {}
    :report(reward, uses_a, uses_b) => Turn { settlement: :report(reward, uses_a, uses_b) }
    :cancel => Turn { settlement: :cancel }
    :leave(resource, remaining) => Turn { change: Change { resource, remaining } }
  }
}

// A history of single rounds, which give no lists.
data StepHistory {
  budgets: (Budget, Budget),
  worst_cases: List<(WorstCase, WorstCase)>,
  steps: List<Step>,
  spare_rounds: SpareRounds,
}

// Plays a round for each step, and shows `check` the bandit and its decision. The first resource
// starts with `spoiled` extra units, which are written off at once.
fn StepHistory.play(self, check: fn(Bandit, Decision), spoiled: Int = 0) -> Bandit {
  budgets = (@budgets.0 + spoiled, Int(@budgets.1))
  var shop = Bandit(plan_of(@steps.size + @spare_rounds, budgets, @worst_cases))
  shop.write_off([spoiled, 0])
  play_turns(edit shop, @steps.map(step => step.turn()), (edit playing, _) => {
    decision = playing.choose()
    check(playing, decision)
    decision
  })

  shop
}

fn check_binding(shop: Bandit, decision: Decision) {
  // What's named when nothing fits is proved.
  if decision.choice == :pass(:nothing_fits) { return }

  worths = [0, 1].map(at => shop.prices()[at] * F64(shop.plan.resources[at].budget))
  most = max(worths[0], worths[1])
  named = shop.plan.resources.find_where(resource => resource.name == decision.binding)
  if most > 0.0 {
    expect named is some(at) and worths[at] >= most * (1.0 - 1e-12)
  } else if named is some(at) {
    expect shop.plan.options.any(option => option.worst_case[at] > shop.balances()[at].remaining)
  }
}

test "the resource that binds is the one that's worth most at the prices shown" (
  history: StepHistory,
) {
  _ = history.play(check_binding)
}

// Whether more of the resource could pay, as far as anyone knows from the estimates.
fn Bandit.could_use_more_of(self, at: Int) -> Bool {
  estimates = @estimates()
  for option, estimate in estimates {
    if @plan.options[option].worst_case[at] <= @balances()[at].remaining { continue }
    known = estimate else return true
    if known.reward > 0.0 and estimates.all(other => (other?.reward else 0.0) <= known.reward) {
      return true
    }
  }

  false
}

test "a resource that can't be used again has no price, and only binds if more of it could pay" (
  history: StepHistory,
) {
  _ = history.play((shop, decision) => {
    unspent = shop.balances().map(balance => balance.budget - balance.spent)
    possible =
      shop.plan.options.filter(option => [0, 1].all(at => option.worst_case[at] <= unspent[at]))
    for at, resource in shop.plan.resources {
      if possible.any(option => option.worst_case[at] > 0) { continue }
      expect shop.prices()[at] == 0.0
      if decision.binding == resource.name and decision.choice != :pass(:nothing_fits) {
        expect shop.could_use_more_of(at)
      }
    }
  })
}

test "the prices keep up with the pace while every option looks like a loss" {
  history = StepHistory {
    budgets: (100, 0),
    worst_cases: [(10, 0)],
    steps: List.filled(300, Step.report(-1, true, false)),
    spare_rounds: 2,
  }

  expect history.play(check_binding).prices() == [0.0, 0.0]
}

type Loss = Int where 1 <= it <= 20

test "having used more of a resource never makes it cheaper" (history: StepHistory, loss: Loss) {
  var thrifty = history.play((_, _) => {})
  at = each(0, 1)

  // Prices are measured against the best option on offer, so the same ones have to fit in both.
  room = thrifty.balances()[at].remaining - loss
  if room < 0 or thrifty.plan.options.any(option => option.worst_case[at] > room) { return }

  var wasteful = copy thrifty
  wasteful.write_off([0, 1].map(resource => if resource == at { loss } else { 0 }))
  _ = thrifty.choose()
  _ = wasteful.choose()
  expect wasteful.prices()[at] >= thrifty.prices()[at]

  // The other resource's pace only depends on this one through an option that needs both, and that
  // could run short of this one before the end.
  is_linked = thrifty.plan.options.any(option => {
    option.worst_case[1 - at] > 0 and option.worst_case[at] * history.spare_rounds > room
  })

  expect is_linked or wasteful.prices()[1 - at] == thrifty.prices()[1 - at]
}

type Doublings = Int where 10 <= it <= 62

test "how much was spent long ago makes no difference to the choices or the prices" (
  history: StepHistory,
  doublings: Doublings,
) {
  var small = List<(Choice, List<F64>)>(), large = List<(Choice, List<F64>)>()
  _ = history.play((shop, decision) => small.push((decision.choice, copy shop.prices())), 512)
  _ = history.play(
    (shop, decision) => large.push((decision.choice, copy shop.prices())),
    1 << doublings,
  )
  expect small == large
}

test "what was spent just before a cut makes no difference once the budget is raised again" {
  steps: List<Step> = [:leave(0, 2), :wait, :wait, :wait, :wait, :wait, :leave(0, 179)]
  history = StepHistory { budgets: (22, 0), worst_cases: [(2, 0)], steps, spare_rounds: 2 }
  expect history.play((_, _) => {}, 512).prices() == history.play((_, _) => {}, 1024).prices()
}

test "a write-off isn't lost among the units that overdue tickets give back" {
  nothing = Step.report(0, false, false)
  steps: List<Step> = [
    :wait,
    nothing,
    nothing,
    :wait,
    :wait,
    nothing,
    nothing,
    :cancel,
    nothing,
    :wait,
    :wait,
    :report(1, false, false),
    :cancel,
    :wait,
    nothing,
    :wait,
    :wait,
    :wait,
    :cancel,
    :cancel,
    :wait,
    nothing,
    nothing,
    :cancel,
  ]
  history = StepHistory {
    budgets: (0, 24),
    worst_cases: [(0, 4), (0, 2), (0, 0), (0, 0), (0, 0), (0, 0)],
    steps,
    spare_rounds: 2,
  }

  var thrifty = history.play((_, _) => {}), wasteful = copy thrifty
  wasteful.write_off([0, 1])
  _ = thrifty.choose()
  _ = wasteful.choose()
  expect wasteful.prices()[1] >= thrifty.prices()[1]
}
