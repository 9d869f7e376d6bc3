// Compares the books with a plain history of the offers, which is added up again at each step.

import bandit {
  Balance, Bandit, Decision, NoRoundsLeft, Option, Plan, Resource, Ticket, UnknownOption,
}

// Small amounts make exact fits and empty budgets common.
type Budget = Int where 0 <= it <= 30
type WorstCase = Int where 0 <= it <= 6
type Amount = Int where -1 <= it <= 4
type TicketNumber = Int where -1 <= it <= 5
type Position = Int where -1 <= it <= 4
type NewBudget = Int where -1 <= it <= 30
type Rounds = Int where 0 <= it <= 20

type Step =
  | choose
  | choose_thrice
  | choose_among(List<Position>)
  | choose_by_bits(u8)
  | report(TicketNumber, F64, Amount, Amount)
  | cancel(TicketNumber)
  | write_off(Amount, Amount)
  | set_budget(Position, NewBudget)

// `used` is none while the offer is pending.
data Entry { ticket: Ticket, worst_case: List<Int>, used: List<Int>? = none }

data Model {
  plan: Plan,
  played: Int = 0,
  offers: List<Entry> = [],
  written_off: List<Int> = [0, 0],
}

fn Model.balance(self, at: Int) -> Balance {
  budget = @plan.resources[at].budget
  spent =
    @written_off[at] + @offers.sum(entry => if entry.used is some(used) { used[at] } else { 0 })
  reserved = @offers.sum(entry => if entry.used is none { entry.worst_case[at] } else { 0 })
  Balance { budget, spent, reserved, remaining: budget - spent - reserved }
}

fn Model.has_room_for(self, units: [Int]) -> Bool {
  [0, 1].all(at => 0 <= units[at] <= @balance(at).remaining)
}

fn Model.settle(edit self, ticket: Ticket, used: [Int]) -> Bool {
  edit entry = @offers.first_where(entry => entry.ticket == ticket) else return false
  if entry.used is not none { return false }
  if not [0, 1].all(at => 0 <= used[at] <= entry.worst_case[at]) { return false }
  entry.used = copy used
  true
}

fn Model.set_budget(edit self, at: Int, budget: Int) -> Bool {
  if not 0 <= at < 2 or budget < @balance(at).spent + @balance(at).reserved { return false }
  @plan.resources[at].budget = budget
  true
}

fn play(edit real: Bandit, list: List<Int>?) -> Decision {
  if list is some(available) { real.choose_among(available) } else { real.choose() }
}

fn check_choice(edit real: Bandit, edit model: Model, list: List<Int>? = none) {
  if model.played == model.plan.rounds {
    expect play(edit real, list) fails NoRoundsLeft {}
    return
  }

  positions = List.filled_by(model.plan.options.size, option => option)
  available = list else positions
  if available.first_where(position => not positions.has(position)) is some(first) {
    expect play(edit real, list) fails UnknownOption { position } and position == first
    return
  }

  model.played += 1
  decision = play(edit real, list)
  listed = positions.filter(at => available.has(at)).map(at => model.plan.options[at])
  anything_fits = listed.any(option => model.has_room_for(option.worst_case))
  expect (decision.choice == :pass(:nothing_fits)) == not anything_fits
  if not anything_fits {
    kept_out =
      [0, 1].map(at => listed.count(option => option.worst_case[at] > model.balance(at).remaining))
    named: Text? = if listed.is_empty() {
      none
    } else if kept_out[1] > kept_out[0] {
      "b"
    } else {
      "a"
    }

    expect decision.binding == named
  }

  if decision.choice is :offer(offer) {
    worst_case = model.plan.options[offer.option].worst_case
    expect available.has(offer.option) and model.has_room_for(worst_case)
    expect model.offers.all(entry => entry.ticket != offer.ticket)
    model.offers.push(Entry { ticket: offer.ticket, worst_case })
  }
}

fn is_accepted<E>(call: fn() fails E) -> Bool {
  call() catch _ { return false }
  true
}

test "the books agree with the history of offers" (
  rounds: Rounds,
  budgets: (Budget, Budget),
  worst_cases: List<(WorstCase, WorstCase)>,
  steps: List<Step>,
) {
  plan = Plan {
    rounds,
    resources: [
      Resource { name: "a", budget: budgets.0 },
      Resource { name: "b", budget: budgets.1 },
    ],
    options: worst_cases.map(((a, b)) => Option { name: "option", worst_case: [a, b] }),
  }

  var real = Bandit(plan), model = Model { plan }
  for step in steps {
    match step {
      :choose => check_choice(edit real, edit model)
      :choose_thrice => for _ in 0..3 { check_choice(edit real, edit model) }
      :choose_among(list) => check_choice(edit real, edit model, list.map(at => Int(at)))
      // Most long lists of positions are refused, and these never are.
      :choose_by_bits(bits) => {
        positions = List.filled_by(plan.options.size, option => option)
        check_choice(edit real, edit model, positions.filter(at => (bits >> (at % 8)) % 2 == 1))
      }
      :report(number, reward, a, b) => {
        ticket = Ticket { number }
        is_valid = reward.is_finite() and model.settle(ticket, [a, b])
        expect is_accepted(() => real.report(ticket, reward, [a, b])) == is_valid
      }
      :cancel(number) => {
        ticket = Ticket { number }
        expect is_accepted(() => real.cancel(ticket)) == model.settle(ticket, [0, 0])
      }
      :write_off(a, b) => {
        is_valid = model.has_room_for([a, b])
        expect is_accepted(() => real.write_off([a, b])) == is_valid
        if is_valid {
          model.written_off = [model.written_off[0] + a, model.written_off[1] + b]
        }
      }
      :set_budget(at, budget) => {
        before = copy real
        expect is_accepted(() => real.set_budget(at, budget)) == model.set_budget(at, budget)
        expect real.prices() == before.prices() and real.estimates() == before.estimates()
      }
    }

    expect real.balances() == [model.balance(0), model.balance(1)] and real.plan == model.plan
    expect real.rounds_left == rounds - model.played
  }
}

// A share of 255 uses the whole worst case.
test "amounts and rewards of any size leave the prices and estimates finite" (
  budget: Int,
  worst_cases: List<Int>,
  outcomes: List<(F64, u8, Int?)>,
  spare_rounds: Size,
) {
  plan = Plan {
    rounds: outcomes.size + spare_rounds,
    largest_reward: each(0.0, 5e-324, F64.max_value()),
    resources: [Resource { name: "a", budget: budget & Int.max_value() }],
    options: worst_cases.map(units => Option {
      name: "option",
      worst_case: [units & Int.max_value()],
    }),
  }

  var real = Bandit(plan)
  for (reward, share, new_budget) in outcomes {
    if new_budget is some(units) {
      balance = real.balances()[0]
      real.set_budget(0, max(units & Int.max_value(), balance.spent + balance.reserved))
    }

    if real.choose().choice is :offer(offer) and reward.is_finite() {
      worst = plan.options[offer.option].worst_case[0]
      real.report(offer.ticket, reward, [
        worst.mul_div(share, 255, :half_even) else panic("it's at most the worst case"),
      ])
    }

    expect 0.0 <= real.prices()[0] <= F64.max_value()
    expect real.estimates().all(estimate => (estimate?.reward else 0.0).is_finite())
  }
}
