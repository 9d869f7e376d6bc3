// With a budget of 1000 for 100 rounds, the pace is 10.
fn having_spent(spent: Int) -> Progress {
  Progress {
    spent,
    pending_use: 0.0,
    usable: F64(1000 - spent),
    least_use: 1.0,
    largest_use: 20.0,
    peak_use: 20.0,
  }
}

fn Pacer.advance(edit self, round: Int, spent: Int) {
  @start_round(having_spent(spent), 100 - round)
}

test "the price rises while use is too fast, and falls to nothing when it stops" {
  var pacer = Pacer()
  pacer.advance(0, 0)
  for round in 1..=10 {
    before = pacer.price
    pacer.advance(round, 20 * round)
    expect pacer.price > before
  }

  for round in 11..=30 {
    before = pacer.price
    pacer.advance(round, 200)
    expect pacer.price < before or before == 0.0
  }

  expect pacer.price == 0.0
}

test "a resource that keeps within its pace has no price, even after one busy round" {
  var pacer = Pacer()
  for round in 0..100 {
    pacer.advance(round, 8 * round + if round >= 50 { 30 } else { 0 })
    expect pacer.price == 0.0
  }
}

test "a sudden huge use moves the pressure by no more than the gain" {
  var pacer = Pacer()
  pacer.note_use(1.0)
  pacer.advance(0, 0)
  pacer.advance(1, 999)
  expect 0.0 < pacer.pressure <= gain
}

// In thousandths. The highest pressure is about 46, where uses run from 1 to the largest Int.
type Pressure = Int where -500 <= it <= 50_000

test "more pressure means a higher price, once it's above zero" (a: Pressure, b: Pressure) {
  largest_use = each(1.0, 20.0, F64(Int.max_value()))
  low = price_at(F64(min(a, b)) / 1000.0, largest_use)
  high = price_at(F64(max(a, b)) / 1000.0, largest_use)
  expect 0.0 <= low <= high
  expect (high > 0.0) == (max(a, b) > 0)
  expect (high > low) == (a != b and max(a, b) > 0)
}

test "the pace shares what's usable evenly among the rounds that are left" {
  var pacer = Pacer()
  pacer.advance(96, 200)
  expect pacer.pace == 200.0
}

test "a long quiet spell doesn't excuse a long busy one" {
  var pacer = Pacer()
  for round in 0..50 { pacer.advance(round, 0) }
  for round in 50..60 { pacer.advance(round, 50 * (round - 49)) }
  expect pacer.price > 0.0
}

test "a long busy spell raises the price enough to stop the least use, and not far beyond" {
  var pacer = Pacer()
  for round in 0..50 { pacer.advance(round, 20 * round) }
  expect 1.0 < pacer.price < 10.0
}

test "choices that use none of a resource don't count toward its typical use" {
  var pacer = Pacer()
  pacer.note_use(100.0)
  before = pacer
  pacer.note_use(0.0)
  expect pacer == before and pacer.typical_use() == 100.0
}

test "once huge uses are limited, they weigh no more than if they'd been small" {
  var limited = Pacer(), small = Pacer()
  limited.note_use(1024.0)
  limited.limit_typical_use(2.0)
  small.note_use(2.0)
  expect limited == small

  limited.limit_typical_use(3.0)
  expect limited == small
}

test "a round that a change of budget has counted isn't counted again" {
  var revised = Pacer()
  revised.advance(0, 0)
  var plain = copy revised
  revised.carry_on(having_spent(30), cut: 0)
  counted = revised.pressure

  revised.advance(1, 30)
  plain.advance(1, 30)
  expect counted > 0.0 and revised.pressure == counted and revised == plain
}

test "units that were taken at the upper limit only let pressure out if no ticket was overdue" {
  overdue_worst_case = each<F64?>(none, 20.0)
  var pacer = Pacer(), progress = Progress { ..having_spent(0), overdue_worst_case }
  for round in 0..40 {
    progress.pending_use = 100.0 * F64(round)
    pacer.start_round(progress, 10_000)
  }

  expect pacer.pressure == highest_pressure(progress)
  progress.pending_use -= 100.0
  pacer.start_round(progress, 10_000)
  let_out = highest_pressure(progress) - pacer.pressure
  expect if overdue_worst_case is none { let_out > 0.5 } else { let_out < 0.01 }
}
