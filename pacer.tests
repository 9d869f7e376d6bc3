// Starts the given round of 100, with a budget of 1000 and so a pace of 10.
fn Pacer.advance(edit self, round: Int, used: F64) {
  progress = Progress { used, usable: 1000.0 - used, least_use: 1.0, largest_use: 20.0 }
  @start_round(progress, 100 - round)
}

test "the price rises while use is too fast, and falls to nothing when it stops" {
  var pacer = Pacer()
  pacer.advance(0, 0.0)
  for round in 1..=10 {
    before = pacer.price
    pacer.advance(round, 20.0 * F64(round))
    expect pacer.price > before
  }

  for round in 11..=30 {
    before = pacer.price
    pacer.advance(round, 200.0)
    expect pacer.price < before or before == 0.0
  }

  expect pacer.price == 0.0
}

test "a resource that keeps within its pace has no price, even after one busy round" {
  var pacer = Pacer()
  for round in 0..100 {
    pacer.advance(round, 8.0 * F64(round) + if round >= 50 { 30.0 } else { 0.0 })
    expect pacer.price == 0.0
  }
}

test "a sudden huge use moves the pressure by no more than the gain" {
  var pacer = Pacer()
  pacer.note_use(1.0)
  pacer.advance(0, 0.0)
  pacer.advance(1, 999.0)
  expect 0.0 < pacer.pressure <= gain
}
