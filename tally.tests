import random

fn tally_of(values: [F64]) -> Tally {
  var tally = Tally()
  for value in values { tally.add(value) }
  tally
}

expect Tally().mean() is none and Tally().lower_bound(9.0) is none
expect tally_of([0.0, 0.0]).mean() == 0.0 and tally_of([0.0, 0.0]).lower_bound(9.0) == 0.0

test "the mean and the variance are the plain ones" (first: i8, rest: List<i8>) {
  values = [F64(first)] + rest.map(value => F64(value))
  mean = values.sum() / F64(values.size)
  variance = values.sum(value => (value - mean) * (value - mean)) / F64(values.size)

  tally = tally_of(values)
  expect tally.mean() is some(found) and (found - mean).abs() < 1e-9
  expect ((tally.sampling_error(0.5) * tally.peak).powi(2) - variance).abs() < 1e-6
  expect (tally.deviation().powi(2) - variance).abs() < 1e-6
}

test "adding a value many times at once is like adding each" (
  values: List<i8>,
  times: u8,
  value: i8,
) {
  before = values.map(earlier => F64(earlier))
  at_once = tally_of(before).plus(times, F64(value))
  singly = tally_of(before + List.filled(times, F64(value)))
  expect at_once.count == singly.count and at_once.peak == singly.peak
  expect (at_once.sum - singly.sum).abs() < 1e-9
  expect (at_once.sum_of_squares - singly.sum_of_squares).abs() < 1e-9
}

test "evening out keeps the count and the mean, and leaves no spread" {
  expect tally_of([0.0, -8.0, 0.0, 0.0]).evened_out() == tally_of([-2.0, -2.0, -2.0, -2.0])
  expect Tally().evened_out() == Tally()
}

test "the largest and smallest floats give finite bounds" {
  most = F64.max_value()
  tally = tally_of([5e-324, most, most, -most, most])
  expect tally.mean() is some(mean) and (mean / most - 0.4).abs() < 1e-9
  expect tally.upper_bound(most, doubt(5.0, 100.0)).is_finite()
}

test "the bounds close in on the true mean from either side" {
  var rng = random.new(each(0..5)), tally = Tally()
  for _ in 0..10_000 {
    tally.add(if rng.chance(0.3) { 10.0 } else { 0.0 })
  }

  expect 0.3 < tally.upper_bound(10.0, doubt(10_000.0, 1e6)) < 0.33
  expect tally.lower_bound(doubt(10_000.0, 1e6)) is some(low) and 2.7 < low < 3.0
}

test "doubt grows while an option is left alone, and shrinks with its samples" {
  tally = tally_of([1.0, 0.0])
  expect tally.upper_bound(1.0, doubt(2.0, 1000.0)) > tally.upper_bound(1.0, doubt(2.0, 10.0))
  expect tally.upper_bound(1.0, doubt(5.0, 10.0)) < tally.upper_bound(1.0, doubt(2.0, 10.0))
}
