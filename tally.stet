// A running summary of some observed numbers, with optimistic bounds on their true mean.

must only panic explicitly

// The sums are in multiples of the peak, so that no finite observation can overflow them.
pub type Tally {
  pub readonly count: Int = 0,
  // The largest magnitude that has been observed.
  pub readonly peak: F64 = 0.0,
  sum: F64 = 0.0,
  sum_of_squares: F64 = 0.0,
}

pub fn Tally.new() -> Tally { Tally {} }

// The value has to be finite.
pub fn Tally.add(edit self, value: F64) {
  claim @count == old @count + 1

  @add_repeatedly(1, value)
}

// The tally as it would be with this many more observations of the value.
pub fn Tally.plus(self, times: Size, value: F64) -> Tally {
  var tally = self
  if times > 0 { tally.add_repeatedly(times, value) }
  tally
}

// The tally as it would be if every observation had been the mean.
pub fn Tally.evened_out(self) -> Tally {
  var tally = Tally()
  if @mean() is some(mean) { tally.add_repeatedly(@count, mean) }
  tally
}

fn Tally.add_repeatedly(edit self, times: Int, value: F64) {
  @count = @count.checked_add(times) else panic("a count is at most the number of rounds")
  if value == 0.0 { return }
  if value.abs() > @peak {
    shrink = @peak / value.abs()
    @sum *= shrink
    @sum_of_squares *= shrink * shrink
    @peak = value.abs()
  }

  relative = value / @peak
  @sum += F64(times) * relative
  @sum_of_squares += F64(times) * relative * relative
}

pub fn Tally.mean(self) -> F64? {
  if @count == 0 { none } else { @sum / F64(@count) * @peak }
}

pub fn Tally.deviation(self) -> F64 { @variance().sqrt() * @peak }

// The highest that the true mean could plausibly be, in multiples of `scale`, which stands for the
// largest value that might turn up and is at least the peak. The weight comes from `doubt`.
pub fn Tally.upper_bound(self, scale: F64, weight: F64) -> F64 {
  (@mean() else 0.0) / scale + @sampling_error(weight) * (@peak / scale) + weight
}

// The lowest that the true mean could plausibly be, for values that are never negative. It
// approaches zero without reaching it, since no price could hold back an option that looked free.
pub fn Tally.lower_bound(self, weight: F64) -> F64? {
  mean = try @mean()
  if mean == 0.0 { return 0.0 }
  margin = (@sampling_error(weight) + weight) * @peak
  mean * (mean / (mean + margin))
}

// The variance term of an empirical Bernstein bound, in multiples of the peak.
fn Tally.sampling_error(self, weight: F64) -> F64 { (2.0 * @variance() * weight).sqrt() }

// In multiples of the peak's square.
fn Tally.variance(self) -> F64 {
  if @count == 0 { return 0.0 }
  mean = @sum / F64(@count)

  // Rounding can take a variance of zero just below it.
  max(@sum_of_squares / F64(@count) - mean * mean, 0.0)
}

// How much benefit of the doubt an option gets, when it has had `samples` of all the `trials`. It
// grows while the option is left alone, so that early bad luck isn't final. No samples count as
// half of one, which puts an untried option ahead of the rest.
pub fn doubt(samples: F64, trials: F64) -> F64 {
  counted = max(samples, 0.5)
  (max(trials, 1.0) / counted).log1p() / counted
}
