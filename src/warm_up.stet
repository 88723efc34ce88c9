// Learns the level and the noise of some readings without storing them.

// This is Welford's method. A plain sum of squares would lose small noise on a large level.
pub type WarmUp {
  pub readonly count: Int,
  pub readonly mean: F64,
  pub readonly squared_deviations: F64,
} where count >= 0
  claim if @count == 0 {
    identical(@mean, 0.0) and identical(@squared_deviations, 0.0)
  }

pub fn WarmUp.new() -> WarmUp { WarmUp { count: 0, mean: 0.0, squared_deviations: 0.0 } }

pub fn WarmUp.add(edit self, value: F64) {
  deviation = value - @mean
  @count += 1
  @mean += deviation / F64(@count)
  @squared_deviations += deviation * (value - @mean)
}

// The sample standard deviation.
pub fn WarmUp.noise(self) -> F64 {
  require @count >= 2

  (@squared_deviations / F64(@count - 1)).sqrt()
}
