// Learns the level and the noise of some readings without storing them.
import ./mean { Mean }

// This is Welford's method. A plain sum of squares would lose small noise on a large level.
pub type WarmUp { pub readonly mean: Mean, pub readonly squared_deviations: F64 }
  claim if @mean.count == 0 { identical(@squared_deviations, 0.0) }

pub fn WarmUp.new() -> WarmUp { WarmUp { mean: Mean.new(), squared_deviations: 0.0 } }

pub fn WarmUp.of(values: [F64]) -> WarmUp {
  claim never panics
  claim terminates
  claim result.count() == values.size

  var warm_up = WarmUp.new()
  for value in values { warm_up.add(value) }

  warm_up
}

pub fn WarmUp.count(self) -> Int { @mean.count }

pub fn WarmUp.add(edit self, value: F64) {
  require @count() < Int.max_value()

  if @count() > 0 {
    deviation = @mean.deviation_of(value)
    earlier = F64(@count())
    @squared_deviations += deviation * deviation * earlier / (earlier + 1.0)
  }

  @mean.add(value)
}

// The sample standard deviation.
pub fn WarmUp.noise(self) -> F64 {
  require @count() >= 2

  (@squared_deviations / F64(@count() - 1)).sqrt()
}
