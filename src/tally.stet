// Some readings, with the total of their evidence for one side. A side keeps a tally of its run,
// and a burst keeps one of its own readings.
import ./mean { Mean }

pub type Tally { pub readonly total: F64, pub readonly mean: Mean }

pub fn Tally.new() -> Tally { Tally { total: 0.0, mean: Mean.new() } }

pub fn Tally.count(self) -> Int { @mean.count }

pub fn Tally.add(edit self, value: F64, evidence: F64) {
  require @count() < Int.max_value()

  @total += evidence
  @mean.add(value)
}

// What the tally has to be with one more reading.
pub spec fn Tally.plus(self, value: F64, evidence: F64) -> Tally {
  require @mean.count < Int.max_value()

  Tally { total: @total + evidence, mean: @mean.plus(value) }
}
