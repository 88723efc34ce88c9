// Readings that count together, taken by themselves: one reading, or a burst.
import ./mean { Mean }

// The total is the sum of their evidence for one side. Each reading of a burst is far on that side,
// so adds to it, and it's the total that they'd give a Side that began at zero.
pub type Stretch { pub readonly total: F64, pub readonly readings: Mean }

pub fn Stretch.new() -> Stretch { Stretch { total: 0.0, readings: Mean.new() } }

pub fn Stretch.add(edit self, value: F64, evidence: F64) {
  require @readings.count < Int.max_value()

  @total += evidence
  @readings.add(value)
}
