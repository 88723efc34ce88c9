// One side's cumulative sum: the run of readings that has kept its total above zero.
import ./tally { Tally }

pub type Side {
  // The position of the first reading after the total was last zero. It means nothing while the
  // total is zero.
  pub readonly start: Int,
  // The readings that have been added since then, and the total.
  pub readonly run: Tally,
}
  claim if @run.count() == 0 { identical(@run.total, 0.0) } else { @run.total > 0.0 }

pub fn Side.new() -> Side { Side { start: 0, run: Tally.new() } }

// Adds a reading's evidence, which is negative if it speaks against a shift. A total that's within
// the margin of zero becomes zero.
pub fn Side.add(edit self, value: F64, evidence: F64, position: Int, margin: F64) {
  require @run.count() < Int.max_value()
  proved require margin >= 0.0

  if @run.total + evidence > margin {
    if @run.count() == 0 { @start = position }
    @run.add(value, evidence)
  } else {
    self = Side.new()
  }
}
