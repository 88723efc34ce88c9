// One side's cumulative sum, and the run of readings that has kept it above zero.
import ./mean { Mean }

pub type Side {
  pub readonly total: F64,
  // The position of the first reading after the total was last zero. It means nothing while the
  // total is zero.
  pub readonly start: Int,
  // The readings that have been added since the total was last zero.
  pub readonly run: Mean,
}
  claim (@run.count == 0 and identical(@total, 0.0)) or (@run.count > 0 and @total > 0.0)

pub fn Side.new() -> Side { Side { total: 0.0, start: 0, run: Mean.new() } }

// Adds a reading's evidence, which is negative if it speaks against a shift. A total that's within
// the margin of zero becomes zero.
pub fn Side.add(edit self, value: F64, evidence: F64, position: Int, margin: F64) {
  require @run.count < Int.max_value()
  proved require margin >= 0.0

  total = @total + evidence
  if total > margin {
    if @run.count == 0 { @start = position }
    @total = total
    @run.add(value)
  } else {
    self = Side.new()
  }
}
