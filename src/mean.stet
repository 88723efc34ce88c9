// The mean of some readings, without storing them.

// It adds up how far each reading is from the first. A plain sum or a running mean would round away
// small differences on a large level.
pub type Mean { pub readonly count: Int, pub readonly first: F64, pub readonly offsets: F64 }
  where count >= 0
  claim if @count == 0 { identical(@first, 0.0) and identical(@offsets, 0.0) }

pub fn Mean.new() -> Mean { Mean { count: 0, first: 0.0, offsets: 0.0 } }

// Each caller passes this `require` on, up to Detector.add, which knows that no count is above the
// position. Without them, a program that imports the package can't prove that a search never
// panics.
pub fn Mean.add(edit self, value: F64) {
  require @count < Int.max_value()

  if @count == 0 { @first = value }
  @count += 1
  @offsets += value - @first
}

pub fn Mean.level(self) -> F64 {
  require @count > 0

  @first + @offsets / F64(@count)
}

// This is more precise than subtracting the level, which has been rounded.
pub fn Mean.deviation_of(self, value: F64) -> F64 {
  require @count > 0

  value - @first - @offsets / F64(@count)
}

// What the mean has to be with one more reading.
pub spec fn Mean.plus(self, value: F64) -> Mean {
  require @count < Int.max_value()

  first = if @count == 0 { value } else { @first }
  Mean { count: @count + 1, first, offsets: @offsets + (value - first) }
}
