// Which readings are held, set aside or counted after a warm-up.
part of cusum

// Far readings in a row, on one side of the baseline, that are too few so far to be a real jump.
type Burst {
  direction: Direction,
  held: List<Int>,
  // The evidence as it will be if they turn out to count.
  if_real: Watch,
  // The readings by themselves. Each is far on this side, and so adds to the total, which makes
  // that the total that they'd give a Side that began at zero.
  tally: Tally,
}

fn Burst.has_room(self) -> Bool { @if_real.has_room() and @tally.count() < Int.max_value() }

fn Burst.add(edit self, reading: Reading, smallest_shift: F64) {
  require @has_room()
  proved require smallest_shift >= min_shift

  @held.push(reading.position)
  @if_real.count(reading.value, reading.position, smallest_shift)
  @tally.add(reading.value, @if_real.evidence(reading.value, @direction, smallest_shift))
}

// What's true of a burst that's being held against this watch, before that position.
spec fn Burst.fits(self, watch: Watch, settings: Settings, position: Int) -> Bool {
  other_side = if @direction == :up { @if_real.down } else { @if_real.up }
  settings.wild is some(wild)
    and 1 <= @held.size <= wild.longest_burst
    and @tally.count() == @held.size
    and watch.jump != @direction
    and identical(@if_real.baseline, watch.baseline)
    and @if_real.up.run.count() <= position
    and @if_real.down.run.count() <= position
    and not settings.crosses(other_side.run.total, watch.baseline.limit)
}

// Ends the burst, if there is one, and returns the positions that this sets aside.
fn end(edit burst: Burst?) -> List<Int> {
  if burst.take() is some(ended) { ended.held } else { [] }
}

type Fate =
  | held
  // It's to be counted. These are any held readings that count with it, which are now in the watch.
  | counts_with(Tally)

// Decides what becomes of a reading after the warm-up, and of any that are held. `side` is the side
// of the baseline that the reading is far on, if any.
fn hold(
  edit burst: Burst?,
  edit watch: Watch,
  edit set_aside: List<Int>,
  reading: Reading,
  side: Direction?,
  settings: Settings,
) -> Fate {
  require watch.has_room()
  require if burst is some(earlier) { earlier.has_room() }
  proved require settings.are_good()

  var burst_tally = Tally.new()
  wild = settings.wild else return :counts_with(burst_tally)
  if burst is some(earlier) and side != earlier.direction { set_aside = end(edit burst) }

  // Holding a reading leaves the watch alone, even its jump, so that one that's set aside has no
  // more effect than a missing one.
  if side is some(direction) and side != watch.jump {
    edit longer = burst else {
      var first = Burst { direction, held: [], if_real: watch, tally: Tally.new() }
      first.add(reading, settings.smallest_shift)
      burst = first
      return :held
    }

    if longer.held.size < wild.longest_burst {
      longer.add(reading, settings.smallest_shift)
      return :held
    }

    (watch, burst_tally) = (longer.if_real, longer.tally)
    burst = none
  }

  watch.jump = side
  :counts_with(burst_tally)
}
