// Which readings are held, set aside or counted after a warm-up.
part of cusum

// Far readings in a row, on one side of the baseline, that are too few so far to be a real jump.
type Burst {
  direction: Direction,
  held: List<Int>,
  // The evidence as it will be if they turn out to count.
  if_real: Watch,
  // The readings by themselves. Each is far on this side, and so adds to the total, which makes
  // that the total that they'd give a Side that began at zero.
  tally: Tally,
}

fn Burst.has_room(self) -> Bool { @if_real.has_room() and @tally.count() < Int.max_value() }

fn Burst.add(edit self, reading: Reading, leeway: Leeway) {
  require @has_room()

  @held.push(reading.position)
  @if_real.count(reading, leeway)
  @tally.add(reading.value, @if_real.evidence(reading.value, @direction, leeway))
}

// What's true of a burst that's being held against this watch, before that position.
spec fn Burst.fits(self, watch: Watch, settings: Settings, position: Int) -> Bool {
  other_side = if @direction == :up { @if_real.down } else { @if_real.up }
  settings.wild is some(wild)
    and 1 <= @held.size <= wild.longest_burst
    and @tally.count() == @held.size
    and watch.jump != @direction
    and identical(@if_real.baseline, watch.baseline)
    and @if_real.up.run.count() <= position
    and @if_real.down.run.count() <= position
    and not settings.crosses(other_side.run.total, watch.baseline.limit)
}

// A watch, and the burst that's being kept from it, if any.
type Screen { watch: Watch, burst: Burst? }

fn Screen.new(baseline: Baseline) -> Screen { Screen { watch: Watch.new(baseline), burst: none } }

// What's true of a screen between calls, when the next reading will have this position.
spec fn Screen.fits(self, settings: Settings, position: Int) -> Bool {
  limit = @watch.baseline.limit
  @watch.up.run.count() <= position
    and @watch.down.run.count() <= position
    and not settings.crosses(@watch.up.run.total, limit)
    and not settings.crosses(@watch.down.run.total, limit)
    and (settings.wild is not none or @watch.jump is none)
    and if @burst is some(burst) { burst.fits(@watch, settings, position) }
}

// Takes a reading, and returns the alarm that it raises, if any. If it ends a burst, that's listed
// in `set_aside`, which is a parameter so that the other readings have no list to return. It's
// inline for speed.
inline fn Screen.add(
  edit self,
  reading: Reading,
  settings: Settings,
  leeway: Leeway,
  edit set_aside: List<Int>,
) -> Alarm? {
  require @watch.has_room()
  require if @burst is some(burst) { burst.has_room() }
  proved require not (@watch.baseline.limit < 0.0)
  proved require if @burst is some(burst) { identical(burst.if_real.baseline, @watch.baseline) }

  // Most readings leave the rule for bursts nothing to do, and skipping that call saves time.
  if settings.wild is some(wild) {
    side = settings.far_side(reading.value, @watch.baseline.level, leeway.margin)
    if @burst is not none or side != @watch.jump {
      return @hold_or_count(reading, side, wild.longest_burst, leeway, edit set_aside)
    }
  }

  @watch.add(reading, Tally.new(), leeway)
}

// This is the rule for bursts. `side` is the side of the baseline that the reading is far on, if
// any.
fn Screen.hold_or_count(
  edit self,
  reading: Reading,
  side: Direction?,
  longest_burst: Int,
  leeway: Leeway,
  edit set_aside: List<Int>,
) -> Alarm? {
  require @watch.has_room()
  require if @burst is some(burst) { burst.has_room() }
  proved require not (@watch.baseline.limit < 0.0)
  proved require if @burst is some(burst) { identical(burst.if_real.baseline, @watch.baseline) }

  if @burst is some(burst) and side != burst.direction { set_aside = @end_burst() }

  // Holding a reading leaves the watch alone, even its jump, so that one that's set aside has no
  // more effect than a missing one.
  var burst_tally = Tally.new()
  if side is some(direction) and side != @watch.jump {
    edit burst = @burst else {
      var first = Burst { direction, held: [], if_real: @watch, tally: Tally.new() }
      first.add(reading, leeway)
      @burst = first
      return none
    }

    if burst.held.size < longest_burst {
      burst.add(reading, leeway)
      return none
    }

    // This reading makes the burst a real jump, so all of it counts.
    (@watch, burst_tally) = (burst.if_real, burst.tally)
    @burst = none
  }

  @watch.jump = side
  @watch.add(reading, burst_tally, leeway)
}

// Ends the burst, if there is one, and returns the positions that this sets aside.
fn Screen.end_burst(edit self) -> List<Int> {
  if @burst.take() is some(ended) { ended.held } else { [] }
}
