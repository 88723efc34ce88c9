// A two-sided cumulative sum (CUSUM) detector. It learns a baseline, notices small lasting shifts,
// and estimates when each began and how large it is.
//
// This file has the public calls. For a stream, those are Detector's new, add, relearn, set_level,
// baseline, total and warm_up_left. For a whole series, they're find_shifts and search, and their
// versions with gaps. What they take is in src/settings.stet, and what they give back is in
// src/results.stet. The rest of src/ is private. The terms that the claims use are defined in
// terms/.

pub module
must only panic explicitly

part src/burst, src/learning, src/plain, src/results, src/search, src/settings, src/watch
part terms/detector, terms/settings, proofs/sifting

import ./src/side { Side }
import ./src/tally { Tally }
import ./src/warm_up { WarmUp }

pub type Detector {
  pub readonly settings: Settings,
  // The position that the next reading will have. Positions start at 0, and count missing readings.
  pub readonly position: Int,
  leeway: Leeway,
  phase: Phase,
  // The positions that the last step set aside, in order. A step is a reading that's accepted, even
  // a missing one, a level that's accepted, or a call of relearn.
  pub readonly set_aside: List<Int>,
}
  claim @settings.are_good()
  claim @settings.gives_leeway(@leeway)
  claim @position >= 0
  claim if @phase is :warming_up(learning) { learning.fits(@settings) }
  claim if @phase is :watching(screen) { screen.fits(@settings, @position) }
  claim if @last_baseline() is some(baseline) { @settings.gives_limit(baseline) }

type Phase = warming_up(Learning) | watching(Screen)

pub fn Detector.new(settings: Settings) -> Detector fails BadSetting {
  // Good settings are always accepted, and a refusal names one that's at fault.
  claim never panics
  claim fails == not settings.are_good()
  claim if fails setting { not settings.is_good(setting) }

  claim if succeeds {
    identical(result.settings, settings) and result.position == 0 and result.is_starting_warm_up()
  }

  claim if succeeds { result.last_baseline() is none }

  if settings.problem() is some(problem) { fail problem }
  leeway = Leeway.new(settings.smallest_shift)
  Detector { settings, position: 0, leeway, phase: :warming_up(Learning.new()), set_aside: [] }
}

// Takes the next reading, or none if it's missing, and returns the alarm that it raises, if any.
// A reading that's refused takes no position. It's inline, which makes a search a tenth faster.
pub inline fn Detector.add(edit self, reading: F64?) -> Alarm? fails BadReading {
  // These claims are here, and not on the helpers, since the laws and an importer rely on them.
  spec before = old self
  spec is_held = before.holds(reading)

  // A reading that lengthens a burst is added to the totals as they'd be with the rest of it.
  spec with_held = before.lengthens_burst(reading)

  // --- Refused and missing readings ---

  // Only an unusable number is refused, and it changes nothing.
  claim fails == not is_usable(reading)
  claim if fails { identical(self, before) } else { @position == before.position + 1 }
  claim if fails refusal { refusal.position == before.position }
  claim identical(@settings, before.settings)

  // A missing reading only takes a position, and sets nothing aside.
  claim if reading is none {
    succeeds and result is none and identical(@phase, before.phase) and @set_aside.is_empty()
  }

  // --- The warm-up and the baseline ---

  // A warm-up raises no alarm, and each reading brings its end one nearer.
  claim if succeeds and reading is not none and before.baseline() is none {
    result is none and @warm_up_left() == before.warm_up_left() - 1
  }

  // With the setting, a warm-up stores each reading, and sifts them all at its end.
  claim if succeeds
      and reading is some(value)
      and before.baseline() is none
      and @settings.wild is not none {
    all = before.stored() + [Reading { position: before.position, value }]
    if @baseline() is none { identical(@stored(), all) } else { @has_sifted(all) }
  }

  // A warm-up holds nothing for later, and sets nothing aside until its end.
  claim if succeeds and before.baseline() is none {
    @held().is_empty() and (@baseline() is not none or @set_aside.is_empty())
  }

  // The baseline is frozen until an alarm, and stays so afterward if the settings say to keep it.
  claim if succeeds and before.baseline() is not none {
    if result is not none and @settings.after_alarm == :relearn {
      @is_starting_warm_up()
    } else {
      identical(@baseline(), before.baseline())
    }
  }

  // A warm-up that an alarm began keeps that alarm's baseline, and no other warm-up has one.
  claim if @baseline() is none { identical(@last_baseline(), before.last_baseline()) }

  // --- Bursts and jumps ---

  // Without the setting, every reading counts.
  claim if succeeds and @settings.wild is none { @set_aside.is_empty() and @held().is_empty() }

  // A burst's readings are held until it ends, which sets them aside, or until it's a real jump.
  claim if succeeds and reading is not none and before.baseline() is not none {
    earlier = if with_held { before.held() } else { [] }
    @set_aside == (if with_held { [] } else { before.held() })
      and @held() == (if is_held { earlier + [before.position] } else { [] })
      and @held_side() == (if is_held { before.side_of(reading) } else { none })
  }

  // A reading that's held raises no alarm, and changes no total.
  claim if succeeds and is_held { result is none and @watches_like(before) }

  // A burst that's held is also added up by itself.
  claim if succeeds and reading is some(value) and is_held and @held_side() is some(direction) {
    identical(
      @burst_tally(with_held: true),
      before.burst_tally(with_held).plus(value, before.evidence_of(value, direction)),
    )
  }

  // A jump lasts until a reading counts that isn't far on its side, or until a new warm-up.
  claim if succeeds and reading is not none and not is_held {
    @jump() == if @baseline() is none { none } else { before.side_of(reading) }
  }

  // --- Totals and alarms ---

  // After a warm-up, an alarm is raised exactly when a total crosses the limit, and names that
  // side. A reading that's held only goes into the totals as they'd be with its burst.
  claim if succeeds and reading is some(value) and before.baseline() is some(baseline) {
    if result is some(alarm) {
      @settings.crosses(before.total_with(value, alarm.direction, with_held), baseline.limit)
        and alarm.start == before.run_start(alarm.direction, with_held)
        and alarm.position == before.position
        and identical(alarm.old_level, baseline.level)
    } else {
      every direction: Direction {
        identical(@run_total(direction, is_held), before.total_with(value, direction, with_held))
          and not @settings.crosses(@total(direction), baseline.limit)
      }
    }
  }

  // No evidence is left over from an alarm, or from a warm-up, even its last reading.
  claim if succeeds and (result is not none or before.baseline() is none) {
    @total(:up) == 0.0 and @total(:down) == 0.0
  }

  // A run keeps its start for as long as its total stays above zero.
  claim every direction: Direction {
    if succeeds and @run_total(direction, is_held) > 0.0 {
      @run_start(direction, is_held) == before.run_start(direction, with_held)
    }
  }

  // A run counts each of its readings, however long it gets.
  claim if succeeds and reading is some(value) {
    every direction: Direction {
      if @run_total(direction, is_held) > 0.0 {
        identical(
          @side(direction, is_held).run,
          before.side(direction, with_held).run.plus(value, before.evidence_of(value, direction)),
        )
      }
    }
  }

  // --- Estimates ---

  // The new level is the mean of this reading and any that it releases, if they cross the limit by
  // themselves, and otherwise of the whole run. The shift is what was forgiven, plus the total of
  // the same readings, shared among them.
  claim if succeeds and reading is some(value) and result is some(alarm) {
    before.estimates(alarm, value, with_held)
  }

  // A reading never raises an alarm in one direction if it's on the other side of the baseline.
  claim if succeeds and result is some(alarm) {
    reading is some(value) and match alarm.direction {
      :up => value > alarm.old_level and alarm.shift > 0.0
      :down => value < alarm.old_level and alarm.shift < 0.0
    }
  }

  position = @position
  if reading is some(value) and not (value.abs() <= max_magnitude) { fail BadReading { position } }
  @position += 1
  @set_aside.clear()
  value = try reading

  match edit @phase {
    :warming_up(learning) => {
      learning.add(Reading { position, value }, @settings)
      if learning.warm_up.count() == @settings.warm_up {
        // A search is up to a tenth slower if this is moved to a function of its own.
        var rest = learning.warm_up
        if @settings.wild is not none { (rest, @set_aside) = sift(learning.stored, @settings) }
        @phase = :watching(Screen.new(Baseline.learned(rest, @settings)))
      }

      none
    }
    :watching(screen) => {
      alarm = try screen.add(Reading { position, value }, @settings, @leeway, edit @set_aside)
      match @settings.after_alarm {
        :relearn => @phase = :warming_up(Learning.new(screen.watch.baseline))
        :keep_baseline => screen.watch = Watch.new(screen.watch.baseline, screen.watch.jump)
      }

      alarm
    }
  }
}

// Forgets the baseline and the totals, and starts a new warm-up, as you might after a machine has
// been adjusted. Positions carry on, and any readings that are held are set aside.
pub fn Detector.relearn(edit self) {
  claim @is_starting_warm_up() and @last_baseline() is none
  claim @set_aside == (old self).held()
  claim @position == old @position and identical(@settings, old @settings)

  @set_aside = if edit @phase is :watching(screen) { screen.end_burst() } else { [] }
  @phase = :warming_up(Learning.new())
}

// Gives the baseline a new level, with no warm-up, and leaves its noise and limit alone. The
// evidence was against the old level, so the totals start again from zero, a real jump is over, and
// any readings that are held are set aside. If the level is within a tenth of the smallest shift of
// the baseline's, the baseline keeps its own, and those all carry on.
//
// During a warm-up that an alarm began, any level is a new one, for the baseline from before that
// alarm. It ends the warm-up, whose readings are forgotten. Any other warm-up refuses a level.
pub fn Detector.set_level(edit self, level: F64) fails LevelRefusal {
  spec before = old self
  spec is_near = before.has_level_near(level)

  // A bad level is refused as one, even during a warm-up, and a refusal changes nothing.
  claim never panics
  claim succeeds == (is_usable(level) and before.last_baseline() is not none)
  claim if fails refusal {
    refusal == (if is_usable(level) { :no_baseline } else { :bad_level })
      and identical(self, before)
  }

  claim @position == before.position and identical(@settings, before.settings)

  // A level that's near the baseline's is a step that sets nothing aside, and that's all.
  claim if succeeds and is_near { @is_like(before) and @set_aside.is_empty() }

  // The baseline takes any other exactly, with the noise and the limit that it had.
  claim if succeeds and not is_near and before.last_baseline() is some(baseline) {
    identical(@baseline(), some(Baseline { ..baseline, level }))
  }

  // Nothing that was measured from another level is kept, and nothing else is lost.
  claim if succeeds and not is_near {
    @total(:up) == 0.0
      and @total(:down) == 0.0
      and @jump() is none
      and @held().is_empty()
      and @set_aside == before.held()
  }

  if not (level.abs() <= max_magnitude) { fail :bad_level }

  match edit @phase {
    :warming_up(learning) => {
      baseline = learning.before_alarm else fail :no_baseline
      @set_aside.clear()
      @phase = :watching(Screen.new(Baseline { ..baseline, level }))
    }
    :watching(screen) => if (level - screen.watch.baseline.level).abs() <= @leeway.same_level {
      // Starting again here would let a shift hide from a caller who gives its target every time.
      @set_aside.clear()
    } else {
      @set_aside = screen.end_burst()
      screen.watch = Watch.new(Baseline { ..screen.watch.baseline, level })
    }
  }
}

// Returns none during a warm-up.
pub fn Detector.baseline(self) -> Baseline? {
  // The limit is the one that the settings ask for.
  claim if result is some(baseline) { @settings.gives_limit(baseline) }

  if @phase is :watching(screen) { screen.watch.baseline } else { none }
}

// The evidence so far for a shift in that direction, to set beside the baseline's limit. It's zero
// during a warm-up and just after an alarm.
pub fn Detector.total(self, direction: Direction) -> F64 {
  claim result > 0.0 or identical(result, 0.0)
  claim if @baseline() is none { result == 0.0 }

  :watching(screen) = @phase else return 0.0
  match direction {
    :up => screen.watch.up.run.total
    :down => screen.watch.down.run.total
  }
}

// How many more readings the warm-up needs, which is 0 once it's over.
pub fn Detector.warm_up_left(self) -> Int {
  claim result >= 0 and (result == 0) == (@baseline() is not none)

  if @phase is :warming_up(learning) { @settings.warm_up - learning.warm_up.count() } else { 0 }
}

// Runs a new detector over a whole series, and returns its alarms in order. Their positions are
// indexes into the series.
pub fn find_shifts(readings: [F64], settings: Settings) -> List<Alarm>
    fails BadSetting | BadReading | TooShort {
  claim same as plain_find_shifts
  claim never panics
  claim terminates

  findings_in(readings, settings, value => some(value)).alarms
}

// The same, for a series in which some readings are missing.
pub fn find_shifts_with_gaps(readings: [F64?], settings: Settings) -> List<Alarm>
    fails BadSetting | BadReading | TooShort {
  claim same as plain_find_shifts_with_gaps
  claim never panics
  claim terminates

  findings_in(readings, settings, reading => reading).alarms
}

// The same as find_shifts, but it also lists what was set aside.
pub fn search(readings: [F64], settings: Settings) -> Findings
    fails BadSetting | BadReading | TooShort {
  claim same as plain_search
  claim never panics
  claim terminates

  findings_in(readings, settings, value => some(value))
}

// The same, for a series in which some readings are missing.
pub fn search_with_gaps(readings: [F64?], settings: Settings) -> Findings
    fails BadSetting | BadReading | TooShort {
  claim same as plain_search_with_gaps
  claim never panics
  claim terminates

  findings_in(readings, settings, reading => reading)
}
