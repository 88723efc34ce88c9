// Laws about many calls, each stated on a function that makes them. The package's users can't
// import this file.
import ./cusum { Alarm, Detector, Direction, Settings }

pub type Step = add(F64?) | relearn

// What a caller could write down for one position.
pub data Entry { total_before: F64, is_missing: Bool, alarm: Alarm? }

// Takes any steps with a new detector, and records one side's total just before each reading.
pub fn history(settings: Settings, steps: [Step], direction: Direction) -> List<Entry> {
  // The start is exactly the first reading after that side's total was last zero.
  claim if succeeds { starts_are_exact(result, direction) }

  // Only bad settings make this fail, and only a refused reading is left out.
  claim succeeds == settings.are_good()
  claim if succeeds { result.size == steps.count(takes_a_position) }

  var detector = Detector.new(settings), entries = List<Entry>()
  for at, step in steps {
    invariant entries.size == detector.position == steps[..at].count(takes_a_position)
    invariant if detector.total(direction) > 0.0 {
      follows_last_zero(entries, detector.run_start(direction), entries.size - 1)
    }

    match step {
      :add(reading) => {
        total_before = detector.total(direction)
        alarm = detector.add(reading) catch _ { continue }
        entries.push(Entry { total_before, is_missing: reading is none, alarm })
      }
      :relearn => detector.relearn()
    }
  }

  entries
}

pub spec fn takes_a_position(step: Step) -> Bool {
  step is :add(reading) and if reading is some(value) { -1e100 <= value <= 1e100 } else { true }
}

pub spec fn starts_are_exact(entries: [Entry], direction: Direction) -> Bool {
  every position, entry in entries {
    if entry.alarm is some(alarm) and alarm.direction == direction {
      alarm.position == position and follows_last_zero(entries, alarm.start, position)
    }
  }
}

// There's a reading at start, which found the total at zero, and no later one up to last did.
pub spec fn follows_last_zero(entries: [Entry], start: Int, last: Int) -> Bool {
  0 <= start <= last < entries.size
    and not entries[start].is_missing
    and entries[start].total_before == 0.0
    and every i in start + 1..=last { entries[i].total_before > 0.0 }
}
