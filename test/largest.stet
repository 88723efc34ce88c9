// Runs a warm-up and two bursts of a million readings each. Work that grew with the square of
// those would take hours.
import cusum { Settings, Wild }
import random

const million = 1_000_000

fn main() {
  var rng = random.new(1)
  settings = Settings {
    smallest_shift: 2.0,
    warm_up: million,
    wild: Wild { distance: 20.0, longest_burst: million },
  }

  // Every fourth jar of the warm-up is empty. The first burst is just short enough to ignore.
  warm_up = List.filled_by(million, i => if i % 4 == 0 { 0.0 } else { 500.0 + rng.normal() })
  readings = warm_up + List.filled(million, 0.0) + List.filled(million + 1, 530.0)

  started = Clock.monotonic()
  found = cusum.search(readings, settings)
  elapsed = Clock.monotonic() - started
  Console.print("{readings.size} readings took {elapsed}")

  [alarm] = found.alarms else panic("there should be one alarm")
  if (alarm.start, alarm.position, alarm.new_level()) != (2 * million, 3 * million, 530.0) {
    panic("the jump is wrong: {alarm}")
  }

  if not alarm.old_level.is_near(500.0, 0.01) { panic("the level is wrong: {alarm}") }
  wanted = List.filled_by(million / 4, i => 4 * i) + List.filled_by(million, i => million + i)
  if found.set_aside != wanted { panic("the wrong positions were set aside") }
  if elapsed > 10s { panic("it should take seconds at most") }
}
