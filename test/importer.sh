#!/bin/sh
# Adds the package to a new program, as README.md shows, and releases that program. An importer
# proves the claims again, without proofs/found, so it can fail where this project's proofs pass.
set -eu

package=$(cd "$(dirname "$0")/.." && pwd)
work=$(mktemp -d)
trap 'rm -rf "$work"' EXIT
report=$work/report

fail() {
  cat "$report"
  echo "FAILED: $1"
  exit 1
}

run() {
  "$@" >"$report" 2>&1 || fail "'$*' exited with $?"
}

# Runs a command of stet's, which has to pass without supposing that any of the package returns.
passes() {
  run stet "$@"
  grep -q "^$1: passed" "$report" || fail "'stet $*' didn't pass"

  # A slow proof prints its progress, as in "15 s: … showing that the code it calls returns".
  if grep -Ev '^[0-9]+ s: ' "$report" |
    grep -E 'NOT PROVED|: not proved|caveat|only where|calls? return'; then
    fail "'stet $*' has a caveat or an assumption"
  fi
}

prints() {
  expected=$1
  shift
  actual=$("$@" 2>"$report") || fail "'$*' exited with $?"
  [ "$actual" = "$expected" ] || fail "'$*' printed '$actual', and not '$expected'"
}

readme_example() {
  awk -v wanted="$1" '/^```/ { inside = /stet/ && ++seen == wanted; next } inside' "$package/README.md"
}

run stet new "$work/program" tool empty
cd "$work/program"
passes add "$package" local/cusum

# Proving every claim again takes a minute, so that's left to slow/importer.sh. The package's own
# report shows a caveat too, and the gate has just made its proofs.
if [ "${1-}" = --all-claims ]; then
  passes prove deps
else
  (cd "$package" && passes prove)
fi

readme_example 1 >src/main.stet
prints "up to 502.5 since reading 5" stet run

readme_example 2 >src/main.stet
prints "set aside [1, 5]
up to 530 since reading 7" stet run

readme_example 3 >src/main.stet
prints "from 250 to 253 since reading 4" stet run

cat >src/main.stet <<'END'
must not panic

import local/cusum { Alarm, Findings, Settings, Wild }

const plain = Settings { smallest_shift: 2.0, warm_up: 4 }
const wild = Settings { smallest_shift: 2.0, warm_up: 5, wild: Wild { distance: 20.0 } }

fn alarm_count(readings: [F64]) -> Int {
  claim never panics

  alarms = cusum.find_shifts(readings, plain) catch _ { return 0 }
  alarms.size
}

fn show_alarms(alarms: [Alarm]) {
  for alarm in alarms {
    Console.print("{alarm.direction} from {alarm.start} at {alarm.position} to {alarm.new_level()}")
  }
}

fn show(found: Findings) {
  Console.print("set aside {found.set_aside}")
  show_alarms(found.alarms)
}

fn show_searches() {
  weights = [499.0, 501.0, 500.0, 500.0, 500.5, 502.0, 503.0, 502.5]
  Console.print("{alarm_count(weights)} and {alarm_count([])}")
  show_alarms(cusum.find_shifts(weights, plain))

  gapped: List<F64?> = [499.0, 501.0, 500.0, 500.0, 500.5, 502.0, none, 503.0, 502.5]
  show_alarms(cusum.find_shifts_with_gaps(gapped, plain))

  jars = [499.0, 0.0, 501.0, 500.0, 500.0, 0.0, 500.0, 530.0, 530.0, 530.0, 530.0]
  show(cusum.search(jars, wild))

  gapped_jars: List<F64?> = [499.0, 0.0, 501.0, 500.0, 500.0, 0.0, none, 530.0, 530.0, 530.0, 530.0]
  show(cusum.search_with_gaps(gapped_jars, wild))
}

fn main() -> u8 {
  show_searches() catch _ { return 1 }
  0
}
END

passes prove
passes release
prints "1 and 0
up from 5 at 7 to 502.5
up from 5 at 8 to 502.5
set aside [1, 5]
up from 7 at 10 to 530
set aside [1, 5]
up from 7 at 10 to 530" out/main

# The prover skips the code that a program's constant settings turn off, so this one's are unknown.
cat >src/main.stet <<'END'
must not panic

import local/cusum { Alarm, Detector, Settings }

fn count_findings(readings: [F64], gapped: [F64?], settings: Settings) -> Int {
  claim never panics

  cusum.find_shifts(readings, settings).size
    + cusum.find_shifts_with_gaps(gapped, settings).size
    + cusum.search(readings, settings).set_aside.size
    + cusum.search_with_gaps(gapped, settings).set_aside.size
}

// This is how README.md says to call add.
fn add_reading(edit detector: Detector, reading: F64?) -> Alarm? {
  require detector.position < Int.max_value()

  detector.add(reading)
}

fn watch(readings: [F64?], settings: Settings) {
  claim never panics

  var detector = Detector.new(settings)
  for reading in readings {
    if detector.position == Int.max_value() { return }
    _ = add_reading(edit detector, reading)
  }
}

fn watch_targets(jars: [(F64, F64?)], settings: Settings) {
  claim never panics

  var detector = Detector.new(settings)
  for (target, reading) in jars {
    detector.set_level(target) catch :no_baseline {}
    if detector.position == Int.max_value() { return }
    _ = add_reading(edit detector, reading)
  }
}

fn main() {
  settings = Settings {
    smallest_shift: F64(Random.below(9)),
    warm_up: Random.below(9),
    wild: if Random.below(2) == 0 { none } else { cusum.Wild { distance: 20.0 } },
  }

  _ = count_findings([], [], settings) catch _ { return }
  watch([], settings) catch _ { return }
  watch_targets([], settings) catch _ { return }
}
END

passes prove
passes release
