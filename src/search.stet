// The loop that all four searches share.
part of cusum

// Keep the loop step for step with the plain one in src/plain.stet, or `stet add` can't match them.
fn findings_in<T>(items: [T], settings: Settings, reading_of: fn(T) -> F64?) -> Findings {
  var detector = Detector.new(settings), alarms = List<Alarm>(), set_aside = List<Int>()
  for at, item in items {
    // No index reaches the last position, which is why a search never panics.
    invariant detector.position == at

    if detector.add_safely(reading_of(item)) is some(alarm) { alarms.push(alarm) }
    if not detector.set_aside.is_empty() { set_aside.extend(detector.set_aside) }
  }

  // The end of the series sets aside any readings that are still held.
  detector.relearn()
  set_aside.extend(detector.set_aside)

  readings = items.count(item => reading_of(item) is not none)
  if readings <= settings.warm_up { fail TooShort { readings, warm_up: settings.warm_up } }
  Findings { alarms, set_aside }
}

// This is just add, which is too long for the prover to check for panics from inside a loop. Keep
// its `require` a plain one: with `proved require`, a program that mustn't panic can't search. And
// don't make it `inline`, or the prover goes through add in each loop after all.
fn Detector.add_safely(edit self, reading: F64?) -> Alarm? fails BadReading {
  require @position < Int.max_value()

  // Add's own claims are about calls that return, so a panic would break none of them.
  claim never panics
  claim terminates
  claim if succeeds { @position == old @position + 1 }

  @add(reading)
}
