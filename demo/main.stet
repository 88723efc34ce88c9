// A program that uses the package. A machine fills jars with 500 g, give or take 2 g. It starts to
// overfill a little, and later to underfill, and now and then the scale misses a jar.
import cusum { Alarm, Detector, Settings }
import random

table true_level(jar: Int) -> F64 {
  0..=299   => 500.0
  300..=599 => 502.0
  else      => 499.0
}

fn weigh(edit rng: random.Rng, jar: Int) -> F64? {
  if rng.chance(0.05) { none } else { true_level(jar) + 2.0 * rng.normal() }
}

fn describe(alarm: Alarm) -> Text {
  levels = "from {alarm.old_level.to_fixed(1)} g to about {alarm.new_level().to_fixed(1)} g"
  "Jar {alarm.position}: the weight went {alarm.direction.name} {levels}, likely at jar {alarm.start}."
}

fn main() {
  Console.print("The true weight is 500 g, then 502 g from jar 300, then 499 g from jar 600.")

  var rng = random.new(1)
  var detector = Detector.new(Settings { smallest_shift: 2.0 })
  for jar in 0..900 {
    if detector.add(weigh(edit rng, jar)) is some(alarm) { Console.print(describe(alarm)) }
  }
}
