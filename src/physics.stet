// The definitions that the claims about braking are written in. None of this is built into the
// program. curve.stet explains the units.
import ./gradients { Gradients }
import ./measures { Train }

// Whether there's a gradient under the whole train, all the way in from this far before the signal.
pub spec fn is_surveyed(gradients: Gradients, train: Train, signal: Int, distance: Int) -> Bool {
  every meter in signal - distance - train.length..signal { gradients.is_given(meter) }
}

// How much higher `to` is than `from`, in millionths of a meter. It means nothing across a gap.
pub spec fn rise(gradients: Gradients, from: Int, to: Int) -> Int {
  decreases to - from

  if to <= from { return 0 }
  rise(gradients, from, to - 1) + gradients.rise_in(to - 1)
}

// Moving a stretch one meter back takes in a meter at one end, and gives one up at the other.
pub proof fn rise_slides(gradients: Gradients, from: Int, to: Int) {
  require from <= to
  claim rise(gradients, from - 1, to - 1)
    == rise(gradients, from, to) + gradients.rise_in(from - 1) - gradients.rise_in(to - 1)
}

// The brakes' own deceleration, plus g times the average slope from the tail to the head.
pub spec fn deceleration(gradients: Gradients, train: Train, head: Int) -> Int {
  train.braking.units * train.length * 100_000 + 981 * rise(gradients, head - train.length, head)
}

// v² = 2 ∫ a dx, over the last `distance` meters before the signal.
pub spec fn squared_speed(gradients: Gradients, train: Train, signal: Int, distance: Int) -> Int {
  decreases distance

  if distance <= 0 { return 0 }
  squared_speed(gradients, train, signal, distance - 1)
    + deceleration(gradients, train, signal - distance)
    + deceleration(gradients, train, signal - distance + 1)
}

// Whether the slope does at least as much as the brakes, over the last `distance` meters.
pub spec fn runs_away(gradients: Gradients, train: Train, signal: Int, distance: Int) -> Bool {
  distance > 0 and squared_speed(gradients, train, signal, distance) <= 0
}

// The same integral over a number of 36ths of a meter, times 36².
pub spec fn fine_squared_speed(gradients: Gradients, train: Train, signal: Int, steps: Int) -> Int {
  meters = steps / 36
  rest = steps % 36
  nearer = deceleration(gradients, train, signal - meters)
  further = deceleration(gradients, train, signal - meters - 1)
  1296 * squared_speed(gradients, train, signal, meters)
    + 72 * rest * nearer
    + rest * rest * (further - nearer)
}

// Whether a train that's warned `distance` meters before the signal, holds `speed` km/h for its
// delay and then brakes, stops by the signal. In m/s, the speed's square is 100 × speed² / 36².
pub spec fn stops(
  gradients: Gradients,
  train: Train,
  signal: Int,
  distance: Int,
  speed: Int,
) -> Bool {
  steps = 36 * distance - speed * train.delay.units
  steps > 0
    and 100 * speed * speed * train.length * 100_000_000
      <= fine_squared_speed(gradients, train, signal, steps)
}

// On a steady slope i, `stops` is the textbook's d ≥ v t + v² / 2 (b + g i), multiplied out. So the
// train's length drops out, and a falling line takes away from the brakes.
pub proof fn agrees_with_the_textbook(
  gradients: Gradients,
  train: Train,
  signal: Int,
  distance: Int,
  speed: Int,
  slope: Int,
) {
  require distance >= 0, speed >= 1
  require every meter in signal - distance - train.length - 1..signal {
    gradients.rise_in(meter) == slope
  }

  spec steps = 36 * distance - speed * train.delay.units
  spec steady = train.braking.units * 100_000 + 981 * slope
  claim stops(gradients, train, signal, distance, speed)
    == (steps > 0 and speed * speed * 10_000_000_000 <= 72 * steps * steady)

  if steps > 0 {
    head = signal - steps / 36
    steady_rise(gradients, head - train.length, head, slope)
    steady_rise(gradients, head - 1 - train.length, head - 1, slope)
    steady_curve(gradients, train, signal, steps / 36, slope)
  }
}

proof fn steady_rise(gradients: Gradients, from: Int, to: Int, slope: Int) {
  require from <= to, every meter in from..to { gradients.rise_in(meter) == slope }
  claim rise(gradients, from, to) == (to - from) * slope
}

proof fn steady_curve(gradients: Gradients, train: Train, signal: Int, distance: Int, slope: Int) {
  require distance >= 0
  require every meter in signal - distance - train.length..signal {
    gradients.rise_in(meter) == slope
  }

  claim squared_speed(gradients, train, signal, distance)
    == 2 * distance * train.length * (train.braking.units * 100_000 + 981 * slope)

  if distance > 0 {
    head = signal - distance
    steady_curve(gradients, train, signal, distance - 1, slope)
    steady_rise(gradients, head - train.length, head, slope)
  }
}
