// The definitions that the claims about braking are written in. None of this is built into the
// program. curve.stet explains the units.
part proofs/held_speed

import ./gradients { Gradients }
import ./measures { Train }

// Whether there's a gradient under the whole train, all the way in from this far before the signal.
pub spec fn is_surveyed(gradients: Gradients, train: Train, signal: Int, distance: Int) -> Bool {
  every meter in signal - distance - train.length..signal { gradients.is_given(meter) }
}

// How much higher `to` is than `from`, in millionths of a meter. It means nothing across a gap.
pub spec fn rise(gradients: Gradients, from: Int, to: Int) -> Int {
  decreases to - from

  if to <= from { return 0 }
  rise(gradients, from, to - 1) + gradients.rise_in(to - 1)
}

// Moving a stretch one meter back takes in a meter at one end, and gives one up at the other.
pub proof fn rise_slides(gradients: Gradients, from: Int, to: Int) {
  require from <= to
  claim rise(gradients, from - 1, to - 1)
    == rise(gradients, from, to) + gradients.rise_in(from - 1) - gradients.rise_in(to - 1)
}

// The brakes' own deceleration, plus g times the average slope from the tail to the head.
pub spec fn deceleration(gradients: Gradients, train: Train, head: Int) -> Int {
  train.braking.units * train.length * 100_000 + 981 * rise(gradients, head - train.length, head)
}

// v² = 2 ∫ a dx, over the last `distance` meters before the signal.
pub spec fn squared_speed(gradients: Gradients, train: Train, signal: Int, distance: Int) -> Int {
  decreases distance

  if distance <= 0 { return 0 }
  squared_speed(gradients, train, signal, distance - 1)
    + deceleration(gradients, train, signal - distance)
    + deceleration(gradients, train, signal - distance + 1)
}

// Whether the slope does at least as much as the brakes, over the last `distance` meters.
pub spec fn runs_away(gradients: Gradients, train: Train, signal: Int, distance: Int) -> Bool {
  distance > 0 and squared_speed(gradients, train, signal, distance) <= 0
}

// Decelerations and squared speeds are multiplied by this, which makes them whole numbers.
pub spec fn scale(train: Train) -> Int { train.length * 100_000_000 }

// The brakes act after a whole number of these steps.
pub spec fn steps_per_meter(train: Train) -> Int { 1800 * scale(train) }

// The same integral over a number of steps, times the square of the steps in a meter.
pub spec fn fine_squared_speed(gradients: Gradients, train: Train, signal: Int, steps: Int) -> Int {
  whole = steps_per_meter(train)
  meters = steps / whole
  rest = steps % whole
  nearer = deceleration(gradients, train, signal - meters)
  further = deceleration(gradients, train, signal - meters - 1)
  whole * whole * squared_speed(gradients, train, signal, meters)
    + 2 * whole * rest * nearer
    + rest * rest * (further - nearer)
}

// g times the average fall under the train. It's negative on a rise.
pub spec fn pull_at(gradients: Gradients, train: Train, head: Int) -> Int {
  -981 * rise(gradients, head - train.length, head)
}

// The most pull from the warning to this many meters past it, or 0 if there's no fall.
pub spec fn steepest_pull(gradients: Gradients, train: Train, warning: Int, meters: Int) -> Int {
  decreases meters + 1
  claim result >= 0
  claim every head in warning..=warning + meters { pull_at(gradients, train, head) <= result }
  claim result == 0
    or any head in warning..=warning + meters { pull_at(gradients, train, head) == result }

  if meters < 0 { return 0 }
  max(
    steepest_pull(gradients, train, warning, meters - 1),
    pull_at(gradients, train, warning + meters),
  )
}

// v + a t, in m/s times 90 × scale, for a train that's warned at `speed` km/h.
pub spec fn speed_after_delay(train: Train, speed: Int, pull: Int) -> Int {
  25 * speed * scale(train) + 9 * pull * train.delay.units
}

// v t + a t² / 2.
pub spec fn steps_in_delay(train: Train, speed: Int, pull: Int) -> Int {
  50 * speed * scale(train) * train.delay.units + 9 * pull * train.delay.units * train.delay.units
}

// Whether this meter past the warning is at or past where the brakes would act, with the steepest
// fall so far.
pub spec fn ends_delay(
  gradients: Gradients,
  train: Train,
  warning: Int,
  speed: Int,
  meter: Int,
) -> Bool {
  steps_in_delay(train, speed, steepest_pull(gradients, train, warning, meter))
    <= meter * steps_per_meter(train)
}

// The first meter past the warning that ends the delay. The search stops at the signal, `distance`
// meters on, since a train that gets there before it brakes is too late with any fall.
pub spec fn last_meter_of_delay(
  gradients: Gradients,
  train: Train,
  warning: Int,
  speed: Int,
  distance: Int,
) -> Int {
  decreases distance
  claim 0 <= result <= max(distance, 0)
  claim result >= distance or ends_delay(gradients, train, warning, speed, result)
  claim every meter in 0..result { not ends_delay(gradients, train, warning, speed, meter) }

  if distance <= 0 { return 0 }
  meter = last_meter_of_delay(gradients, train, warning, speed, distance - 1)
  if ends_delay(gradients, train, warning, speed, meter) { meter } else { distance }
}

// What a train gathers speed by, throughout its delay.
pub spec fn pull_in_delay(
  gradients: Gradients,
  train: Train,
  signal: Int,
  distance: Int,
  speed: Int,
) -> Int {
  warning = signal - distance
  meters = last_meter_of_delay(gradients, train, warning, speed, distance)
  steepest_pull(gradients, train, warning, meters)
}

// Whether a train that's warned `distance` meters before the signal at `speed` km/h, accelerates by
// `pull` for its delay and then brakes, stops by the signal. With a pull of 0, it holds its speed.
pub spec fn stops_with_pull(
  gradients: Gradients,
  train: Train,
  signal: Int,
  distance: Int,
  speed: Int,
  pull: Int,
) -> Bool {
  opaque

  steps = distance * steps_per_meter(train) - steps_in_delay(train, speed, pull)
  reached = speed_after_delay(train, speed, pull)
  steps > 0
    and 400 * scale(train) * reached * reached
      <= fine_squared_speed(gradients, train, signal, steps)
}

// The same, with the pull of the steepest fall that it meets before its brakes act.
pub spec fn stops(
  gradients: Gradients,
  train: Train,
  signal: Int,
  distance: Int,
  speed: Int,
) -> Bool {
  pull = pull_in_delay(gradients, train, signal, distance, speed)
  stops_with_pull(gradients, train, signal, distance, speed, pull)
}

// On a steady slope i, `stops` is the textbook's d ≥ v t + a t² / 2 + (v + a t)² / 2 (b + g i),
// multiplied out, where a is -g i on a fall and 0 on a rise. So the train's length drops out, and a
// falling line both adds to the speed and takes away from the brakes.
pub proof fn agrees_with_the_textbook(
  gradients: Gradients,
  train: Train,
  signal: Int,
  distance: Int,
  speed: Int,
  slope: Int,
) {
  require distance >= 0, speed >= 1
  require every meter in signal - distance - train.length - 1..signal {
    gradients.rise_in(meter) == slope
  }

  // These are in 10^-8 m/s², tenths of a second, m/s times 9 × 10^9 and meters times 18 × 10^10.
  spec (gain, steady) = (981 * max(-slope, 0), train.braking.units * 100_000 + 981 * slope)
  spec time = train.delay.units
  spec reached = 2_500_000_000 * speed + 9 * gain * time
  spec left = 180_000_000_000 * distance - 5_000_000_000 * speed * time - 9 * gain * time * time
  claim stops(gradients, train, signal, distance, speed)
    == (left > 0 and reached * reached <= 9 * left * steady)

  (length, whole) = (train.length, steps_per_meter(train))
  prove every head in signal - distance - 1..=signal {
    rise(gradients, head - length, head) == length * slope
  }

  prove pull_in_delay(gradients, train, signal, distance, speed) == length * gain
  steps = distance * whole - steps_in_delay(train, speed, length * gain)
  prove steps == length * left
  if steps > 0 {
    steady_curve(gradients, train, signal, steps / whole, slope)
    prove deceleration(gradients, train, signal - steps / whole) == length * steady
    prove deceleration(gradients, train, signal - steps / whole - 1) == length * steady
    available = fine_squared_speed(gradients, train, signal, steps)
    factor = 40_000_000_000 * length * length * length
    prove available == factor * (9 * left * steady)
    scaled = speed_after_delay(train, speed, length * gain)
    prove 400 * scale(train) * scaled * scaled == factor * (reached * reached)
    factor_cancels(factor, reached * reached, 9 * left * steady)
    prove stops_with_pull(gradients, train, signal, distance, speed, length * gain)
      == (reached * reached <= 9 * left * steady)
  }
}

proof fn factor_cancels(factor: Int, a: Int, b: Int) {
  require factor > 0
  claim (factor * a <= factor * b) == (a <= b)
}

proof fn steady_rise(gradients: Gradients, from: Int, to: Int, slope: Int) {
  require from <= to, every meter in from..to { gradients.rise_in(meter) == slope }
  claim rise(gradients, from, to) == (to - from) * slope
}

proof fn steady_curve(gradients: Gradients, train: Train, signal: Int, distance: Int, slope: Int) {
  require distance >= 0
  require every meter in signal - distance - train.length..signal {
    gradients.rise_in(meter) == slope
  }

  claim squared_speed(gradients, train, signal, distance)
    == 2 * distance * train.length * (train.braking.units * 100_000 + 981 * slope)

  if distance > 0 {
    head = signal - distance
    steady_curve(gradients, train, signal, distance - 1, slope)
    steady_rise(gradients, head - train.length, head, slope)
  }
}
