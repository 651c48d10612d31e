// A train's braking curve, worked backward from a signal a meter at a time.
//
// The arithmetic is exact. With braking in mm/s², slopes in millionths and g as 9.81 m/s², the
// deceleration of a train L meters long is a whole number of units of 1 / (L × 10^8) m/s², and
// squared speeds are in the same fraction of a m²/s². Gradients change at whole meters, so the
// deceleration is linear within each meter, and the trapezoid rule has no error.
import ./gradients { Gradients }
import ./measures { Position, Speed, Train }
import ./physics

// At some km/h for some tenths of a second, a train covers their product in 36ths of a meter.
const steps_per_meter = 36

// Both lists are indexed by the head's distance from the signal.
pub type Curve {
  pub readonly gradients: read Gradients,
  pub readonly train: read Train,
  pub readonly signal: Position,
  decelerations: List<Int>,
  // The square of the highest speed from which full braking stops the train by the signal.
  squared_speeds: List<i128>,
}
  claim @decelerations.size == @squared_speeds.size > 0
  claim physics.is_surveyed(@gradients, @train, @signal, @squared_speeds.size - 1)
  claim every distance, deceleration in @decelerations {
    deceleration == physics.deceleration(@gradients, @train, @signal - distance)
  }
  claim every distance, squared_speed in @squared_speeds {
    squared_speed == physics.squared_speed(@gradients, @train, @signal, distance)
  }

// Begins with the train standing at the signal. Returns none if a gradient under it is missing.
pub fn Curve.new(gradients: Gradients, train: Train, signal: Position) -> Curve? {
  claim (result is not none) == physics.is_surveyed(gradients, train, signal, 0)
  claim if result is some(curve) {
    curve.reach() == 0 and curve.is_for(gradients, train, signal)
  }

  var rise = 0
  for meter in signal - train.length..signal {
    invariant rise == physics.rise(gradients, signal - train.length, meter)

    rise += (try gradients.slope_at(meter)).units
  }

  deceleration = train.braking.units * train.length * 100_000 + 981 * rise
  Curve { gradients, train, signal, decelerations: [deceleration], squared_speeds: [0] }
}

pub spec fn Curve.is_for(self, gradients: Gradients, train: Train, signal: Int) -> Bool {
  identical(@gradients, gradients) and identical(@train, train) and @signal == signal
}

// How many meters back from the signal the curve goes.
pub fn Curve.reach(self) -> Int { @squared_speeds.size - 1 }

// Takes the curve one meter further back. Returns false if that meter's gradient is missing.
pub fn Curve.extend(edit self) -> Bool {
  claim result == physics.is_surveyed(@gradients, @train, @signal, (old self).reach() + 1)
  claim @reach() == (old self).reach() + if result { 1 } else { 0 }
  claim @is_for(old @gradients, old @train, old @signal)

  reach = @reach()
  head = @signal - reach - 1
  entered = @gradients.slope_at(head - @train.length) else return false
  left = @gradients.slope_at(head) else panic("the train was just on that meter")
  proof physics.rise_slides(@gradients, head + 1 - @train.length, head + 1)
  nearer = @decelerations[reach]
  further = nearer + 981 * (entered.units - left.units)
  @decelerations.push(further)
  @squared_speeds.push(@squared_speeds[reach] + nearer + further)
  true
}

// Whether the train would roll past the signal even from a stand at the curve's far end.
pub fn Curve.ends_in_runaway(self) -> Bool {
  claim result == physics.runs_away(@gradients, @train, @signal, @reach())

  @reach() > 0 and @squared_speeds[@reach()] <= 0
}

// Whether the train stops by the signal if it's warned at the curve's far end, at this speed.
pub fn Curve.stops_from(self, speed: Speed) -> Bool {
  claim result == physics.stops(@gradients, @train, @signal, @reach(), speed)

  steps_left = steps_per_meter * @reach() - speed * @train.delay.units
  if steps_left <= 0 { return false }

  // The brakes act partway through a meter. Rounding that apart from the braking distance could
  // add a second meter, so this takes the part that's already gone off the curve.
  meter = steps_left.ceil_div(steps_per_meter)
  gone = i128(steps_per_meter * meter - steps_left)
  further = i128(@decelerations[meter])
  nearer = i128(@decelerations[meter - 1])
  available = 1296 * @squared_speeds[meter] - 72 * gone * further + gone * gone * (further - nearer)
  i128(speed) * speed * @train.length * 10_000_000_000 <= available
}

// The square of the curve's speed at its far end, in (km/h)². This is only for drawing.
pub fn Curve.rough_squared_speed(self) -> F64 {
  F64(@squared_speeds[@reach()]) / F64(@train.length) / 1e8 * 3.6 * 3.6
}
