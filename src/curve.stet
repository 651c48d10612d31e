// A train's braking curve, worked backward from a signal a meter at a time.
//
// The arithmetic is exact. With braking in mm/s², slopes in millionths and g as 9.81 m/s², the
// deceleration of a train L meters long is a whole number of units of 1 / (L × 10^8) m/s², and
// squared speeds are in the same fraction of a m²/s². Gradients change at whole meters, so the
// deceleration is linear within each meter, and the trapezoid rule has no error.
part proofs/smaller_numbers

import ./gradients { Gradients }
import ./measures { Position, Speed, Train }
import ./physics
import ./series { Series }

// Both lists are indexed by the head's distance from the signal.
pub type Curve {
  pub readonly gradients: read Gradients,
  pub readonly train: read Train,
  pub readonly signal: Position,
  decelerations: Series,
  // The square of the highest speed from which full braking stops the train by the signal.
  squared_speeds: List<i128>,
}
  claim @decelerations.values.size == @squared_speeds.size > 0
  claim physics.is_surveyed(@gradients, @train, @signal, @squared_speeds.size - 1)
  claim every distance, deceleration in @decelerations.values {
    deceleration == physics.deceleration(@gradients, @train, @signal - distance)
  }
  claim every distance, squared_speed in @squared_speeds {
    squared_speed == physics.squared_speed(@gradients, @train, @signal, distance)
  }

// Begins with the train standing at the signal. Returns none if a gradient under it is missing.
pub fn Curve.new(gradients: Gradients, train: Train, signal: Position) -> Curve? {
  claim (result is not none) == physics.is_surveyed(gradients, train, signal, 0)
  claim if result is some(curve) {
    curve.reach() == 0 and curve.is_for(gradients, train, signal)
  }

  var rise = 0
  for meter in signal - train.length..signal {
    invariant rise == physics.rise(gradients, signal - train.length, meter)

    rise += (try gradients.slope_at(meter)).units
  }

  deceleration = train.braking.units * train.length * 100_000 + 981 * rise
  Curve { gradients, train, signal, decelerations: Series(deceleration), squared_speeds: [0] }
}

pub spec fn Curve.is_for(self, gradients: Gradients, train: Train, signal: Int) -> Bool {
  identical(@gradients, gradients) and identical(@train, train) and @signal == signal
}

// How many meters back from the signal the curve goes.
pub fn Curve.reach(self) -> Int { @squared_speeds.size - 1 }

// Takes the curve one meter further back. Returns false if that meter's gradient is missing.
pub fn Curve.extend(edit self) -> Bool {
  claim result == physics.is_surveyed(@gradients, @train, @signal, (old self).reach() + 1)
  claim @reach() == (old self).reach() + if result { 1 } else { 0 }
  claim @is_for(old @gradients, old @train, old @signal)

  reach = @reach()
  head = @signal - reach - 1
  entered = @gradients.slope_at(head - @train.length) else return false
  left = @gradients.slope_at(head) else panic("the train was just on that meter")
  proof physics.rise_slides(@gradients, head + 1 - @train.length, head + 1)
  nearer = @decelerations.values[reach]
  further = nearer + 981 * (entered.units - left.units)
  @decelerations.push(further)
  @squared_speeds.push(@squared_speeds[reach] + nearer + further)
  true
}

// Whether the train would roll past the signal even from a stand at the curve's far end.
pub fn Curve.ends_in_runaway(self) -> Bool {
  claim result == physics.runs_away(@gradients, @train, @signal, @reach())

  @reach() > 0 and @squared_speeds[@reach()] <= 0
}

// Whether the train stops by the signal if it's warned at the curve's far end, at this speed.
pub fn Curve.stops_from(self, speed: Speed) -> Bool {
  claim result == physics.stops(@gradients, @train, @signal, @reach(), speed)

  @stops_after(speed, @delay_run(speed))
}

// What a train does from its warning until its brakes act. `pull` is its acceleration. It covers
// `meters` and then some `steps`, in the units of physics.stet.
data DelayRun { pull: Int, meters: Int, steps: Int }

spec fn DelayRun.is_for(self, train: Train, speed: Int) -> Bool {
  opaque

  whole = physics.steps_per_meter(train)
  @meters >= 0
    and 0 <= @steps < whole
    and @meters * whole + @steps == physics.steps_in_delay(train, speed, @pull)
}

fn scale(train: Train) -> Int { train.length * 100_000_000 }

fn DelayRun.new(train: Train, speed: Speed, pull: Int) -> DelayRun {
  require pull >= 0

  claim result.pull == pull and result.is_for(train, speed)

  (time, whole) = (train.delay.units, 1800 * scale(train))
  steps = i128(50 * speed * time) * scale(train) + i128(9 * time * time) * pull
  meters = steps / whole
  DelayRun { pull, meters: Int(meters), steps: Int(steps - meters * whole) }
}

// The run of a train that's warned at the curve's far end. A steeper fall takes it further, where
// it may meet a steeper one still. No meter short of a run's end can end the delay, so this takes
// them all at once.
fn Curve.delay_run(self, speed: Speed) -> DelayRun {
  claim result.is_for(@train, speed)
  claim result.pull == physics.pull_in_delay(@gradients, @train, @signal, @reach(), speed)

  spec warning = @signal - @reach()
  spec last = physics.last_meter_of_delay(@gradients, @train, warning, speed, @reach())
  var run = DelayRun(@train, speed, 0)
  loop {
    invariant 0 <= run.pull <= physics.steepest_pull(@gradients, @train, warning, last)

    meters = min(if run.steps > 0 { run.meters + 1 } else { run.meters }, @reach())

    // This is why it never takes in a fall that's beyond the end of the delay.
    prove meters <= last
    pull = @steepest_pull(meters)
    if pull <= run.pull { return run }
    run = DelayRun(@train, speed, pull)
  }
}

// The steepest fall is where the brakes do least.
fn Curve.steepest_pull(self, meters: Int) -> Int {
  require 0 <= meters <= @reach()

  claim result == physics.steepest_pull(@gradients, @train, @signal - @reach(), meters)

  on_the_level = @train.braking.units * @train.length * 100_000
  max(on_the_level - @decelerations.lowest_from(@reach() - meters), 0)
}

fn Curve.stops_after(self, speed: Speed, run: DelayRun) -> Bool {
  proved require run.is_for(@train, speed)

  claim result == physics.stops_with_pull(@gradients, @train, @signal, @reach(), speed, run.pull)

  meter = @reach() - run.meters
  if meter <= 0 { return false }

  // The brakes act partway through a meter. Rounding that apart from the braking distance could
  // add a second meter, so this takes the part that's already gone off the curve. Both sides are
  // divided by 400 × scale to fit an i128, and rounding down loses nothing, as a square is whole.
  (gone, unit) = (i128(run.steps), i128(scale(@train)))
  (further, nearer) = (@decelerations.values[meter], @decelerations.values[meter - 1])
  bend =
    (gone * gone).mul_div(further - nearer, 400 * unit, :floor) else panic("slopes have a range")
  available = 8100 * unit * @squared_speeds[meter] - 9 * gone * further + bend
  reached = 25 * speed * unit + 9 * run.pull * @train.delay.units
  proof stops_in_smaller_numbers(@gradients, @train, @signal, @reach(), speed, run, bend)
  reached * reached <= available
}

// The square of the curve's speed at its far end, in (km/h)². This is only for drawing.
pub fn Curve.rough_squared_speed(self) -> F64 {
  F64(@squared_speeds[@reach()]) / F64(@train.length) / 1e8 * 3.6 * 3.6
}
