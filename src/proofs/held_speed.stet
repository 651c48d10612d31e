// Why a train that stops after gaining speed would also stop if it had held its speed.
//
// That isn't obvious. It would begin to brake further back, and a fall there may beat its brakes.
// But that fall is no steeper than the one that it was taken to gain speed by.
part of physics

pub proof fn would_stop_at_a_held_speed(
  gradients: Gradients,
  train: Train,
  signal: Int,
  distance: Int,
  speed: Int,
) {
  require speed >= 1, stops(gradients, train, signal, distance, speed)
  claim stops_with_pull(gradients, train, signal, distance, speed, 0)

  (whole, time) = (steps_per_meter(train), train.delay.units)
  warning = signal - distance
  last = last_meter_of_delay(gradients, train, warning, speed, distance)
  pull = pull_in_delay(gradients, train, signal, distance, speed)
  near = distance * whole - steps_in_delay(train, speed, pull)
  far = distance * whole - steps_in_delay(train, speed, 0)
  (held, reached) = (speed_after_delay(train, speed, 0), speed_after_delay(train, speed, pull))
  if time > 0 {
    // Wherever it is during its delay, the fall takes no more than `pull` from the brakes.
    prove every meter in distance - last..=distance {
      deceleration(gradients, train, signal - meter) >= -pull
    }

    curve_drops_slowly(gradients, train, signal, pull, distance - last, distance, near, far)
    gain_makes_up_for_it(scale(train), held, pull, time)
    prove reached == held + 9 * pull * time
    prove 400 * scale(train) * held * held
      <= 400 * scale(train) * reached * reached - 2 * whole * pull * (far - near)
  }
}

proof fn gain_makes_up_for_it(unit: Int, held: Int, pull: Int, time: Int) {
  require unit >= 0, held >= 0, pull >= 0, time >= 0

  spec reached = held + 9 * pull * time
  claim 400 * unit * held * held + 3600 * unit * pull * (9 * pull * time * time)
    <= 400 * unit * reached * reached
}

// Going back from `near` to `far` steps, which are between two whole meters, the curve's square
// drops by no more than a free roll would gain.
proof fn curve_drops_slowly(
  gradients: Gradients,
  train: Train,
  signal: Int,
  pull: Int,
  first: Int,
  end: Int,
  near: Int,
  far: Int,
) {
  decreases end - first

  spec whole = steps_per_meter(train)

  require near >= 0, first * whole <= near <= far <= end * whole
  require every meter in first..=end { deceleration(gradients, train, signal - meter) >= -pull }

  claim fine_squared_speed(gradients, train, signal, near) - 2 * whole * pull * (far - near)
    <= fine_squared_speed(gradients, train, signal, far)

  if near == far { return }
  next = (first + 1) * whole
  if near < next {
    drops_slowly_in_a_meter(gradients, train, signal, pull, first, near, min(far, next))
  }

  if far > next {
    curve_drops_slowly(gradients, train, signal, pull, first + 1, end, max(near, next), far)
  }
}

proof fn drops_slowly_in_a_meter(
  gradients: Gradients,
  train: Train,
  signal: Int,
  pull: Int,
  meter: Int,
  near: Int,
  far: Int,
) {
  spec whole = steps_per_meter(train)
  spec nearer = deceleration(gradients, train, signal - meter)
  spec further = deceleration(gradients, train, signal - meter - 1)

  require meter >= 0, meter * whole <= near <= far <= (meter + 1) * whole
  require nearer >= -pull, further >= -pull

  claim fine_squared_speed(gradients, train, signal, near) - 2 * whole * pull * (far - near)
    <= fine_squared_speed(gradients, train, signal, far)

  (a, b) = (near - meter * whole, far - meter * whole)
  in_a_meter(gradients, train, signal, meter, a)
  in_a_meter(gradients, train, signal, meter, b)
  mul_nonnegative(b - a, (2 * whole - a - b) * (nearer + pull) + (a + b) * (further + pull))
}

// The curve's formula for a meter holds at both of its ends.
pub proof fn in_a_meter(gradients: Gradients, train: Train, signal: Int, meter: Int, rest: Int) {
  spec whole = steps_per_meter(train)

  require meter >= 0, 0 <= rest <= whole

  spec nearer = deceleration(gradients, train, signal - meter)
  spec further = deceleration(gradients, train, signal - meter - 1)
  claim fine_squared_speed(gradients, train, signal, meter * whole + rest)
    == whole * whole * squared_speed(gradients, train, signal, meter)
      + 2 * whole * rest * nearer
      + rest * rest * (further - nearer)

  steps = meter * whole + rest
  if rest < whole {
    prove steps / whole == meter and steps % whole == rest
  } else {
    prove steps / whole == meter + 1 and steps % whole == 0
  }
}
