// Why the curve's test of a stop, in numbers that fit an i128, is the one that physics.stet
// defines.
part of curve

proof fn stops_in_smaller_numbers(
  gradients: Gradients,
  train: Train,
  signal: Int,
  distance: Int,
  speed: Int,
  run: DelayRun,
  bend: Int,
) {
  spec (meter, gone, unit) = (distance - run.meters, run.steps, physics.scale(train))
  spec further = physics.deceleration(gradients, train, signal - meter)
  spec nearer = physics.deceleration(gradients, train, signal - meter + 1)

  require run.is_for(train, speed), meter > 0
  require bend * (400 * unit) <= gone * gone * (further - nearer) < (bend + 1) * (400 * unit)

  spec available =
    8100 * unit * physics.squared_speed(gradients, train, signal, meter) - 9 * gone * further + bend
  spec reached = physics.speed_after_delay(train, speed, run.pull)
  claim physics.stops_with_pull(gradients, train, signal, distance, speed, run.pull)
    == (reached * reached <= available)

  whole = physics.steps_per_meter(train)
  steps = distance * whole - physics.steps_in_delay(train, speed, run.pull)
  prove steps == meter * whole - gone
  physics.in_a_meter(gradients, train, signal, meter - 1, whole - gone)
  prove physics.squared_speed(gradients, train, signal, meter)
    == physics.squared_speed(gradients, train, signal, meter - 1) + further + nearer
  exact = physics.fine_squared_speed(gradients, train, signal, steps)
  rounding_down_loses_nothing(400 * unit, reached * reached, exact, available)
}

proof fn rounding_down_loses_nothing(divisor: Int, whole: Int, exact: Int, quotient: Int) {
  require divisor > 0, divisor * quotient <= exact < divisor * (quotient + 1)
  claim (divisor * whole <= exact) == (whole <= quotient)
}
