// How much room one train needs to stop at one signal.
import ./curve { Curve }
import ./gradients { Gradients }
import ./measures { Position, Speed, Train }
import ./physics
import ./speed_limits { Limit, Lookout }

pub data Track { gradients: Gradients, limits: List<Limit> }

// `spacing` is the distance from the signal's first warning to the signal, or 0 if it has none.
pub data Approach { signal: Position, spacing: Size }

pub type Outcome =
  | stops
  | unknown  // A gradient is missing.
  | runaway  // Somewhere on the approach, the train would roll past the signal even from a stand.

// If the train stops, `meters` is its required distance. Otherwise that's at least `meters`.
pub data Need { outcome: Outcome, meters: Int }

// Whether a train that's warned this far before the signal, at the full speed that it's permitted
// there, stops by the signal.
pub spec fn is_in_time(track: Track, train: Train, signal: Int, distance: Int) -> Bool {
  speed = speed_limits.permitted_speed(track.limits, train, signal - distance)
  physics.stops(track.gradients, train, signal, distance, speed)
}

// The same, if it gained no speed before its brakes acted.
spec fn is_in_time_at_a_held_speed(track: Track, train: Train, signal: Int, distance: Int) -> Bool {
  speed = speed_limits.permitted_speed(track.limits, train, signal - distance)
  physics.stops_with_pull(track.gradients, train, signal, distance, speed, 0)
}

// Whether a warning would be too late everywhere from where it is to just short of this distance.
spec fn is_late_until(track: Track, train: Train, approach: Approach, distance: Int) -> Bool {
  every nearer in approach.spacing..distance {
    not is_in_time(track, train, approach.signal, nearer)
  }
}

// Whether the gradients that are given show a runaway within this distance of the signal.
pub spec fn shows_runaway(track: Track, train: Train, signal: Int, within: Int) -> Bool {
  any distance in 0..=within {
    physics.is_surveyed(track.gradients, train, signal, distance)
      and physics.runs_away(track.gradients, train, signal, distance)
  }
}

// Whether the curve gets this far back from the signal, with no gap or runaway on the way.
spec fn is_reached(track: Track, train: Train, signal: Int, distance: Int) -> Bool {
  physics.is_surveyed(track.gradients, train, signal, distance)
    and not shows_runaway(track, train, signal, distance)
}

// Where limits or falls change, the curve can cross the train's speed several times. The crossing
// that counts is the one next to the warning, so the margin is how far that could move, or has to.
pub spec fn is_need(need: Need, track: Track, train: Train, approach: Approach) -> Bool {
  Approach { signal, spacing } = approach
  furthest = max(need.meters, spacing)
  need.meters >= 1
    and not is_in_time(track, train, signal, need.meters - 1)
    and (need.meters == 1 or is_reached(track, train, signal, need.meters - 1))
    and is_late_until(track, train, approach, need.meters)
    and (every distance in need.meters..=furthest {
      if is_reached(track, train, signal, distance) { is_in_time(track, train, signal, distance) }
    })
    and match need.outcome {
      :stops => is_reached(track, train, signal, furthest)
      :unknown => not physics.is_surveyed(track.gradients, train, signal, furthest)
        and not shows_runaway(track, train, signal, furthest)
      :runaway => shows_runaway(track, train, signal, furthest)
    }
}

// The rule leaves no choice, even of the bound that's given for a need that isn't known.
pub proof fn has_one_need(a: Need, b: Need, track: Track, train: Train, approach: Approach) {
  require is_need(a, track, train, approach), is_need(b, track, train, approach)
  claim a == b
}

// **Never less room than at a held speed.** A train that held its speed would stop from its
// required distance, and from everywhere between that and an earlier warning. If its need isn't
// known, that holds for the bound, as far back as the curve goes.
pub proof fn is_enough_at_a_held_speed(
  need: Need,
  track: Track,
  train: Train,
  approach: Approach,
  distance: Int,
) {
  require is_need(need, track, train, approach)
  require need.meters <= distance <= max(need.meters, approach.spacing)
  require need.outcome is :stops or is_reached(track, train, approach.signal, distance)
  claim is_in_time_at_a_held_speed(track, train, approach.signal, distance)

  speed = speed_limits.permitted_speed(track.limits, train, approach.signal - distance)
  physics.would_stop_at_a_held_speed(track.gradients, train, approach.signal, distance, speed)
}

pub fn room_needed(track: Track, train: Train, approach: Approach) -> Need {
  claim is_need(result, track, train, approach)

  // **Rounded up, and no further.** A required distance rests on gradients that are all given.
  claim if result.outcome is :stops {
    physics.is_surveyed(track.gradients, train, approach.signal, result.meters)
      and is_in_time(track, train, approach.signal, result.meters)
      and not is_in_time(track, train, approach.signal, result.meters - 1)
  }

  Approach { signal, spacing } = approach
  var curve = Curve.new(track.gradients, train, signal)
    else return Need { outcome: :unknown, meters: 1 }

  var lookout = Lookout.new(track.limits, train)

  // `meters` is one more than the furthest distance so far from which the train overruns.
  var permitted = lookout.permitted_at(signal), meters = 1
  while curve.reach() < max(meters, spacing) {
    invariant 1 <= meters <= curve.reach() + 1 and curve.reach() <= max(meters, spacing)
    invariant not shows_runaway(track, train, signal, curve.reach())

    // This is why the answer is rounded up no further than it has to be.
    invariant not is_in_time(track, train, signal, meters - 1)

    // Beyond the warning, the walk only goes on while each place is too late.
    invariant is_late_until(track, train, approach, meters)
    invariant every distance in meters..=curve.reach() {
      is_in_time(track, train, signal, distance)
    }

    invariant every head in permitted.since..=signal - curve.reach() {
      permitted.speed == speed_limits.permitted_speed(track.limits, train, head)
    }

    if not curve.extend() { return Need { outcome: :unknown, meters } }
    if curve.ends_in_runaway() { return Need { outcome: :runaway, meters } }

    head = signal - curve.reach()
    if head < permitted.since { permitted = lookout.permitted_at(head) }
    if not curve.stops_from(permitted.speed) { meters = curve.reach() + 1 }
  }

  Need { outcome: :stops, meters }
}

// What a train is permitted where its need begins. If that's just where its tail clears a limit, it
// was the higher speed a meter later that set the need. Otherwise the two are the same.
pub data StartingSpeeds { at_start: Speed, highest: Speed }

pub fn starting_speeds(
  track: Track,
  train: Train,
  signal: Position,
  meters: Int,
) -> StartingSpeeds {
  at_start = speed_limits.permitted_at(track.limits, train, signal - meters).speed
  just_after = speed_limits.permitted_at(track.limits, train, signal - meters + 1).speed
  StartingSpeeds { at_start, highest: max(at_start, just_after) }
}

// Whether the train's own verdict is clear. This is much quicker than finding the room that it
// needs, since it only tries a warning where there is one.
pub fn is_clear(track: Track, train: Train, approach: Approach) -> Bool {
  claim result
    == (is_reached(track, train, approach.signal, approach.spacing)
      and is_in_time(track, train, approach.signal, approach.spacing))

  Approach { signal, spacing } = approach

  // On a long approach, this saves walking all the way to a gap.
  if track.gradients.gap_before(signal).to > signal - spacing - train.length { return false }

  var curve = Curve.new(track.gradients, train, signal) else return false
  while curve.reach() < spacing {
    if not curve.extend() or curve.ends_in_runaway() { return false }
  }

  curve.stops_from(speed_limits.permitted_at(track.limits, train, signal - spacing).speed)
}
