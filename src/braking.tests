import random
import ./gradients { Gradient }
import ./measures { Thousandths, Tenths }

const express = Train { name: "Express", length: 200, top_speed: 160, braking: 0.7, delay: 3 }

fn track_of(sections: [Gradient], take limits: List<Limit>) -> Track {
  var gradients = Gradients.new()
  for section in sections { gradients.push(section) }
  Track { gradients, limits }
}

const level = [Gradient { from: 0, to: 10_000, slope: 0 }]

fn need_at_5000(
  sections: [Gradient],
  take limits: List<Limit>,
  train: Train,
  spacing: Size,
) -> Need {
  room_needed(track_of(sections, limits), train, Approach { signal: 5000, spacing })
}

fn stops_in(meters: Int) -> Need { Need { outcome: :stops, meters } }

test "the distance is rounded up once, wherever the warning is" {
  // 83.33 m and 551.15 m, which would make 636 if each were rounded.
  limits = [Limit { from: 0, to: 10_000, speed: 100 }]
  expect need_at_5000(level, limits, express, each(0, 1, 634, 635, 636, 4000)) == stops_in(635)
}

test "a distance that's already whole isn't rounded up" {
  train = Train { ..express, top_speed: 72, braking: 0.5 }
  expect need_at_5000(level, [], train, 1000) == stops_in(460)
}

test "a long train is held to a limit for longer, and so needs less room" {
  limits = [Limit { from: 0, to: 4000, speed: 40 }]
  expect need_at_5000(level, limits, express, 1200) == stops_in(801)
  expect need_at_5000(level, limits, Train { ..express, length: 700 }, 1200) == stops_in(301)
  expect need_at_5000(level, limits, Train { ..express, length: 1000 }, 1200) == stops_in(122)
}

test "a low limit at the signal doesn't excuse a warning that's passed at speed" {
  limits = [Limit { from: 4500, to: 6000, speed: 40 }]
  expect need_at_5000(level, limits, express, 600) == stops_in(1545)
  expect need_at_5000(level, limits, express, 500) == stops_in(122)
}

test "a gap anywhere from the tail at the warning to the signal leaves the need unknown" {
  gap = each(2800, 3100, 4999)
  sections = [
    Gradient { from: 0, to: gap, slope: 0 },
    Gradient { from: gap + 1, to: 6000, slope: 0 },
  ]
  expect need_at_5000(sections, [], express, 2000).outcome is :unknown
}

test "a gap that the train is never on doesn't matter" {
  sections = [Gradient { from: 2800, to: 5000, slope: 0 }]
  expect need_at_5000(sections, [], express, 2000) == stops_in(1545)
}

test "a curve that ends at a gap still shows how much is needed at least" {
  sections = [Gradient { from: 3800, to: 5000, slope: 0 }]
  expect need_at_5000(sections, [], express, 500) == Need { outcome: :unknown, meters: 1001 }
}

test "a short steep dip is made up for, and a long one is a runaway" {
  with_dip_from = each((4000, Outcome.stops), (3000, Outcome.runaway))
  sections = [
    Gradient { from: 0, to: with_dip_from.0, slope: 0 },
    Gradient { from: with_dip_from.0, to: 4200, slope: -150 },
    Gradient { from: 4200, to: 5000, slope: 0 },
  ]
  expect need_at_5000(sections, [], express, 1000).outcome == with_dip_from.1
}

test "a steep fall isn't a runaway for certain if there's a gap between it and the signal" {
  sections = [
    Gradient { from: 0, to: 4200, slope: -150 },
    Gradient { from: 4500, to: 5000, slope: 0 },
  ]
  expect need_at_5000(sections, [], express, 2000) == Need { outcome: :unknown, meters: 301 }
}

test "the ends of every range are in reach of the arithmetic" {
  train = Train { name: "Largest", length: 10_000, top_speed: 1000, braking: 10, delay: 600 }
  sections = [Gradient { from: -10_000_000, to: 10_000_000, slope: 1000 }]
  expect need_at_5000(sections, [], train, 0) == stops_in(168_615)
}

test "the arithmetic also reaches the most speed that a train can gain" {
  train = Train { name: "Largest", length: 10_000, top_speed: 1000, braking: 10, delay: 600 }
  sections = [
    Gradient { from: -10_000_000, to: -1_000_000, slope: -1000 },
    Gradient { from: -1_000_000, to: 5000, slope: 1000 },
  ]
  expect need_at_5000(sections, [], train, 2_000_000) == stops_in(2_891_381)
}

// The model drives a train forward through time, in floats, and shares nothing with the code.

fn model_speed(limits: [Limit], train: Train, head: Int) -> Int {
  var speed = train.top_speed
  for limit in limits {
    for point in head - train.length..=head {
      if limit.from <= point < limit.to { speed = min(speed, limit.speed) }
    }
  }

  speed
}

fn model_height(sections: [Gradient], at: F64) -> F64 {
  var height = 0.0
  for section in sections {
    covered = at.clamp(F64(section.from), F64(section.to)) - F64(section.from)
    height += covered * F64(section.slope.units) / 1e6
  }

  height
}

// The average under the train.
fn model_slope(sections: [Gradient], train: Train, head: F64) -> F64 {
  length = F64(train.length)
  (model_height(sections, head) - model_height(sections, head - length)) / length
}

// Where a train's head is, and its speed in m/s.
data Motion { at: F64, speed: F64 }

// A train that's warned at `head`, once it has accelerated for its whole delay by this fall.
fn after_delay(train: Train, head: Int, km_per_hour: Int, fall: F64) -> Motion {
  (time, gain) = (F64(train.delay.units) / 10.0, 9.81 * fall)

  // This is exact if it's a whole number of meters.
  held = F64(km_per_hour * train.delay.units) / 36.0
  Motion {
    at: F64(head) + held + gain * time * time / 2.0,
    speed: F64(km_per_hour) / 3.6 + gain * time,
  }
}

// Where a train comes to a stand if it's warned at `head`.
fn model_stop(sections: [Gradient], limits: [Limit], train: Train, head: Int) -> F64 {
  speed = model_speed(limits, train, head)
  var fall = 0.0, meter = F64(head)
  loop {
    fall = max(fall, -model_slope(sections, train, meter))
    braking = after_delay(train, head, speed, fall)
    if meter >= braking.at { return brake_to_a_stand(sections, train, braking) }
    meter += 1.0
  }
}

// A train that isn't following the rule, and just rolls down each fall as it comes.
fn after_rolling(sections: [Gradient], train: Train, head: Int, km_per_hour: Int) -> Motion {
  tick = 0.02
  var at = F64(head), speed = F64(km_per_hour) / 3.6
  for _ in 0..train.delay.units * 5 {
    gain = 9.81 * max(-model_slope(sections, train, at + speed * tick / 2.0), 0.0)
    at += speed * tick + gain * tick * tick / 2.0
    speed += gain * tick
  }

  Motion { at, speed }
}

fn brake_to_a_stand(sections: [Gradient], train: Train, start: Motion) -> F64 {
  tick = 0.05
  var at = start.at, speed = start.speed
  loop {
    slope = model_slope(sections, train, at + speed * tick / 2.0)
    deceleration = F64(train.braking.units) / 1000.0 + 9.81 * slope
    if speed <= deceleration * tick { return at + speed * speed / (2.0 * deceleration) }
    at += speed * tick - deceleration * tick * tick / 2.0
    speed -= deceleration * tick
  }
}

test "a train that's driven forward stops from the required distance, and not from a meter less" (
  seed: u64,
) {
  var rng = random.new(seed), sections = List<Gradient>(), limits = List<Limit>()
  var from = -3000
  while from < 6000 {
    to = from + 1 + rng.below(700)
    sections.push(Gradient { from, to, slope: Thousandths.units(rng.below(50_000) - 25_000) })
    from = to
  }

  for _ in 0..rng.below(5) {
    start = 3000 + rng.below(2200)
    limits.push(Limit { from: start, to: start + 1 + rng.below(900), speed: 10 + rng.below(120) })
  }

  train = Train {
    name: "Any",
    length: 1 + rng.below(800),
    top_speed: 20 + rng.below(120),
    braking: Thousandths.units(400 + rng.below(800)),
    delay: Tenths.units(rng.below(120)),
  }

  spacing = rng.below(2000)
  need = need_at_5000(sections, limits, train, spacing)

  // The model's own error is well under this.
  centimeter = 0.01
  expect need.outcome is :stops
  expect model_stop(sections, limits, train, 5000 - need.meters) <= 5000.0 + centimeter
  expect model_stop(sections, limits, train, 5001 - need.meters) > 5000.0 - centimeter

  overrun = model_stop(sections, limits, train, 5000 - spacing) - 5000.0
  expect if need.meters <= spacing { overrun <= centimeter } else { overrun > -centimeter }

  // Whatever the rule says, there's room for a train that holds its speed, or that gravity drives.
  for head in [5000 - need.meters, 5000 - max(need.meters, spacing)] {
    speed = model_speed(limits, train, head)
    for start in [
      after_delay(train, head, speed, 0.0),
      after_rolling(sections, train, head, speed),
    ] {
      expect brake_to_a_stand(sections, train, start) <= 5000.0 + centimeter
    }
  }
}
