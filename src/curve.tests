import ./gradients { Gradient }

// At 72 km/h, which is 20 m/s, this runs 40 m before its brakes act and 400 m after on the level.
const local = Train { name: "Local", length: 100, top_speed: 72, braking: 0.5, delay: 2 }

fn surveyed(sections: [Gradient]) -> Gradients {
  var gradients = Gradients.new()
  for section in sections { gradients.push(section) }
  gradients
}

// The shortest distance from which `local` stops at 1,000 m, or none if the gradients run out.
fn shortest_stop(sections: [Gradient]) -> Int? {
  gradients = surveyed(sections)
  var curve = try Curve.new(gradients, local, 1000)
  while not curve.stops_from(72) {
    if not curve.extend() { return none }
  }

  curve.reach()
}

test "on a steady slope, the curve agrees with v t + v² / 2 (b + g i)" {
  expect shortest_stop([Gradient { from: 0, to: 1000, slope: 0 }]) == 440
  expect shortest_stop([Gradient { from: 0, to: 1000, slope: 10 }]) == 375   // 374.39 m
  expect shortest_stop([Gradient { from: 0, to: 1000, slope: -10 }]) == 538  // 537.64 m
}

test "a slope counts by how much of the train is on it" {
  // The train's middle ends 1.25 m higher than it began, which takes the place of 24.525 m.
  climb = [Gradient { from: 0, to: 950, slope: 0 }, Gradient { from: 950, to: 1000, slope: 100 }]
  expect shortest_stop(climb) == 416
}

test "the curve ends where the tail reaches a missing gradient" {
  expect shortest_stop([Gradient { from: 460, to: 1000, slope: 0 }]) == 440
  expect shortest_stop([Gradient { from: each(461, 901), to: 1000, slope: 0 }]) is none
  expect shortest_stop([Gradient { from: 0, to: 999, slope: 0 }]) is none
}

test "a slope that beats the brakes is a runaway" {
  gradients = surveyed([Gradient { from: 0, to: 1000, slope: -51 }])
  var curve = Curve.new(gradients, local, 1000) else panic("it's surveyed")
  expect not curve.ends_in_runaway()
  expect curve.extend() and curve.ends_in_runaway()
}
