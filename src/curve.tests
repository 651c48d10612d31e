import ./gradients { Gradient }
import ./measures { Slope }

// At 72 km/h, which is 20 m/s, this runs 40 m before its brakes act and 400 m after on the level.
const local = Train { name: "Local", length: 100, top_speed: 72, braking: 0.5, delay: 2 }

fn surveyed(sections: [Gradient]) -> Gradients {
  var gradients = Gradients.new()
  for section in sections { gradients.push(section) }
  gradients
}

// The shortest distance from which `local` stops at 1,000 m, or none if the gradients run out.
fn shortest_stop(sections: [Gradient]) -> Int? {
  gradients = surveyed(sections)
  var curve = try Curve.new(gradients, local, 1000)
  while not curve.stops_from(72) {
    if not curve.extend() { return none }
  }

  curve.reach()
}

test "on a steady slope, the curve agrees with v t + a t² / 2 + (v + a t)² / 2 (b + g i)" {
  expect shortest_stop([Gradient { from: 0, to: 1000, slope: 0 }]) == 440
  expect shortest_stop([Gradient { from: 0, to: 1000, slope: 10 }]) == 375   // 374.39 m
  expect shortest_stop([Gradient { from: 0, to: 1000, slope: -10 }]) == 548  // 547.64 m
}

test "a slope counts by how much of the train is on it" {
  // The train's middle ends 1.25 m higher than it began, which takes the place of 24.525 m.
  climb = [Gradient { from: 0, to: 950, slope: 0 }, Gradient { from: 950, to: 1000, slope: 100 }]
  expect shortest_stop(climb) == 416
}

test "the curve ends where the tail reaches a missing gradient" {
  expect shortest_stop([Gradient { from: 460, to: 1000, slope: 0 }]) == 440
  expect shortest_stop([Gradient { from: each(461, 901), to: 1000, slope: 0 }]) is none
  expect shortest_stop([Gradient { from: 0, to: 999, slope: 0 }]) is none
}

test "a slope that beats the brakes is a runaway" {
  gradients = surveyed([Gradient { from: 0, to: 1000, slope: -51 }])
  var curve = Curve.new(gradients, local, 1000) else panic("it's surveyed")
  expect not curve.ends_in_runaway()
  expect curve.extend() and curve.ends_in_runaway()
}

// What a train of 1 m with a delay of 3 s accelerates by, in m/s², if it's warned at 0 m. The line
// is level but for some single meters, each given by its end and its slope.
fn gain(speed: Speed, dips: [(Int, Slope)]) -> F64 {
  gradients = surveyed(List.filled_by(1001, end => {
    Gradient { from: end - 1, to: end, slope: dips.first_where(dip => dip.0 == end)?.1 else 0 }
  }))

  train = Train { ..local, length: 1, delay: 3 }
  var curve = Curve.new(gradients, train, 1000) else panic("it's surveyed")
  while curve.extend() {}
  F64(curve.delay_run(speed).pull) / 1e8
}

test "the fall counts from the warning to the first meter that's at or past where the brakes act" {
  // It runs exactly 60 m at 72 km/h, and 60.83 m at 73.
  expect gain(72, [(each(0, 1, 60), -100)]) == 0.981 and gain(72, [(61, -100)]) == 0.0
  expect gain(73, [(61, -100)]) == 0.981 and gain(73, [(62, -100)]) == 0.0
}

test "a fall can carry a train on to a steeper one" {
  // The first takes it to 64.41 m, and the second to 68.83 m.
  expect gain(72, [(10, -100), (66, -200)]) == 0.981
  expect gain(72, [(10, -100), (65, -200), (70, -400)]) == 1.962
  expect gain(72, [(10, -100), (65, -200), (69, -400)]) == 3.924
}
