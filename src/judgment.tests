import ./gradients { Gradient, Gradients }
import ./measures { Slope }

// On the level, these need 1,545 m, 1,051 m and 460 m.
const express = Train { name: "Express", length: 200, top_speed: 160, braking: 0.7, delay: 3 }
const freight = Train { name: "Freight", length: 700, top_speed: 80, braking: 0.3, delay: 10.2 }
const local = Train { name: "Local", length: 60, top_speed: 72, braking: 0.5, delay: 3 }

// Judges a signal at 20 km, on a slope that's known from `known_from`.
fn judged(
  slope: Slope,
  known_from: Position,
  warned_at: Position?,
  trains: Trains = [local, express, freight],
) -> (Text, Margin) {
  var gradients = Gradients.new()
  gradients.push(Gradient { from: known_from, to: 20_000, slope })
  signal = Signal {
    post: Post { name: "Home", at: 20_000 },
    warning: warned_at.map(at => Post { name: "Distant", at }),
  }

  judgment = judge(Track { gradients, limits: [] }, trains, signal)
  (trains[judgment.train].name, judgment.margin)
}

test "the fastest train decides on the level, and the weakest brakes on a steep fall" {
  expect judged(0, 0, 18_000) == ("Express", :meters(455))
  expect judged(-20, 0, 18_000) == ("Freight", :meters(-1064))
}

test "a warning at just the required distance is in time" {
  expect judged(0, 0, 18_455).1 == :meters(0)
  expect judged(0, 0, 18_456).1 == :meters(-1)
}

test "a gap under only the longest train still leaves the margin unknown" {
  expect judged(0, 17_500, 18_000) == ("Express", :unknown(455))
}

test "a warning can be too late for certain while its margin is unknown" {
  expect judged(0, 18_500, 19_000) == ("Express", :unknown(-301))
}

test "a train that can't be held is named, with or without a warning" {
  expect judged(-35, 0, each(some(18_000), none)) == ("Freight", :runaway)
}

test "a signal that has no warning has no margin" {
  expect judged(0, 0, none) == ("Express", :no_warning)
}

test "a runaway is reported even if a gradient is missing further back" {
  expect judged(-35, 19_000, 18_000) == ("Freight", :runaway)
}

test "of trains that need the same room, the first is named" {
  twin = Train { ..express, name: "Twin" }
  expect judged(0, 0, 18_000, [local, express, twin]).0 == "Express"
  expect judged(0, 0, 18_000, [local, twin, express]).0 == "Twin"
}

test "of trains that can't be held, the first is named, wherever each runs away" {
  var gradients = Gradients.new()
  gradients.push(Gradient { from: 0, to: 19_900, slope: -200 })
  gradients.push(Gradient { from: 19_900, to: 20_000, slope: 0 })
  signal = Signal { post: Post { name: "Home", at: 20_000 }, warning: none }
  trains: Trains = each([local, express], [express, local])
  judgment = judge(Track { gradients, limits: [] }, trains, signal)
  expect judgment.needs.all(need => need.outcome is :runaway) and judgment.train == 0
}
