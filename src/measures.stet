// The measures of a railway line, and the trains that run on it. Trains run toward higher
// positions, and a train's position is that of its head.

// The ranges are far beyond any real railway. They're here to keep the arithmetic exact.
pub const max_position = 10_000_000

// Meters along the line.
pub type Position = Int where -max_position <= it <= max_position

// Kilometers an hour.
pub type Speed = Int where 1 <= it <= 1000

// Meters.
pub type TrainLength = Int where 1 <= it <= 10_000

pub type Thousandths = Decimal(3)
pub type Tenths = Decimal(1)

// Per mille, and positive where the line rises.
pub type Slope = Thousandths where -1000 <= it <= 1000

// Meters per second squared.
pub type Deceleration = Thousandths where 0.01 <= it <= 10

// Seconds.
pub type Delay = Tenths where 0 <= it <= 600

// `braking` is what the brakes do on level track, and `delay` is the time from a warning until they
// act.
pub data Train {
  name: Text,
  length: TrainLength,
  top_speed: Speed,
  braking: Deceleration,
  delay: Delay,
}
