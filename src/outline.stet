// The shapes of the stopping curves, kept as a few points each so that any zoom draws quickly.
import ./braking { Track }
import ./curve { Curve }
import ./measures { Position, Train }
import ./review { Review }
import ./speed_limits { permitted_at }

const max_segments = 64

// On a steady slope the squared speed is linear in the distance, so little is lost between points.
data Point { distance: Int, squared_speed: F64 }

// A train runs at `top_speed` until it meets the curve through `points`.
pub type Outline { pub readonly top_speed: F64, points: List<Point> }

// By signal, and then by train.
pub type Outlines = List<List<Outline>>

pub fn trace_all(reviewed: Review) -> Outlines {
  layout = reviewed.layout
  List.filled_by(layout.signals.size, signal => List.filled_by(layout.trains.size, train => {
    meters = reviewed.judgments[signal].needs[train].meters
    Outline.new(layout.track, layout.trains[train], layout.signals[signal].post.at, meters)
  }))
}

// Goes back `meters` from the signal, or as far as there are gradients.
pub fn Outline.new(track: Track, train: Train, signal: Position, meters: Int) -> Outline {
  var points: List<Point> = [Point { distance: 0, squared_speed: 0.0 }]
  if Curve.new(track.gradients, train, signal) is some(start) {
    var curve = start
    step = meters.ceil_div(max_segments)
    while curve.reach() < meters and curve.extend() {
      if curve.reach() % step == 0 { points.push(far_end(curve)) }
    }

    if curve.reach() % step != 0 { points.push(far_end(curve)) }
  }

  // If the need ends where the tail clears a limit, it was the speed just after that which set it.
  top_speed = max(
    permitted_at(track.limits, train, signal - meters).speed,
    permitted_at(track.limits, train, signal - meters + 1).speed,
  )
  Outline { top_speed: F64(top_speed), points }
}

fn far_end(curve: Curve) -> Point {
  Point { distance: curve.reach(), squared_speed: curve.rough_squared_speed() }
}

pub fn Outline.length(self) -> Int { @points[@points.size - 1].distance }

// The speed in km/h at a distance from the signal. Past either end, it's the speed at that end.
pub fn Outline.speed_at(self, distance: F64) -> F64 {
  next = @points.partition_point(point => F64(point.distance) < distance)
  squared_speed = if next == 0 {
    0.0
  } else if @points.get(next) is some(further) {
    nearer = @points[next - 1]
    along = (distance - F64(nearer.distance)) / F64(further.distance - nearer.distance)
    nearer.squared_speed + (further.squared_speed - nearer.squared_speed) * along
  } else {
    @points[next - 1].squared_speed
  }

  // A runaway's curve goes below 0.
  min(max(squared_speed, 0.0).sqrt(), @top_speed)
}
