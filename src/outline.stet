// The shapes of the stopping curves, kept as a few points each so that any zoom draws quickly.
import ./braking { Need, Track }
import ./curve { Curve }
import ./judgment { Signal }
import ./measures { Position, Train }
import ./physics
import ./review { Layout, Review }

const max_segments = 64

// On a steady slope the squared speed is linear in the distance, so little is lost between points.
data Point { distance: Int, squared_speed: F64 }

// A train runs at `top_speed` until it meets the curve through `points`.
pub type Outline { pub readonly top_speed: F64, points: List<Point> }
  claim @points.size > 0

// By signal, and then by train.
pub type Outlines = List<List<Outline>>

pub fn trace_all(reviewed: Review) -> Outlines {
  // **A curve is as long as its required distance,** for each train at each signal.
  claim result.size == reviewed.judgments.size
  claim every signal, judged in reviewed.judgments { span_all(result[signal], judged.needs) }

  var outlines = Outlines()
  for index, signal in reviewed.layout.signals {
    invariant outlines.size == index

    outlines.push(trace_signal(reviewed.layout, signal, reviewed.judgments[index].needs))
  }

  outlines
}

pub fn trace_signal(layout: Layout, signal: Signal, needs: [Need]) -> List<Outline> {
  proved require needs.size == layout.trains.size
  proved require every i, train in layout.trains {
    braking.is_need(needs[i], layout.track, train, signal.approach())
  }

  claim span_all(result, needs)

  var outlines = List<Outline>()
  for index, train in layout.trains {
    outlines.push(Outline.new(layout.track, train, signal.post.at, needs[index].meters))
  }

  outlines
}

// If a need isn't known, the last meter of its bound may have no gradient.
pub spec fn span_all(outlines: [Outline], needs: [Need]) -> Bool {
  outlines.size == needs.size and every i, need in needs {
    length = outlines[i].length()
    length == need.meters or (need.outcome is not :stops and length == need.meters - 1)
  }
}

// Goes back `meters` from the signal, or as far as there are gradients.
pub fn Outline.new(track: Track, train: Train, signal: Position, meters: Int) -> Outline {
  require meters >= 1

  claim 0 <= result.length() <= meters
  claim result.length() == 0 or physics.is_surveyed(track.gradients, train, signal, result.length())
  claim result.length() == meters
    or not physics.is_surveyed(track.gradients, train, signal, result.length() + 1)

  var points: List<Point> = [Point { distance: 0, squared_speed: 0.0 }]
  if Curve.new(track.gradients, train, signal) is some(start) {
    var curve = start
    step = meters.ceil_div(max_segments)
    while curve.reach() < meters and curve.extend() {
      invariant if curve.reach() % step == 0 { points[points.size - 1].distance == curve.reach() }

      if curve.reach() % step == 0 { points.push(far_end(curve)) }
    }

    if curve.reach() % step != 0 { points.push(far_end(curve)) }
  }

  top_speed = braking.starting_speeds(track, train, signal, meters).highest
  Outline { top_speed: F64(top_speed), points }
}

fn far_end(curve: Curve) -> Point {
  Point { distance: curve.reach(), squared_speed: curve.rough_squared_speed() }
}

pub fn Outline.length(self) -> Int { @points[@points.size - 1].distance }

// The speed in km/h at a distance from the signal. Past either end, it's the speed at that end.
pub fn Outline.speed_at(self, distance: F64) -> F64 {
  next = @points.partition_point(point => F64(point.distance) < distance)
  squared_speed = if next == 0 {
    0.0
  } else if @points.get(next) is some(further) {
    nearer = @points[next - 1]
    along = (distance - F64(nearer.distance)) / F64(further.distance - nearer.distance)
    nearer.squared_speed + (further.squared_speed - nearer.squared_speed) * along
  } else {
    @points[next - 1].squared_speed
  }

  // A runaway's curve goes below 0.
  min(max(squared_speed, 0.0).sqrt(), @top_speed)
}
