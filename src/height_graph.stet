// The rise and fall of the line. Heights are relative, and mean nothing across a gap.
import extra/tui { Frame, Style }
import ./gradients { Gradients }
import ./plot { Plot }
import ./viewport { Scale }

// The graph covers at least this many meters of height, so that a slight slope looks slight.
const min_range = 4.0

// The part of a section that's on the screen, with the heights of its ends in meters.
data Ramp { from: Int, to: Int, start: F64, end: F64 }

pub fn draw(edit frame: Frame, top: Int, rows: Size, scale: Scale, gradients: Gradients) {
  require rows > 0

  var ramps = List<Ramp>(), height = 0.0, low = 0.0, high = 0.0
  for section in gradients.sections {
    (from, to) = (max(section.from, scale.shown.from), min(section.to, scale.shown.to))
    if from >= to { continue }
    end = height + F64(section.slope.units * (to - from)) / 1e6
    ramps.push(Ramp { from, to, start: height, end })
    (height, low, high) = (end, min(low, end), max(high, end))
  }

  // The ground is filled in, and has one dot even where it's lowest.
  var graph = Plot.new(scale, rows, low, max(high, low + min_range))
  for ramp in ramps {
    (first, end) = graph.scale.columns_of(ramp.from, ramp.to)
    for column in first..end {
      along = (graph.scale.middle(column) - F64(ramp.from)) / F64(ramp.to - ramp.from)
      surface = ramp.start + (ramp.end - ramp.start) * along.clamp(0.0, 1.0)
      graph.stroke(column, low, surface, Style { dim: true })
    }
  }

  graph.draw(edit frame, top)
}
