// The rows that give a value for each stretch of the line: speed limits and slopes. Where several
// stretches share a column, it shows the one that a reviewer mustn't miss.
import extra/tui { Frame, Style }
import ./gradients { Gradients }
import ./measures { Slope, Speed }
import ./speed_limits { Limit }
import ./viewport { Scale }

const faint = Style { dim: true }

// The lowest limit that each column touches.
pub fn lowest_limits(limits: [Limit], scale: Scale) -> List<Speed?> {
  var lowest = List<Speed?>.filled(scale.columns, none)
  for limit in limits {
    (first, end) = scale.columns_of(limit.from, limit.to)
    for column in first..end {
      lowest[column] = min(lowest[column] else limit.speed, limit.speed)
    }
  }

  lowest
}

// The steepest fall that each column touches, or none if any of its gradient is missing.
pub fn lowest_slopes(gradients: Gradients, scale: Scale) -> List<Slope?> {
  var lowest = List<Slope?>.filled(scale.columns, none)
  var gaps = List<(Int, Int)>(), known_to = scale.shown.from
  for section in gradients.sections {
    if section.from > known_to { gaps.push((known_to, section.from)) }
    known_to = max(known_to, section.to)
    (first, end) = scale.columns_of(section.from, section.to)
    for column in first..end {
      lowest[column] = min(lowest[column] else section.slope, section.slope)
    }
  }

  gaps.push((known_to, scale.shown.to))
  for (from, to) in gaps {
    (first, end) = scale.columns_of(from, to)
    for column in first..end { lowest[column] = none }
  }

  lowest
}

pub fn draw_limits(edit frame: Frame, row: Int, scale: Scale, limits: [Limit]) {
  var column = 0
  for run in lowest_limits(limits, scale).chunks_by(speed => speed) {
    if run[0] is some(speed) {
      draw_run(edit frame, column, row, run.size, "{speed}", Style { color: :blue, bold: true })
    }

    column += run.size
  }
}

pub fn draw_slopes(edit frame: Frame, row: Int, scale: Scale, gradients: Gradients) {
  var column = 0
  for run in lowest_slopes(gradients, scale).chunks_by(slope => slope) {
    if run[0] is some(slope) {
      sign = if slope > 0 { "+" } else { "" }
      label = "{sign}{slope.text().without_trailing_zeros()}"
      draw_run(edit frame, column, row, run.size, label, Style {})
    } else {
      frame.put(column, row, "?".repeat(run.size), Style { color: :yellow, reverse: true })
    }

    column += run.size
  }
}

// A number that doesn't fit is left out, since a part of it would read as another number.
fn draw_run(edit frame: Frame, column: Int, row: Int, width: Size, label: Str, style: Style) {
  frame.put(column, row, "├{"─".repeat(width - 1)}", faint)
  if label.size < width {
    frame.put(column + 1 + (width - 1 - label.size) / 2, row, label, style)
  }
}
