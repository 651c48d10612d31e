// The graph of speed along the line: what one train is permitted, and the stopping curves.
import extra/tui { Run, Style }
import ./focus { Focus }
import ./judgment { Signal }
import ./measures { Train }
import ./outline { Outline, Outlines }
import ./plot { Plot }
import ./review { Review }
import ./speed_limits { Limit }
import ./viewport { Scale }
import ./wording

const permitted_style = Style { color: :blue }
const other_train_style = Style { dim: true }

// On a long route, clear curves that are narrower than this would merge into a block, and hide the
// others.
const min_clear_dots = 3

// The top of the graph is a multiple of this, in km/h.
const speed_step = 20

// Each signal has the curve of the train that decides it, and the selected one has every train's.
// If the user has chosen a train, there are only its curves, colored by its own margins.
pub fn plot(scale: Scale, rows: Size, reviewed: Review, outlines: Outlines, focus: Focus) -> Plot {
  require rows > 0

  layout = reviewed.layout
  selected = focus.signal(reviewed)
  train = layout.trains[focus.train_at(reviewed, selected)]
  dots = Scale { ..scale, columns: scale.columns * 2 }
  permitted = lowest_permitted(layout.track.limits, train, dots)

  var highest = permitted.max() else panic("a scale has columns")
  for curves in outlines {
    for curve in curves { highest = max(highest, curve.top_speed) }
  }

  var graph = Plot.new(scale, rows, 0.0, (highest / F64(speed_step)).ceil() * F64(speed_step))
  graph.line(0, permitted, permitted_style)
  if focus.train is none {
    for curve in outlines[selected] {
      draw_curve(edit graph, layout.signals[selected], curve, other_train_style)
    }
  }

  // Where curves cross, the worst and then the selected one are on top.
  for index in reverse [selected] + reviewed.order {
    (signal, judged) = (layout.signals[index], reviewed.judgments[index])
    margin = if focus.train is some(chosen) {
      judgment.margin_for(signal, judged.needs[chosen])
    } else {
      judged.margin
    }

    curve = outlines[index][focus.train_at(reviewed, index)]
    is_narrow = curve.length() * dots.columns < min_clear_dots * dots.shown.span()
    if is_narrow and index != selected and review.verdict(margin) is :clear { continue }

    style = Style { ..wording.margin_style(margin), bold: index == selected }
    shade_late_part(edit graph, signal, curve, style)
    draw_curve(edit graph, signal, curve, style)
  }

  graph
}

// The lowest speed that the train is permitted with its head anywhere in each column.
fn lowest_permitted(limits: [Limit], train: Train, scale: Scale) -> List<F64> {
  var lowest = List.filled(scale.columns, F64(train.top_speed))
  for limit in limits {
    (first, end) = scale.columns_of(limit.from, limit.to + train.length)
    for column in first..end { lowest[column] = min(lowest[column], F64(limit.speed)) }
  }

  lowest
}

fn draw_curve(edit graph: Plot, signal: Signal, curve: Outline, style: Style) {
  at = signal.post.at
  (first, end) = graph.scale.columns_of(at - curve.length(), at)
  if first >= end { return }

  speeds = List.filled_by(end - first, i => curve.speed_at(F64(at) - graph.scale.middle(first + i)))
  graph.line(first, speeds, style)

  // The last of the fall is too steep for the middle of a column to catch.
  if at <= graph.scale.shown.to { graph.stroke(end - 1, speeds[speeds.size - 1], 0.0, style) }
}

// Fills in under the part of a curve that comes before its warning.
fn shade_late_part(edit graph: Plot, signal: Signal, curve: Outline, style: Style) {
  warning = signal.warning else return
  start = signal.post.at - curve.length()
  if start >= warning.at { return }

  (first, end) = graph.scale.columns_of(start, warning.at)
  for column in first..end {
    speed = curve.speed_at(F64(signal.post.at) - graph.scale.middle(column))
    graph.stroke(column, 0.0, speed, style)
  }
}

// A long name pushes the end off the screen, so the notice of a chosen train comes first.
pub fn legend(reviewed: Review, focus: Focus) -> List<Run> {
  train = reviewed.layout.trains[focus.train_at(reviewed, focus.signal(reviewed))]
  marks: List<Run> = [
    Run { text: "⠒⠒ permitted for {train.name}  ", style: permitted_style },
    Run { text: "⠒⢄ stopping  " },
    Run { text: "⣿⣿ too late  ", style: Style { color: wording.color(:too_late) } },
  ]
  if focus.train is none {
    marks + [Run { text: "⠒⢄ other trains", style: other_train_style }]
  } else {
    [Run { text: "this train only  ", style: Style { bold: true } }] + marks
  }
}
