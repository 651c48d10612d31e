// Stacks the lanes of the diagram along one scale, with their captions at the left.
import extra/tui { Frame, Style }
import ./bands
import ./editor { Editor }
import ./height_graph
import ./lanes
import ./speed_graph
import ./viewport { Scale }

const caption_columns = 7

// The signals, the limits, the slopes and the axis. The graphs share the rows that are left.
const text_rows = 6

pub fn draw(edit frame: Frame, editor: Editor) {
  if frame.columns <= caption_columns { return }

  focus = editor.focus
  reviewed = editor.plan.reviewed
  scale = Scale { shown: focus.viewport.shown, columns: frame.columns - caption_columns }
  var body = Frame.new((scale.columns, frame.rows))
  axis_row = frame.rows - 1
  slopes_row = axis_row - 1
  height_rows = max(frame.rows - text_rows, 0) / 4
  height_row = slopes_row - height_rows
  limits_row = height_row - 1
  signals_row = limits_row - 3
  track = reviewed.layout.track
  selected = focus.signal(reviewed)

  // The legend has the top row.
  if signals_row > 1 {
    graph = speed_graph.plot(scale, signals_row - 1, reviewed, editor.plan.outlines, focus)
    if reviewed.layout.signals[selected].warning is some(first) {
      for row in 1..signals_row { body.put(scale.column(first.at), row, "┊", Style {}) }
    }

    graph.draw(edit body, 1)
    body.put_row(0, 0, speed_graph.legend(reviewed, focus))
    caption(edit frame, 0, "km/h")
    for speed in [graph.high / 2.0, 0.0, graph.high] {
      caption(edit frame, 1 + graph.row_of(speed), "{speed}")
    }
  }

  caption(edit frame, signals_row, "Signal")
  caption(edit frame, signals_row + 2, "Margin")
  lanes.draw_signals(edit body, signals_row, scale, reviewed, selected, editor.held)

  caption(edit frame, limits_row, "Limit")
  bands.draw_limits(edit body, limits_row, scale, track.limits)

  if height_rows > 0 {
    caption(edit frame, slopes_row - 1, "Height")
    height_graph.draw(edit body, height_row, height_rows, scale, track.gradients)
  }

  caption(edit frame, slopes_row, "‰")
  bands.draw_slopes(edit body, slopes_row, scale, track.gradients)

  caption(edit frame, axis_row, "km")
  lanes.draw_axis(edit body, axis_row, scale)
  frame.put_frame(caption_columns, 0, body)
}

fn caption(edit frame: Frame, row: Int, text: Str) {
  frame.put(0, row, text.pad_start(caption_columns - 1), Style { dim: true })
}
