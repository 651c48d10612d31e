// The diagram's rows of text. Each is drawn on a frame that's as wide as the scale.
import extra/tui { Frame, Style }
import ./editor { Hold }
import ./measures { Thousandths }
import ./review { Review }
import ./viewport { Scale }
import ./wording

const faint = Style { dim: true }
const held_style = Style { color: wording.held_color, bold: true, reverse: true }
const min_tick_columns = 10

// Takes three rows: the names, the track with its signals, and the margins.
pub fn draw_signals(
  edit frame: Frame,
  top: Int,
  scale: Scale,
  reviewed: Review,
  selected: Size,
  held: Hold?,
) {
  layout = reviewed.layout
  track = top + 1
  frame.put(0, track, "─".repeat(scale.columns), faint)
  draw_room(edit frame, track, scale, reviewed, selected)
  for sharing in layout.distants.chunks_by(distant => scale.column(distant.at)) {
    frame.put(scale.column(sharing[0].at), track, "◇", Style {})
  }

  // Where signals share a column, the worst is drawn last.
  for index in reverse reviewed.order {
    style = wording.margin_style(reviewed.judgments[index].margin)
    frame.put(scale.column(layout.signals[index].post.at), track, "●", style)
  }

  // Where labels would collide, the held post's, the selection's and then the worst have the room.
  var names = Labels.new(scale, top), margins = Labels.new(scale, top + 2)
  if held is some(hold) {
    frame.put(scale.column(hold.at), track, wording.held_mark, held_style)

    // The selected signal's label is first anyway, and stands out.
    if hold.at != layout.signals[selected].post.at {
      _ = names.put(edit frame, hold.at, hold.post.name, held_style)
    }
  }

  for place, index in [selected] + reviewed.order {
    signal = layout.signals[index]
    margin = reviewed.judgments[index].margin
    style = Style { ..wording.margin_style(margin), reverse: place == 0 }
    if names.put(edit frame, signal.post.at, signal.post.name, style) {
      _ = margins.put(edit frame, signal.post.at, wording.margin(margin), style)
    }

    if place == 0 and signal.warning is some(first) {
      _ = names.put(edit frame, first.at, first.name, Style { bold: true })
      _ = margins.put(edit frame, first.at, "warning", Style { bold: true })
    }
  }

  for distant in layout.distants { _ = names.put(edit frame, distant.at, distant.name, faint) }
}

// Marks the room that the selected signal needs, and the part of that which is before its warning.
fn draw_room(edit frame: Frame, row: Int, scale: Scale, reviewed: Review, selected: Size) {
  judged = reviewed.judgments[selected]
  if judged.margin is :runaway { return }

  signal = reviewed.layout.signals[selected]
  start = signal.post.at - judged.needs[judged.train].meters
  style = wording.margin_style(judged.margin)
  fill(edit frame, row, scale.columns_of(start, signal.post.at), "━", style)
  if signal.warning is some(first) and start < first.at {
    fill(edit frame, row, scale.columns_of(start, first.at), "█", style)
  }
}

fn fill(edit frame: Frame, row: Int, columns: (Int, Int), mark: Str, style: Style) {
  for column in columns.0..columns.1 { frame.put(column, row, mark, style) }
}

pub fn draw_axis(edit frame: Frame, row: Int, scale: Scale) {
  step = round_step((scale.shown.span() * min_tick_columns).ceil_div(scale.columns))
  for position in scale.shown.from.ceil_div(step) * step..scale.shown.to by step {
    label = "╵{Thousandths.units(position).text().without_trailing_zeros()}"
    column = scale.column(position)
    if column + label.char_count() <= scale.columns { frame.put(column, row, label, faint) }
  }
}

// The least of 1, 2, 5, 10, 20 and so on that's at least this.
pub fn round_step(least: Int) -> Int {
  claim result >= 1

  var power = 1
  loop {
    for step in [power, 2 * power, 5 * power] {
      if step >= least { return step }
    }

    power *= 10
  }
}

// A row of labels that never overlap or touch.
type Labels { scale: Scale, row: Int, is_taken: List<Bool> }

fn Labels.new(scale: Scale, row: Int) -> Labels {
  Labels { scale, row, is_taken: List.filled(scale.columns, false) }
}

// Centers a label on a position. Returns false if that's out of sight or there's no room.
fn Labels.put(edit self, edit frame: Frame, position: Int, text: Str, style: Style) -> Bool {
  column = @scale.column(position)
  if not (0 <= column < @scale.columns) or @is_taken[column] { return false }

  width = tui.display_width(text)
  if width > @scale.columns { return false }

  first = (column - width / 2).clamp(0, @scale.columns - width)
  if @is_taken[max(first - 1, 0)..min(first + width + 1, @scale.columns)].has(true) { return false }

  for taken in first..first + width { @is_taken[taken] = true }
  frame.put(first, @row, text, style)
  true
}
