// What each train needs at the selected signal.
import extra/term_ui as ui
import extra/tui { Style }
import ./focus { Focus }
import ./braking { Need, StartingSpeeds, Track }
import ./judgment
import ./measures { Position, Train }
import ./review { Review }
import ./wording

const heading = Style { bold: true }

// Of the columns after the name.
const least_widths: [Size; 3] = [10, 10, 12]

data Line { cells: [Text; 4], style: Style = Style {}, last_style: Style }

// The train that needs the most room is first, and the one whose curves are in front has a mark.
pub fn show(focus: Focus, reviewed: Review, rows: Size) {
  layout = reviewed.layout
  selected = focus.signal(reviewed)
  signal = layout.signals[selected]
  needs = reviewed.judgments[selected].needs
  marked = focus.train_at(reviewed, selected)
  order = judgment.by_most_room(needs)

  // If they don't all fit, the list scrolls to the mark.
  room = max(rows - 1, 1)
  place = order.find(marked) else panic("every train is listed")
  shown = order[max(place + 1 - room, 0)..].first_items(room)
  title = if shown.size < order.size { "  {shown.size} of {order.size} trains" } else { "  Train" }

  lines = shown.map(index => {
    (train, need) = (layout.trains[index], needs[index])
    margin = judgment.margin_for(signal, need)
    cells = [
      "{if index == marked { "▸" } else { " " }} {train.name}",
      speed_cell(layout.track, train, signal.post.at, need),
      wording.need(need),
      wording.margin(margin),
    ]
    Line { cells, last_style: wording.margin_style(margin) }
  })

  // A name may be cut short, but a number mustn't be.
  var widths = least_widths
  for line in lines {
    for i, figure in line.cells[1..] { widths[i] = max(widths[i], figure.char_count() + 1) }
  }

  titles = Line {
    cells: [title, "From km/h", "Needs", "Margin"],
    style: heading,
    last_style: heading,
  }

  ui.column(width: :fill, () => {
    titles.show(widths)
    for line in lines { line.show(widths) }
  })
}

// Gives two speeds if the need ends just where the tail clears a limit.
fn speed_cell(track: Track, train: Train, signal: Position, need: Need) -> Text {
  if need.outcome is not :stops { return "" }

  StartingSpeeds { at_start, highest } = braking.starting_speeds(track, train, signal, need.meters)
  if highest > at_start { "{at_start}→{highest}" } else { "{at_start}" }
}

fn Line.show(self, widths: [Size; 3]) {
  ui.row(() => {
    ui.label(@cells[0], style: @style, width: :fill)
    ui.label(@cells[1], style: @style, align: :right, width: :fixed(widths[0]))
    ui.label(@cells[2], style: @style, align: :right, width: :fixed(widths[1]))
    ui.label(@cells[3], style: @last_style, align: :right, width: :fixed(widths[2]))
  })
}
