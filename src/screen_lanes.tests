// On random layouts and after random keys, the lanes under the graph agree with the review.
import extra/tui { Style }
import ./drafts
import ./screens { Cell, Keys, Screen, color_of, first_column, short_margin }

test "each signal is marked where it is, with its own verdict, name and margin" (
  seed: u64,
  keys: Keys,
) {
  screen = screens.after(drafts.draft(seed).file, keys, (80, 24))
  check_track(screen)
  check_labels(screen)
  check_warning_line(screen)
}

test "a jump keeps the whole route in view, or else shows all of the new approach" (
  seed: u64,
  keys: Keys,
) {
  file = drafts.draft(seed).file
  route = screens.after(file, [], (80, 24)).shown
  was_whole = screens.after(file, keys, (80, 24)).shown == route
  screen = screens.after(file, keys + [:next], (80, 24))
  expect if was_whole { screen.shown == route } else { true }

  signal = screen.signal()
  expect signal.post.at < screen.shown.to
  expect screen.shown.from < (signal.warning else signal.post).at
  for need in screen.judged().needs { expect screen.shown.from < signal.post.at - need.meters }
}

fn lane(screen: Screen, below_names: Int) -> List<Cell> {
  copy screen.rows[screen.row_of("Signal") + below_names][first_column..]
}

fn column_of(screen: Screen, position: Int) -> Int {
  ((position - screen.shown.from) * lane(screen, 0).size).floor_div(screen.shown.span())
}

fn check_track(screen: Screen) {
  (reviewed, signal, judged) = (screen.reviewed, screen.signal(), screen.judged())
  start = signal.post.at - judged.needs[judged.train].meters
  has_room = judged.margin is not :runaway
  track = lane(screen, 1)
  for column, cell in track {
    worst = reviewed.order.first_where(index => {
      column_of(screen, reviewed.layout.signals[index].post.at) == column
    })

    if worst is some(index) {
      expect cell.mark == '●' and cell.style.color == color_of(reviewed.judgments[index].margin)
    } else if reviewed.layout.distants.any(distant => column_of(screen, distant.at) == column) {
      expect cell.mark == '◇'
    } else if has_room and screen.touches(column, track.size, start, signal.post.at) {
      is_late =
        signal.warning is some(first) and screen.touches(column, track.size, start, first.at)
      expect cell.mark == if is_late { '█' } else { '━' }
      expect cell.style.color == color_of(judged.margin)
    } else {
      expect cell.mark == '─'
    }
  }
}

// It runs down the graph, behind the curves.
fn check_warning_line(screen: Screen) {
  warned = screen.signal().warning.map(first => column_of(screen, first.at))
  for row in screen.rows[screen.row_of("km/h") + 1..screen.row_of("Signal")] {
    for column, cell in row[first_column..] {
      expect if warned == column { cell.mark != ' ' } else { cell.mark != '┊' }
    }
  }
}

// Rubs out each label that's right, and expects nothing to be left.
fn check_labels(screen: Screen) {
  reviewed = screen.reviewed
  var names = lane(screen, 0), margins = lane(screen, 2)
  for index, signal in reviewed.layout.signals {
    (column, margin) = (column_of(screen, signal.post.at), reviewed.judgments[index].margin)
    is_selected = index == screen.selected
    style = Style { color: color_of(margin), reverse: is_selected }
    has_name = rub_out(edit names, column, signal.post.name, style)
    has_margin = has_name and rub_out(edit margins, column, short_margin(margin), style)
    if is_selected and 0 <= column < names.size { expect has_margin }
  }

  if screen.signal().warning is some(first) {
    _ = rub_out(edit names, column_of(screen, first.at), first.name, Style { bold: true })
    _ = rub_out(edit margins, column_of(screen, first.at), "warning", Style { bold: true })
  }

  for distant in reviewed.layout.distants {
    _ = rub_out(edit names, column_of(screen, distant.at), distant.name, Style { dim: true })
  }

  expect screens.words(names + margins) == ""
}

// Returns false if the row doesn't have that label over that column.
fn rub_out(edit row: List<Cell>, column: Int, text: Str, style: Style) -> Bool {
  label = text.char_list().map(mark => Cell { mark, style })
  for first in max(column + 1 - label.size, 0)..=min(column, row.size - label.size) {
    if row[first..first + label.size] == label {
      for edit cell in row[first..first + label.size] { cell.mark = ' ' }
      return true
    }
  }

  false
}
