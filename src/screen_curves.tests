// On random layouts and after random keys, each dot of the graph is where a model puts it. The
// model works from heights and energy, in floats, and takes only the needs from the program.
import extra/tui { Style }
import ./drafts
import ./gradients { Gradient }
import ./measures { Train }
import ./screens { Keys, Screen, color_of, first_column, speed_allowed, words }

test "every curve runs from its required distance to its signal, at the speeds that stop its train" (
  seed: u64,
  keys: Keys,
  is_zoomed: Bool,
) {
  typed = if is_zoomed { keys + [:approach] } else { keys }
  screen = screens.after(drafts.draft(seed).file, typed, (90, 40))
  graph = Graph.of(screen)
  strokes = expected_strokes(screen, graph)

  // Nothing is drawn that the model doesn't have.
  for column, dots in graph.dots {
    here = strokes.filter(stroke => stroke.column == column)
    for row, dot in dots {
      style = dot else continue
      expect here.any(stroke => stroke.style == style and stroke.top.0 <= row <= stroke.bottom.1)
    }
  }

  // Nothing is missing. The selected signal's curve is in front, and the others may be covered.
  for stroke in strokes.filter(each => not each.is_optional) {
    for (first, last) in [stroke.top, stroke.bottom] {
      if stroke.style.bold {
        expect graph.dots[stroke.column][first..=last].has(stroke.style)
      } else {
        expect any row in first / 4..=last / 4 { graph.has_dots(stroke.column / 2, row) }
      }
    }
  }
}

test "the permitted speed dips to a short limit, with the whole of a long route in view" {
  file = """
    train, Local, 70, 120, 0.8, 2
    gradient, -500, 60000, 0
    limit, 30200, 30230, 20
    distant, D1, 0
    signal, S1, 1000
    distant, D2, 59000
    signal, S2, 60000
    """
  screen = screens.after(file, [], (80, 24))
  expect screen.reviewed.judgments.map(judged => judged.margin) == [:meters(238), :meters(238)]

  graph = Graph.of(screen)
  column = (30_200 - screen.shown.from) * graph.dots.size / screen.shown.span()
  expect graph.dots[column].find_last_where(dot => dot == Style { color: :blue }) == graph.row(20.0)
}

// Each dot that's set has its style. They're by column, and then by row from the top.
data Graph { dots: List<List<Style?>>, top_speed: F64 }

fn Graph.of(screen: Screen) -> Graph {
  rows = screen.rows[screen.row_of("km/h") + 1..screen.row_of("Signal")]
  bits = [[0x01, 0x02, 0x04, 0x40], [0x08, 0x10, 0x20, 0x80]]
  dots = List.filled_by((rows[0].size - first_column) * 2, column => {
    List.filled_by(rows.size * 4, row => {
      cell = rows[row / 4][first_column + column / 2]
      is_set = cell.mark is '\u{2800}'..='⣿' and (Int(cell.mark) & bits[column % 2][row % 4]) != 0
      if is_set { some(cell.style) } else { none }
    })
  })

  Graph { dots, top_speed: words(rows[0][..first_column]).to_float() else panic("no scale") }
}

fn Graph.has_dots(self, text_column: Int, text_row: Int) -> Bool {
  @dots[text_column * 2..][..2].any(dots => dots[text_row * 4..][..4].any(dot => dot is not none))
}

// The least and the most that a speed may be drawn as, in km/h.
data Speeds { low: F64, high: F64 }

const stand = Speeds { low: 0.0, high: 0.0 }

// A run of dots in one column. Each end is somewhere from the first of its rows to the second.
data Stroke {
  column: Int,
  top: (Int, Int),
  bottom: (Int, Int),
  style: Style,
  is_optional: Bool = false,
}

fn Graph.stroke(self, column: Int, from: Speeds, to: Speeds, style: Style) -> Stroke {
  Stroke {
    column,
    top: (@row(max(from.high, to.high)), @row(max(from.low, to.low))),
    bottom: (@row(min(from.high, to.high)), @row(min(from.low, to.low))),
    style,
  }
}

fn Graph.row(self, speed: F64) -> Int {
  expect speed <= @top_speed
  ((@top_speed - speed) / @top_speed * F64(@dots[0].size - 1)).round().to_int() else panic("NaN")
}

fn expected_strokes(screen: Screen, graph: Graph) -> List<Stroke> {
  var strokes = permitted_line(screen, graph)
  if screen.chosen is none {
    for train in 0..screen.reviewed.layout.trains.size {
      strokes.append(curve(screen, graph, screen.selected, train, Style { dim: true }))
    }
  }

  for index, judged in screen.reviewed.judgments {
    train = screen.chosen else judged.train
    margin = screen.chosen.map(chosen => screen.own_margin(index, chosen)) else judged.margin
    style = Style { color: color_of(margin), bold: index == screen.selected }
    is_narrow = judged.needs[train].meters * graph.dots.size < 3 * screen.shown.span()
    is_optional = is_narrow and style == Style { color: :green }
    strokes.append(curve(screen, graph, index, train, style)
      .map(each => Stroke { ..each, is_optional }))
  }

  strokes
}

// The position at the middle of a column of dots.
fn middle(screen: Screen, graph: Graph, column: Int) -> F64 {
  F64(screen.shown.from) + (F64(column) + 0.5) * F64(screen.shown.span()) / F64(graph.dots.size)
}

fn permitted_line(screen: Screen, graph: Graph) -> List<Stroke> {
  layout = screen.reviewed.layout
  train = layout.trains[screen.chosen else screen.judged().train]
  expect words(screen.rows[screen.row_of("km/h")]).contains("permitted for {train.name} ")

  speeds = List.filled_by(graph.dots.size, column => {
    first = screen.shown.from + column * screen.shown.span() / graph.dots.size
    end = screen.shown.from + ((column + 1) * screen.shown.span()).ceil_div(graph.dots.size)
    allowed = List.filled_by(end - first, i => speed_allowed(layout.track.limits, train, first + i))
    speed = F64(allowed.min() else panic("a dot touches a meter"))
    Speeds { low: speed, high: speed }
  })

  List.filled_by(speeds.size, i => graph.stroke(i, speeds[max(i - 1, 0)], speeds[i], Style {
    color: :blue,
  }))
}

// A curve that has a verdict's color is filled in before its warning.
fn curve(screen: Screen, graph: Graph, index: Int, train_index: Int, style: Style) -> List<Stroke> {
  layout = screen.reviewed.layout
  (signal, train) = (layout.signals[index], layout.trains[train_index])
  (at, sections) = (signal.post.at, layout.track.gradients.sections)
  meters = screen.reviewed.judgments[index].needs[train_index].meters
  length = surveyed_length(sections, train, at, meters)
  top_speed = max(
    speed_allowed(layout.track.limits, train, at - meters),
    speed_allowed(layout.track.limits, train, at - meters + 1),
  )

  var strokes = List<Stroke>(), previous: Speeds? = none
  columns = graph.dots.size
  for column in 0..columns {
    if not screen.touches(column, columns, at - length, at) { continue }
    head = middle(screen, graph, column).clamp(F64(at - length), F64(at))
    speeds = stopping_speeds(sections, train, head, at, meters, F64(top_speed))
    is_late = not style.dim
      and signal.warning is some(first)
      and at - length < first.at
      and screen.touches(column, columns, at - length, first.at)
    is_last = screen.touches(column, columns, at - 1, at)
      and not (column + 1 < columns and screen.touches(column + 1, columns, at - 1, at))
    strokes.push(graph.stroke(column, previous else speeds, speeds, style))
    if is_late or is_last { strokes.push(graph.stroke(column, speeds, stand, style)) }
    previous = speeds
  }

  strokes
}

// How many of these meters before the signal have a gradient under the whole train.
fn surveyed_length(sections: [Gradient], train: Train, signal: Int, meters: Int) -> Int {
  var from = signal
  for section in reverse sections {
    if section.from < from <= section.to { from = section.from }
  }

  (signal - from - train.length).clamp(0, meters)
}

// The brakes and the climb of the train's middle take away its energy.
fn stopping_speeds(
  sections: [Gradient],
  train: Train,
  head: F64,
  signal: Int,
  meters: Int,
  top_speed: F64,
) -> Speeds {
  climb = mean_height(sections, train, F64(signal)) - mean_height(sections, train, head)
  squared = 2.0 * (F64(train.braking.units) / 1000.0 * (F64(signal) - head) + 9.81 * climb)

  // A curve is drawn in 64 straight pieces of v². One is off by at most a quarter of its length,
  // times the change in v²'s own slope, which is 2 g times the change in gradient.
  under = sections
    .filter(each => each.from < signal and each.to > signal - meters - train.length)
    .map(each => F64(each.slope.units) / 1e6)
  change = (under.max() else 0.0) - (under.min() else 0.0)
  error = F64(meters.ceil_div(64)) / 4.0 * 2.0 * 9.81 * change + 1e-6
  Speeds {
    low: min(max(squared - error, 0.0).sqrt() * 3.6, top_speed),
    high: min(max(squared + error, 0.0).sqrt() * 3.6, top_speed),
  }
}

fn mean_height(sections: [Gradient], train: Train, head: F64) -> F64 {
  length = F64(train.length)
  (area_under(sections, head) - area_under(sections, head - length)) / length
}

// The area under the line's profile, up to a position.
fn area_under(sections: [Gradient], position: F64) -> F64 {
  var area = 0.0
  for section in sections {
    along = max(position - F64(section.from), 0.0)
    sloped = min(along, F64(section.to - section.from))
    area += F64(section.slope.units) / 1e6 * sloped * (along - sloped / 2.0)
  }

  area
}
