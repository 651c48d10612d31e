// A screen cell by cell, for the tests that check it against the review.
import extra/tui { Color, Style }
import ./judgment { Judgment, Margin, Signal }
import ./layout_file
import ./measures { Train }
import ./review { Review }
import ./sittings { sit }
import ./speed_limits { Limit }
import ./viewport { Stretch }

pub table Key | typed: Str {
  next        | "n"
  previous    | "p"
  down        | "\x1b[B"
  up          | "\x1b[A"
  worst       | "w"
  along       | "]"
  back        | "["
  train       | "t"
  approach    | "\r"
  route       | "r"
  zoom_in     | "+"
  zoom_out    | "-"
  left        | "h"
  right       | "l"
}

pub type Keys = List<Key> where it.size <= 6

pub data Cell { mark: Char, style: Style }

// `selected` and `chosen` are the signal and the train that the keys should have led to.
pub data Screen {
  reviewed: Review,
  selected: Int,
  chosen: Int?,
  shown: Stretch,
  rows: List<List<Cell>>,
}

// The captions take the columns before this one.
pub const first_column = 7

pub fn after(file: Str, keys: [Key], size: (Int, Int)) -> Screen {
  reviewed = Review.new(layout_file.parse(file))
  user = sit(file, keys.map(key => key.typed).join(""), size)
  var rows = List<List<Cell>>()
  for runs in user.frame.runs() {
    var cells =
      runs.flat_map(run => run.text.char_list().map(mark => Cell { mark, style: run.style }))
    cells.grow_to(size.0, Cell { mark: ' ', style: Style {} })
    rows.push(cells)
  }

  turn = keys.count(key => key is :train) % (reviewed.layout.trains.size + 1)
  Screen {
    selected: selected_after(reviewed.order, keys),
    chosen: if turn > 0 { turn - 1 } else { none },
    shown: user.editor.focus.viewport.shown,
    rows,
    reviewed,
  }
}

fn selected_after(order: [Int], keys: [Key]) -> Int {
  var signal = order[0]
  for key in keys {
    rank = order.find(signal) else panic("every signal has a rank")
    signal = match key {
      :next | :down => order.get(rank + 1) else order[0]
      :previous | :up => order.get(rank - 1) else order[order.size - 1]
      :worst => order[0]
      :along => min(signal + 1, order.size - 1)
      :back => max(signal - 1, 0)
      else => signal
    }
  }

  signal
}

pub fn Screen.signal(self) -> Signal { @reviewed.layout.signals[@selected] }

pub fn Screen.judged(self) -> Judgment { @reviewed.judgments[@selected] }

// The text of some cells, with one space between its words.
pub fn words(cells: [Cell]) -> Text {
  var text = ""
  for cell in cells { text.push_char(cell.mark) }
  text.words().list().join(" ")
}

// The row of the diagram that has this caption.
pub fn Screen.row_of(self, caption: Str) -> Int {
  @rows.find_where(row => words(row[..first_column]) == caption) else panic("no row is {caption}")
}

// Whether any of a stretch is in a column, if what's shown is divided into this many.
pub fn Screen.touches(self, column: Int, columns: Int, from: Int, to: Int) -> Bool {
  (from - @shown.from) * columns < (column + 1) * @shown.span()
    and (to - @shown.from) * columns > column * @shown.span()
}

// The margin that one train has by itself.
pub fn Screen.own_margin(self, index: Int, train: Int) -> Margin {
  signal = @reviewed.layout.signals[index]
  need = @reviewed.judgments[index].needs[train]
  if need.outcome is :runaway { return :runaway }
  first = signal.warning else return :no_warning
  spare = signal.post.at - first.at - need.meters
  if need.outcome is :stops { :meters(spare) } else { :unknown(spare) }
}

pub fn meters(distance: Int) -> Text { "{distance.with_commas()} m" }

pub fn kilometers(at: Int) -> Text { "{(F64(at) / 1000.0).to_fixed(3)} km" }

pub fn short_margin(margin: Margin) -> Text {
  match margin {
    :meters(spare) if spare > 0 => "+{meters(spare)}"
    :meters(spare) => meters(spare)
    :unknown(at_most) if at_most < 0 => "? ≤{meters(at_most)}"
    :unknown(_) => "unknown"
    :no_warning => "no warning"
    :runaway => "can't stop"
  }
}

pub fn color_of(margin: Margin) -> Color {
  match margin {
    :meters(spare) => if spare >= 0 { :green } else { :red }
    :unknown(at_most) => if at_most >= 0 { :yellow } else { :red }
    :no_warning => :yellow
    :runaway => :magenta
  }
}

pub fn speed_allowed(limits: [Limit], train: Train, head: Int) -> Int {
  var speed = train.top_speed
  for limit in limits {
    if limit.from <= head < limit.to + train.length { speed = min(speed, limit.speed) }
  }

  speed
}
