// Reads a layout from comma-separated rows, which may come in any order. README.md has the format.
part proofs/rows

import csv
import ./braking { Track }
import ./gradients { Gradient, Gradients }
import ./judgment { Post, Signal, Trains }
import ./measures {
  Deceleration, Delay, Position, Slope, Speed, Tenths, Thousandths, Train, TrainLength,
}
import ./review { Layout }
import ./speed_limits { Limit }

// `line` is none if the trouble is with the file as a whole.
pub data Problem { line: Int?, message: Text }

// `form` is shown to someone whose row has the wrong number of values.
table Kind | fewest: Int | most: Int | form: Str {
  title    | 1           | 1         | "title, NAME"
  train    | 5           | 5         | "train, NAME, LENGTH, TOP SPEED, BRAKING, DELAY"
  gradient | 3           | 3         | "gradient, FROM, TO, SLOPE"
  limit    | 3           | 3         | "limit, FROM, TO, SPEED"
  signal   | 2           | 3         | "signal, NAME, POSITION, and optionally FIRST WARNING"
  distant  | 2           | 2         | "distant, NAME, POSITION"
}

data Row { line: Int, kind: Kind, values: List<Text> } where kind.fewest <= values.size <= kind.most

const spaced_quotes = csv.Leniency { trim_around_quotes: true }

pub fn decode(file: [u8]) -> Str {
  claim if succeeds { result.bytes == file }

  if file.utf8() is some(text) { return text }

  // LF is never part of another character, so each line is valid or not by itself.
  index = file.split('\n').list().find_where(line => line.utf8() is none)
    else panic("one of the lines has the bad byte")
  fail Problem { line: index + 1, message: "this isn't UTF-8, so save the file as UTF-8" }
}

pub fn parse(text: Str) -> Layout {
  // **The layout is the file's.** No row is lost, changed or made up.
  claim if succeeds {
    is_layout_of(split_rows(text.trim_prefix("\u{feff}").lines()), result)
  }

  rows = rows_of(text)
  title = read_title(rows)
  trains = read_trains(rows)
  track = Track { gradients: read_gradients(rows), limits: read_limits(rows) }
  (signals, distants) = read_posts(rows)
  if signals.is_empty() {
    fail Problem { line: none, message: "there's no signal row" }
  }

  Layout { title, track, trains, signals, distants }
}

// The signal and distant rows of a file that has been accepted, for giving them other positions.
pub type PostRows { rows: List<Row> }

pub fn PostRows.new(text: Str) -> PostRows {
  var rows = rows_of(text) catch _ { panic("it was read before") }
  rows.retain(row => row.kind is :signal | :distant)
  PostRows { rows }
}

// Each post, with the number of its line.
pub fn PostRows.by_line(self) -> List<(Int, Post)> {
  @rows.map(row => (row.line, row.post())) catch _ { panic("it was read before") }
}

// The signals and the distants that the file would give, if it had these positions for these names.
pub fn PostRows.read_with(self, moves: Map<Text, Position>) -> (List<Signal>, List<Post>) {
  // The positions go in as text, just as a save would write them. Then the reader that's proved
  // against a row's text orders the posts and finds their warnings, and no second one is needed.
  var rows = copy @rows
  for edit row in rows {
    if moves.get(row.values[0]) is some(at) { row.values[1] = "{at}" }
  }

  read_posts(rows)
}

// All reading starts here. A spreadsheet may begin its file with a byte order mark.
fn rows_of(text: Str) -> List<Row> { split_rows(text.trim_prefix("\u{feff}").lines()) }

fn split_rows(lines: [Str]) -> List<Row> {
  claim if succeeds { are_rows_of(lines, result) }

  var rows = List<Row>()
  for index, line in lines {
    invariant are_rows_of(lines[..index], rows)

    if split_row(index + 1, line) is some(row) { rows.push(row) }
  }

  rows
}

// Returns none for a blank line or a comment.
fn split_row(line: Int, text: Str) -> Row? {
  claim if succeeds {
    if result is some(row) { row.line == line and spells(text, row) } else { is_skipped(text) }
  }

  if has_line_break(text.trim()) {
    fail Problem { line, message: "this has a line break that isn't LF or CR LF" }
  }

  if text.trim().starts_with("#") { return none }
  parsed = csv.rows(csv.repair(text.trim(), ',', spaced_quotes), ',') catch e {
    fail Problem { line, message: "{e.kind.message()}" }
  }

  var cells = (try parsed.first()).map(cell => Text(cell.trim()))

  // A spreadsheet pads every row to the same width.
  spec padded = cells
  while cells.last() == "" {
    invariant cells.is_prefix_of(padded) and every i in cells.size..padded.size { padded[i] == "" }

    _ = cells.pop()
  }

  word = try cells.first()

  // A spreadsheet puts quotes around a comment that has a comma. It's only skipped once the whole
  // line has been split, since a quote that's left open would make the next rows part of it.
  if text.trim().starts_with("\"") and word.starts_with("#") { return none }

  kind = Kind.from_name(word.lower_ascii()) else fail Problem {
    line,
    message: "a row begins with one of {Kind.all.map(each => each.name).join(", ")}, not \"{word}\"",
  }

  if not (kind.fewest <= cells.size - 1 <= kind.most) {
    fail Problem { line, message: "expected {kind.form}" }
  }

  Row { line, kind, values: copy cells[1..] }
}

// An editor may begin a new line at any of these, so what follows can look like a row of its own.
fn has_line_break(text: Str) -> Bool {
  text.has('\r')
    or text.chars.any(mark => mark is '\u{b}' | '\u{c}' | '\u{85}' | '\u{2028}' | '\u{2029}')
}

fn read_title(rows: [Row]) -> Text {
  titles = rows.filter(row => row.kind is :title)
  if titles.get(1) is some(second) { fail second.problem("there's already a title") }
  if titles.first() is some(row) { row.values[0] } else { "Braking distances" }
}

fn read_trains(rows: [Row]) -> Trains {
  claim if succeeds { has_trains_of(rows, result) }

  var trains = List<Train>(), names = Set<Text>()
  train_rows = rows.filter(each => each.kind is :train)
  for done, row in train_rows {
    invariant trains.size == done and every i, train in trains { gives_train(train_rows[i], train) }

    name = row.name()
    if names.has(name) { fail row.problem("there's already a train named {name}") }
    names.add(name)
    trains.push(Train {
      name,
      length: row.length(1),
      top_speed: row.speed(2),
      braking: row.braking(3),
      delay: row.delay(4),
    })
  }

  Trains.of(trains) else fail Problem { line: none, message: "there's no train row" }
}

fn read_gradients(rows: [Row]) -> Gradients {
  claim if succeeds { has_gradients_of(rows, result.sections) }

  var sections = List<(Int, Gradient)>()
  gradient_rows = rows.filter(each => each.kind is :gradient)
  for done, row in gradient_rows {
    invariant sections.size == done
      and every i, each in sections { gives_gradient(gradient_rows[i], each.1) }

    (from, to) = row.stretch()
    sections.push((row.line, Gradient { from, to, slope: row.slope(2) }))
  }

  sections.sort_by(((_, section)) => section.from)
  var gradients = Gradients.new()
  for index, (line, section) in sections {
    invariant gradients.sections == sections[..index].map(each => each.1)

    gradients.push(section) catch _ {
      fail Problem { line, message: "this overlaps the gradient on line {sections[index - 1].0}" }
    }
  }

  gradients
}

fn read_limits(rows: [Row]) -> List<Limit> {
  claim if succeeds { has_limits_of(rows, result) }

  rows.filter(row => row.kind is :limit).map(row => row.limit())
}

fn Row.limit(self) -> Limit {
  claim if succeeds and @kind is :limit { gives_limit(self, result) }

  (from, to) = @stretch()
  Limit { from, to, speed: @speed(2) }
}

// Returns the signals and the distant signals.
fn read_posts(rows: [Row]) -> (List<Signal>, List<Post>) {
  claim if succeeds {
    has_signals_of(rows, result.0) and has_distants_of(rows, result.1)
  }

  claim if succeeds { has_unique_names(rows) }

  index = PostIndex.new(rows)
  var signals = List<Signal>(), distants = List<Post>()
  for done, (row, post) in index.placed {
    invariant signals.size == index.placed[..done].count(each => each.0.kind is :signal)
    invariant distants.size == index.placed[..done].count(each => each.0.kind is :distant)
    invariant every each in index.placed[..done] {
      if each.0.kind is :signal {
        any signal in signals { gives_signal(rows, each.0, signal) }
      } else {
        any distant in distants { gives_post(each.0, distant) }
      }
    }

    invariant every signal in signals {
      any source in rows { gives_signal(rows, source, signal) }
    }

    invariant every distant in distants {
      any source in rows { source.kind is :distant and gives_post(source, distant) }
    }

    if row.kind is :distant {
      distants.push(post)
    } else {
      signals.push(Signal { post, warning: index.first_warning(row, post) })
    }
  }

  (signals, distants)
}

// For finding a signal's first warning. It has the posts in order along the line, and by name.
type PostIndex { rows: [Row], placed: List<(read Row, Post)>, by_name: Map<Text, Post> }
  claim every each in @placed { @rows.has(each.0) and gives_post(each.0, each.1) }
  claim every row in @rows {
    if is_post(row) {
      any each in @placed { each.0 == row }
    }
  }
  claim every name, post in @by_name { post.name == name and is_in_file(@rows, post) }
  claim every i in 0..@placed.size {
    every j in 0..i { @placed[j].1.at <= @placed[i].1.at }
  }

fn PostIndex.new(rows: [Row]) -> PostIndex {
  claim if succeeds { result.rows == rows and has_unique_names(rows) }
  claim if succeeds {
    result.placed.count(each => each.0.kind is :signal) == rows.count(row => row.kind is :signal)
      and result.placed.count(each => each.0.kind is :distant)
        == rows.count(row => row.kind is :distant)
  }

  var placed = List<(read Row, Post)>(), by_name = Map<Text, Post>()
  for done, row in rows {
    invariant every each in placed { rows.has(each.0) and gives_post(each.0, each.1) }
    invariant every earlier in rows[..done] {
      if is_post(earlier) {
        by_name.has(earlier.values[0]) and any each in placed { each.0 == earlier }
      }
    }

    invariant every name, post in by_name { post.name == name and is_in_file(rows, post) }
    invariant has_unique_names(rows[..done])
    invariant placed.count(each => each.0.kind is :signal)
      == rows[..done].count(each => each.kind is :signal)

    if row.kind is not :signal | :distant { continue }
    post = row.post()
    if by_name.has(post.name) {
      fail row.problem("there's already a signal named {post.name}")
    }

    by_name[post.name] = post
    placed.push((row, post))
  }

  placed.sort_by(((_, post)) => post.at)
  PostIndex { rows, placed, by_name }
}

// The post that a signal's row names, or else the nearest one before the signal.
fn PostIndex.first_warning(self, row: Row, post: Post) -> Post? {
  claim if succeeds { is_first_warning(@rows, row, post, result) }

  if row.values.get(2) is some(name) {
    warning = @by_name.get(name) else fail row.problem("there's no signal or distant named {name}")
    if warning.at >= post.at {
      fail row.problem("{name} has to be before {post.name} to warn of it")
    }

    return warning
  }

  before = @placed[..@placed.partition_point(((_, other)) => other.at < post.at)]
  before.last()?.1
}

fn Row.post(self) -> Post { Post { name: @name(), at: @position(1) } }

fn Row.problem(self, message: Str) -> Problem { Problem { line: @line, message } }

fn Row.bad_value(self, index: Size, wanted: Str) -> Problem {
  @problem("expected {wanted}, not \"{@values[index]}\"")
}

fn Row.name(self) -> Text {
  if @values[0].is_empty() { fail @problem("the name is missing") }
  @values[0]
}

fn Row.stretch(self) -> (Position, Position) {
  claim if succeeds { result.0 < result.1 }

  (from, to) = (@position(0), @position(1))
  if to <= from {
    fail @problem("the end, {to}, has to be beyond the start, {from}")
  }

  (from, to)
}

fn Row.position(self, index: Size) -> Position {
  if @values[index].to_int() is some(number) and Position.of(number) is some(valid) { return valid }
  fail @bad_value(index, "a position in whole meters, from -10000000 to 10000000")
}

fn Row.length(self, index: Size) -> TrainLength {
  if @values[index].to_int() is some(number) and TrainLength.of(number) is some(valid) {
    return valid
  }

  fail @bad_value(index, "a length in whole meters, from 1 to 10000")
}

fn Row.speed(self, index: Size) -> Speed {
  if @values[index].to_int() is some(number) and Speed.of(number) is some(valid) { return valid }
  fail @bad_value(index, "a speed in whole km/h, from 1 to 1000")
}

fn Row.slope(self, index: Size) -> Slope {
  if Thousandths.read(@values[index]) is some(number) and Slope.of(number) is some(valid) {
    return valid
  }

  fail @bad_value(index, "a slope in per mille, from -1000 to 1000, with up to 3 decimals")
}

fn Row.braking(self, index: Size) -> Deceleration {
  if Thousandths.read(@values[index]) is some(number) and Deceleration.of(number) is some(valid) {
    return valid
  }

  fail @bad_value(index, "braking in m/s², from 0.01 to 10, with up to 3 decimals")
}

fn Row.delay(self, index: Size) -> Delay {
  if Tenths.read(@values[index]) is some(number) and Delay.of(number) is some(valid) {
    return valid
  }

  fail @bad_value(index, "a delay in seconds, from 0 to 600, with up to 1 decimal")
}
