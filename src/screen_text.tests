// On random layouts and after random keys, the words and numbers on the screen are the review's.
// The wording is spelled out again here, so that a slip in the program's isn't shared.
import extra/tui { Color }
import ./drafts
import ./screens {
  Cell, Keys, Screen, color_of, kilometers, meters, short_margin, speed_allowed, words,
}

type Columns = Int where 80 <= it <= 130
type Rows = Int where 24 <= it <= 36

test "the verdicts, trains and distances on the screen are the ones that were judged" (
  seed: u64,
  keys: Keys,
  columns: Columns,
  rows: Rows,
) {
  screen = screens.after(drafts.draft(seed).file, keys, (columns, rows))
  check_counts(screen)
  check_banner(screen)
  check_tables(screen)
}

type AnyColumns = Int where 40 <= it <= 130
type AnyRows = Int where 20 <= it <= 36
type NameParts = List<NamePart> where it.size <= 6

table NamePart | text: Str {
  short        | "Up "
  word         | "Aldermoor "
  unbroken     | "Class66+20"
  wide         | "第一閉塞"
}

test "however long the names are, the verdict and all that qualifies it are on the screen" (
  seed: u64,
  keys: Keys,
  train_parts: NameParts,
  post_parts: NameParts,
  columns: AnyColumns,
  rows: AnyRows,
) {
  file = drafts.draft(seed).file
    .replace(", P", ", {post_parts.map(part => part.text).join("")}P")
    .replace(", Train", ", {train_parts.map(part => part.text).join("")}T")
  screen = screens.after(file, keys, (columns, rows))
  expect shows(screen, headline(screen) + reason(screen))

  // The graph and its legend may give way to the words.
  if screen.rows.any(row => words(row).starts_with("km/h ")) {
    expect shows(screen, "this train only") == (screen.chosen is not none)
  }

  // The table of trains has the rows between its heading and the keys.
  if screen.rows.find_where(row => words(row).contains("From km/h")) is some(heading) {
    key_rows = if rows >= 24 { 2 } else { 1 }
    (room, trains) = (rows - heading - 1 - key_rows, screen.reviewed.layout.trains.size)
    if room < trains { expect shows(screen, "{room} of {trains}") }
  }
}

// Whether the screen has this text, wherever it wraps.
fn shows(screen: Screen, text: Str) -> Bool {
  screen.rows.map(row => words(row)).join("").replace(" ", "").contains(text.replace(" ", ""))
}

fn check_counts(screen: Screen) {
  var expected = copy screen.reviewed.layout.title
  labels: [(Color, Str); 4] = [
    (:magenta, "can't stop"),
    (:red, "too late"),
    (:yellow, "unknown"),
    (:green, "clear"),
  ]
  for (color, label) in labels {
    count = screen.reviewed.judgments.count(judged => color_of(judged.margin) == color)
    if count > 0 { expected.add(" {count} {label}") }
  }

  expect words(screen.rows[0]) == expected
}

fn check_banner(screen: Screen) {
  banner = screen.row_of("km") + 1
  expect words(screen.rows[banner]) == headline(screen)
  expect screen.rows[banner].all(cell => cell.style.color == color_of(screen.judged().margin))
  expect words(screen.rows[banner + 1]) == reason(screen)
}

fn headline(screen: Screen) -> Text {
  (signal, judged) = (screen.signal(), screen.judged())
  train = screen.reviewed.layout.trains[judged.train].name
  verdict = match judged.margin {
    :meters(spare) if spare >= 0 => "clear by {meters(spare)} for {train}"
    :meters(spare) => "TOO LATE by {meters(spare.abs())} for {train}"
    :unknown(at_most) if at_most >= 0 => "margin unknown"
    :unknown(at_most) => "TOO LATE by {meters(at_most.abs())} or more for {train}"
    :no_warning => "no warning, so no margin"
    :runaway => "{train} CAN'T STOP"
  }

  "{signal.post.name} at {kilometers(signal.post.at)}: {verdict}"
}

fn reason(screen: Screen) -> Text {
  (signal, judged) = (screen.signal(), screen.judged())
  train = screen.reviewed.layout.trains[judged.train].name
  warned = signal.warning.map(
    first => "{first.name} warns {meters(signal.post.at - first.at)} before it."
  ) else "Nothing warns of it."
  if judged.margin is :runaway {
    "The line falls too steeply for its brakes to hold it."
  } else if judged.needs.any(need => need.outcome is :unknown) {
    "{warned} No gradient {nearest_gap(screen)}."
  } else {
    "{warned} {train} needs the most room, {meters(judged.needs[judged.train].meters)}."
  }
}

fn nearest_gap(screen: Screen) -> Text {
  sections = screen.reviewed.layout.track.gradients.sections
  var to = screen.signal().post.at
  while sections.first_where(section => section.from < to <= section.to) is some(under) {
    to = under.from
  }

  earlier = sections.last_where(section => section.to < to) else return "before {kilometers(to)}"
  "from {kilometers(earlier.to)} to {kilometers(to)}"
}

// The signals are on the left, and then a scroll bar. The trains are on the right.
fn check_tables(screen: Screen) {
  top = screen.row_of("km") + 3
  split = (screen.rows[top].find_where(cell => cell.mark == 'T') else panic("no trains")) - 2
  body = screen.rows[top + 1..screen.rows.size - 2]
  check_ranking(screen, body.map(row => row[..split].filter(cell => cell.mark is not '┃' | '│')))
  check_trains(screen, body.map(row => copy row[split..]))
}

fn check_ranking(screen: Screen, body: [List<Cell>]) {
  reviewed = screen.reviewed
  first = (words(body[0]).cut(' ').0.to_int() else panic("no rank")) - 1
  listed = reviewed.order[first..].first_items(body.size)
  expect listed.has(screen.selected) and listed.size == min(body.size, reviewed.order.size)
  for row, index in listed {
    margin = reviewed.judgments[index].margin
    name = reviewed.layout.signals[index].post.name
    expect words(body[row]) == "{first + row + 1} {name} {short_margin(margin)}"
    expect last_color(body[row]) == color_of(margin)
  }
}

fn check_trains(screen: Screen, body: [List<Cell>]) {
  (layout, judged) = (screen.reviewed.layout, screen.judged())
  order = List.filled_by(judged.needs.size, i => i).sorted_by(i => {
    if judged.needs[i].outcome is :runaway { Int.min_value() } else { -judged.needs[i].meters }
  })

  expect order[0] == judged.train
  for row, index in order {
    (train, need) = (layout.trains[index], judged.needs[index])
    start = screen.signal().post.at - need.meters
    before = speed_allowed(layout.track.limits, train, start)
    after = speed_allowed(layout.track.limits, train, start + 1)
    needs = match need.outcome {
      :stops if after > before => "{before}→{after} {meters(need.meters)}"
      :stops => "{before} {meters(need.meters)}"
      :unknown => "unknown"
      :runaway => "runaway"
    }

    mark = if index == (screen.chosen else judged.train) { "▸ " } else { "" }
    margin = screen.own_margin(screen.selected, index)
    expect words(body[row]) == "{mark}{train.name} {needs} {short_margin(margin)}"
    expect last_color(body[row]) == color_of(margin)
  }
}

fn last_color(cells: [Cell]) -> Color? { cells.last_where(cell => cell.mark != ' ')?.style.color }
