import extra/tui { Run }
import ./drafts

const smallest = "train, Local, 60, 72, 0.5, 3\nsignal, A, 1000\n"

// What's said about these rows, which begin on line 3.
fn refusal(rows: Str) -> Text {
  _ = parse(smallest + rows) catch problem { return "{problem.line else 0}: {problem.message}" }
  "accepted"
}

fn warnings(rows: Str) -> Text {
  parse(smallest + rows).signals
    .map(signal => "{signal.warning?.name else "nothing"}>{signal.post.name}")
    .join(" ")
}

test "every kind of row is read, in any order" {
  layout = parse("""
    # A comment, with a stray " in it.
    signal, Home, 2500
    gradient, 1000, 3000, -3.788
    title,"Here, and there"

    limit, -200, 900, 60
    train, Stone train, 540, 80, 0.325, 9.5
    gradient, -200, 1000, +5
    distant, Home R, 700
    """)
  distant = Post { name: "Home R", at: 700 }
  expect layout.title == "Here, and there"
  expect layout.trains
    == [Train { name: "Stone train", length: 540, top_speed: 80, braking: 0.325, delay: 9.5 }]
  expect layout.track.gradients.sections == [
    Gradient { from: -200, to: 1000, slope: 5 },
    Gradient { from: 1000, to: 3000, slope: -3.788 },
  ]
  expect layout.track.limits == [Limit { from: -200, to: 900, speed: 60 }]
  expect layout.signals == [Signal { post: Post { name: "Home", at: 2500 }, warning: distant }]
  expect layout.distants == [distant]
}

test "any valid file is accepted, and read as the layout that it was written from" (seed: u64) {
  draft = drafts.draft(seed)
  expect parse(draft.file) == draft.layout
}

test "a spreadsheet's export is read" {
  exported = "\u{feff}Train,Local,60,72,0.5,3\r\n,,,,,\r\nSignal,A,1000,,,\r\n"
  expect parse(exported) == parse(smallest)
}

test "a cell in quotes may have spaces around it, as any other may" {
  space = each("", " ", "\t  ")
  layout = parse("{smallest}train,{space}\"Class 66, \"\"loaded\"\"\"{space}, 420, 80, 0.3, 10")
  expect layout.trains[1].name == "Class 66, \"loaded\""
}

test "a file means the same with every cell in quotes" (seed: u64) {
  draft = drafts.draft(seed)
  quoted = draft.file.lines().map(row => row.split(',').map(cell => " \"{cell}\" ").join(","))
  expect parse(quoted.join("\n")) == draft.layout
}

table Remark | text: Str {
  word       | "Survey 12"
  comma      | ", "
  quote      | "\""
  hash       | "#"
  row        | "limit, 0, 5, 40"
  accented   | "m/s²"
}

test "a comment changes nothing, whatever it says and however a spreadsheet saves it" (
  seed: u64,
  place: u8,
  is_indented: Bool,
  first: List<Remark>,
  others: List<Remark>,
) {
  draft = drafts.draft(seed)
  comment = "{if is_indented { " " } else { "" }}#{first.map(part => part.text).join("")}"
  var writer = csv.Writer.for_programs(',', line_ending: :lf)
  writer.write_row([comment] + others.map(part => Text(part.text)) + ["", ""])
  var lines = draft.file.lines().map(line => "{line}\n")
  lines.insert(place % (lines.size + 1), writer.take_text())
  expect parse(lines.join("")) == draft.layout
}

test "a comment's open quote is refused, and can't take in the rows after it" {
  comment = each(`"# Survey`, `"# Survey ""12""`, `"# Survey, 12", "sheet 3`, `"# Survey", 3" pipe`)
  expect refusal("{comment}\nlimit, 0, 5, 40\n{each("", `# end",,,`)}").starts_with("3: ")
}

test "a row can't hide in a quoted comment, behind a line break or the closing quote" {
  between = each("\r", "\u{2028}", "\"\r\"", "\" \"")
  expect refusal("\"# Slow here{between}limit, 0, 5, 40\"").starts_with("3: ")
}

test "only the first cell makes a comment" {
  expect warnings(`"signal", "#2", 2000`) == "nothing>A A>#2"
  expect refusal(`"", "# limit", 0, 5, 40`).starts_with("3: ")
}

test "a quote that isn't around a whole cell is refused" {
  rows = each("title, \"open", "title, \"a\" b", "title, a \"b\"", "limit, 0, 5, \"4\" \"0\"")
  expect refusal(rows).starts_with("3: ")
}

test warnings {
  "signal, C, 3000\nsignal, B, 2000"    => "nothing>A A>B B>C"
  "signal, C, 3000, A\nsignal, B, 2000" => "nothing>A A>B A>C"
  "distant, R, 1500\nsignal, B, 2000"   => "nothing>A R>B"
  "distant, R, 1000\nsignal, B, 1000"   => "nothing>A nothing>B"
  "distant, R, 1000\nsignal, B, 1001"   => "nothing>A R>B"
  "distant, R, 999\ndistant, Q, 998"    => "R>A"
  "distant, R, 1001"                    => "nothing>A"
  "signal, B, 2000, R\ndistant, R, -5"  => "R>A R>B"
}

test refusal {
  "signal, B, 900, A"                       => "3: A has to be before B to warn of it"
  "signal, B, 2000, B"                      => "3: B has to be before B to warn of it"
  "signal, B, 2000, 500"                    => "3: there's no signal or distant named 500"
  "\ndistant, A, 5"                         => "4: there's already a signal named A"
  "signal, , 5"                             => "3: the name is missing"
  "limit, 5, 5, 40"                         => "3: the end, 5, has to be beyond the start, 5"
  "gradient, 0, 100"                        => "3: expected gradient, FROM, TO, SLOPE"
  "gradient, 0, 1, 2, 5"                    => "3: expected gradient, FROM, TO, SLOPE"
  "title, a\ntitle, b"                      => "4: there's already a title"
  "train, Local, 1, 1, 1, 1"                => "3: there's already a train named Local"
  "gradient, 50, 60, 1\ngradient, 0, 51, 1" => "3: this overlaps the gradient on line 4"
}

test "a row that isn't understood is refused, and not skipped" {
  expect refusal("limt, 0, 5, 40").starts_with("3: a row begins with one of title, train")
  expect refusal("title,\"open").starts_with("3: ")
}

test "a row can't hide behind a lone carriage return, which an editor may show as a new line" {
  expect refusal(each("# Slow here\rlimit, 0, 5, 40", "title, A\rlimit, 0, 5, 40"))
    .starts_with("3: ")
}

test "a row can't hide behind a word processor's line break, or in quotes" {
  rows = each("# Heavy\u{2028}train, Freight, 700, 100, 0.2, 10", "title,\"A\rlimit, 0, 5, 40\"")
  expect refusal(rows).starts_with("3: ")
}

// The characters that begin a new line on a screen, according to the library that lays out text.
const line_endings: List<Text> = List
  .filled_by(0x3000, code => Char.of(u32(code)))
  .filter_map(mark => "{try mark}")
  .filter(mark => tui.wrap([Run { text: "a{mark}b" }], 80).size > 1)

test "whatever ends one of its lines, a file is read in full or refused" (seed: u64) {
  draft = drafts.draft(seed)
  lines = draft.file.lines()
  for ending in line_endings + ["\r"] {
    for at in 1..lines.size {
      file = lines[..at].join("\n") + ending + lines[at..].join("\n")
      layout = parse(file) catch _ { continue }
      expect layout == draft.layout
    }
  }
}

test "a number is refused if it's out of range or would have to be rounded" {
  (row, wanted) = each(
    ("signal, B, 1.5", "a position"),
    ("signal, B, 10000001", "a position"),
    ("limit, 0, 5, 0", "a speed"),
    ("gradient, 0, 5, 1:200", "a slope"),
    ("gradient, 0, 5, 0.0001", "a slope"),
    ("gradient, 0, 5, -1000.001", "a slope"),
    ("train, B, 60, 80, 0.5004, 3", "braking"),
    ("train, B, 60, 80, 0.5, 3.04", "a delay"),
    ("limit, 0, 5, 40.5", "a speed"),
    ("train, B, 0, 80, 0.5, 3", "a length"),
    ("train, B, 60, 1001, 0.5, 3", "a speed"),
    ("train, B, 60, 80, 0, 3", "braking"),
    ("train, B, 60, 80, 0.5, -1", "a delay"),
  )
  expect refusal(row).starts_with("3: expected {wanted}")
}

test "a layout needs a train and a signal" {
  expect parse("signal, A, 5") fails Problem { line: none, message: "there's no train row" }
  expect parse("train, A, 1, 1, 1, 1") fails Problem {
    line: none,
    message: "there's no signal row",
  }
}
