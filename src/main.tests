// These tests run the real main on a fake terminal. Time is simulated, so waiting takes no time.
import sockets { FakeSignals }
import system { FakeEnv, FakeLog, FakeStdin, FakeStdout }
import tasks
import unix { FakeStderr, FakeTerminal }
import extra/tui
import ./disks { disk_with, on_disk }
import ./sittings { a13, a13_disagrees, level, sample }

const short_line = """
  title, Branch
  train, Local, 60, 72, 0.5, 3
  gradient, 0, 2000, -1.5
  limit, 0, 2000, 60
  distant, R, 800
  signal, Home, 1000, R
  """

with Env = FakeEnv { vars: Map(), arguments: ["line.csv"] },
  Fs, Disk, FileInfo, FileControl = disk_with(short_line),
  Log = FakeLog.new(),
  Signals = FakeSignals.new(),
  Stderr = FakeStderr.new(),
  Stdin = FakeStdin { input: [], stays_open: true },
  Stdout, Console = FakeStdout.new(),
  Terminal = FakeTerminal.new()

test "q quits, and the terminal is put back" {
  // If the q were lost, the program would rightly keep running.
  run_as_written()
  Stdin.after(2s, "q")
  expect main() == 0 and Terminal.mode is :normal
  expect Stdout.out.contains("Home at 1.000 km: TOO LATE")
}

test "q quits from the help too" {
  run_as_written()
  Stdin.after(1s, "?q")
  expect main() == 0 and Terminal.mode is :normal
}

test "Ctrl-C isn't a success" {
  run_as_written()
  Stdin.after(1s, "\x03")
  expect main() == 130
}

test "the terminal is put back after SIGTERM" {
  run_as_written()  // If the signal were lost, the program would rightly keep running.
  Signals.after(1s, :term)
  _ = main()
  expect Terminal.mode is :normal and Signals.exit_signal == :term
}

test "it says so if there's no terminal" {
  Terminal.attached = false
  expect main() == 1 and Log.lines.any(line => line.contains("can't use the terminal"))
}

test "a mistake in the layout is reported with its line, before the screen is taken" {
  Fs.files["line.csv"] = copy "title, Branch\nlimit, 0, 10\n".bytes
  expect main() == 1 and Stdout.out.is_empty()
  expect Log.lines == ["braking: line.csv:2: expected limit, FROM, TO, SPEED"]
}

test "a mistake in the file as a whole is reported without a line" {
  Fs.files["line.csv"] = copy "signal, A, 5\n".bytes
  expect main() == 1 and Log.lines == ["braking: line.csv: there's no train row"]
}

// A layout that's too late by 61 m, with some bytes as one of its lines.
fn falling_line_with(number: Int, line: [u8]) -> List<u8> {
  rows = [
    "train, Stone, 420, 80, 0.3, 10",
    "distant, D, 0",
    "signal, S, 1500",
    "gradient, -3000, 3000, -10",
  ]
  concat([rows[..number - 1].join("\n"), "\n", line, "\n", rows[number - 1..].join("\n")])
}

test "a comment that a spreadsheet has put in quotes is skipped" {
  run_as_written()
  Fs.files["line.csv"] = falling_line_with(2, `"# Survey 12, sheet 3",,,`)
  Stdin.after(2s, "q")
  expect main() == 0 and Stdout.out.contains("TOO LATE by 61 m for Stone")
}

test "a comment whose quote isn't closed is refused" {
  Fs.files["line.csv"] = falling_line_with(2, `"# Survey 12`)
  expect main() == 1 and Log.lines.size == 1 and Log.lines[0].starts_with("braking: line.csv:2: ")
}

const not_utf8 = "this isn't UTF-8, so save the file as UTF-8"

test "a file that was saved as Windows-1252 is refused with the line that shows it" {
  Fs.files["line.csv"] = falling_line_with(3, concat(["# braking in m/s", [0xb2]]))
  expect main() == 1 and Log.lines == ["braking: line.csv:3: {not_utf8}"]
}

table GoodText | text: Str {
  ascii        | "# a"
  wide         | "²第"
  stand_in     | "\u{fffd}"
  lf           | "\n"
  crlf         | "\r\n"
}

// A stray end, a start that's cut short, an overlong LF, half of a pair and UTF-16's mark.
const bad_bytes: List<List<u8>> = [
  [0xb2],
  [0xe7, 0xac],
  [0xc0, 0x8a],
  [0xed, 0xa0, 0x80],
  [0xff, 0xfe],
]

test "whatever isn't UTF-8, and wherever it is, its first line is given" (
  before: List<GoodText>,
  kind: u8,
  after: List<GoodText>,
  is_repeated: Bool,
) {
  run_as_written()
  (start, end) = (before.map(part => part.text).join(""), after.map(part => part.text).join(""))
  bad = bad_bytes[kind % bad_bytes.size]
  Fs.files["line.csv"] = concat([start, bad, end])
  if is_repeated { Fs.files["line.csv"] = concat([start, bad, end, "\n", bad]) }
  line = 1 + before.count(part => part is :lf | :crlf)
  expect main() == 1 and Log.lines == ["braking: line.csv:{line}: {not_utf8}"]
}

test "a missing file is reported" {
  Env.arguments = ["other.csv"]
  expect main() == 1 and Log.lines.any(line => line.contains("no such file"))
}

// A spreadsheet's file, with its distant at this position.
fn exported(at: Int) -> List<u8> {
  rows = [
    "\u{feff}train, Local, 70, 120, 0.8, 2",
    "gradient, -3000, 5000, 0",
    `"# S was at 1000, once",,,`,
    "distant, \"D 1000, up\",  {at} ,,",
    "signal,S,1700",
  ]
  rows.join("\r\n").into_bytes()
}

test "a saved move is all that changes in the file, and is there when it's opened again" {
  run_as_written()
  Fs.files["line.csv"] = exported(1000)
  Stdin.after(1s, "Mfsq")
  expect main() == 0 and Fs.files["line.csv"] == exported(938)

  Stdout.out = ""
  Stdin.after(1s, "q")
  expect main() == 0 and Stdout.out.contains("S at 1.700 km: clear by 0 m")
}

test "undoing a saved move and saving again gives the original file" {
  run_as_written()
  Fs.files["line.csv"] = exported(1000)
  Stdin.after(1s, "Mfsusq")
  expect main() == 0 and Fs.files["line.csv"] == exported(1000)
}

test "Esc isn't lost if the next key arrives with it" {
  run_as_written()
  Stdin.after(1s, "M<\x1bm.sq")
  expect main() == 0 and Fs.files["line.csv"] == short_line.replace("1000, R", "1001, R").bytes
}

test "a canceled move isn't saved, however soon [ or O follows the Esc" {
  run_as_written()
  Stdin.after(1s, "M<\x1b")
  Stdin.after(1s + each(0ms, 40ms, 50ms, 70ms), each("[", "O"))
  Stdin.after(2s, "sq")
  expect main() == 0 and Fs.files["line.csv"] == short_line.bytes
}

test "quitting with unsaved moves leaves the file, by q twice or by Ctrl-C" {
  run_as_written()
  (keys, code) = each(("mfqq", 0), ("mf\x03", 130))
  Stdin.after(1s, keys)
  expect main() == code and Fs.files["line.csv"] == short_line.bytes
}

test "a dropped move is reported on the way out, whether or not the screen showed it" {
  run_as_written()
  Terminal.columns = 100  // The message is looked for in one piece.
  is_typed_ahead = each(false, true)
  Fs.files["line.csv"] = exported(1000)
  Stdin.after(1s, "Mf")
  Stdin.after(3s, if is_typed_ahead { "Rq" } else { "R" })
  Stdin.after(4s, "q")
  (code, _) = tasks.all(
    () => main(),
    () => {
      _ = tasks.sleep(2s)
      io.save("line.csv", short_line)
    },
  )

  expect code == 0 and Fs.files["line.csv"] == short_line.bytes
  report = "D 1000, up's move to 0.938 km was dropped, because the post has gone from the file."
  expect Stderr.bytes == "braking: {report}\n".bytes
  if not is_typed_ahead { expect Stdout.out.contains(report) }
}

// The user edits the file, if `file` is given, and half a second later types some keys at once.
data Turn { file: Text? = none, keys: Text }

// Returns the exit code, and the lines on standard error.
fn play(file: Str, turns: [Turn]) -> (u8, List<Text>) {
  run_as_written()
  io.save("line.csv", file)
  for index, turn in turns { Stdin.after(1s * index + 1500ms, turn.keys) }
  (code, _) = tasks.all(
    () => main(),
    () => for turn in turns {
      _ = tasks.sleep(1s)
      if turn.file is some(edited) { io.save("line.csv", edited) }
    },
  )

  (code, Stderr.bytes.utf8_lossy().lines().map(line => Text(line)))
}

const has_gone = "was dropped, because the post has gone from the file."
const would_change = "was dropped, because it would change a first warning."

test "a dropped move is printed on quitting, whatever keys came after it" {
  behind = each("", "s", "q")
  turns = [
    Turn { keys: "Mf\r" },
    Turn { file: sample.replace(a13, ""), keys: "R{behind}" },
    Turn { keys: "q" },
  ]
  expect play(sample, turns) == (0, ["braking: A13's move to 11.891 km {has_gone}"])
}

test "Ctrl-C prints the moves that each R dropped, earliest first" {
  renamed = sample.replace("K27", "K27X")
  turns = [
    Turn { keys: "Mf\rwmf\r" },
    Turn { file: renamed, keys: "R" },
    Turn { file: renamed.replace(a13, ""), keys: "R" },
    Turn { keys: "\x03" },
  ]
  lines = [
    "braking: K27's move to 26.439 km {has_gone}",
    "braking: A13's move to 11.891 km {has_gone}",
  ]
  expect play(sample, turns) == (130, lines)
}

test "a disagreement is printed on quitting, even after the save" {
  file = sample.replace("A13, 12400", "A13, 11500").replace("26350", "26400")
  turns = [Turn { keys: "Mf\r" }, Turn { file, keys: "R" }, Turn { keys: "s" }, Turn { keys: "q" }]
  line = "braking: A13 stays at 11.891 km, though the file now has 11.500 km."
  expect play(sample, turns) == (0, [line])
}

test "one R's dropped move is printed before its disagreement" {
  file = sample.replace("A13, 12400", "A13, 11500").replace("signal, K27, 26350\n", "")
  turns = [
    Turn { keys: "Mf\rwmf\r" },
    Turn { file, keys: "R" },
    Turn { keys: "q" },
    Turn { keys: "q" },
  ]
  lines = ["braking: K27's move to 26.439 km {has_gone}", "braking: {a13_disagrees}"]
  expect play(sample, turns) == (0, lines)
}

test "a dropped move is still printed once it has been made again and saved" {
  turns = [
    Turn { keys: "Mf\r" },
    Turn { file: "{sample}distant, A13R, 12000\n", keys: "R" },
    Turn { file: sample, keys: "R" },
    Turn { keys: "Mfs" },
    Turn { keys: "q" },
  ]
  expect play(sample, turns) == (0, ["braking: A13's move to 11.891 km {would_change}"])
  expect on_disk() == sample.replace("A13, 12400", "A13, 11891")
}

test "Ctrl-C prints a disagreement once for each new position, and saves nothing" {
  turns = [
    Turn { keys: "Mf\r" },
    Turn { file: sample.replace("A13, 12400", "A13, 11000"), keys: "R" },
    Turn { keys: "R" },
    Turn { file: sample, keys: "R" },
    Turn { keys: "\x03" },
  ]
  lines: List<Text> = [
    "braking: A13 stays at 11.891 km, though the file now has 11.000 km.",
    "braking: A13 stays at 11.891 km, though the file now has 12.400 km.",
  ]
  expect play(sample, turns) == (130, lines) and on_disk() == sample
}

test "a move is saved over a position that's only spelled differently, and nothing is printed" {
  file = sample.replace("A13, 12400", "A13, +012400")
  turns = [Turn { keys: "Mf\r" }, Turn { file, keys: "R" }, Turn { keys: "s" }, Turn { keys: "q" }]
  expect play(sample, turns) == (0, []) and on_disk() == sample.replace("A13, 12400", "A13, 11891")
}

// Whether A13's dropped move is still on the screen, a while after a key that came just behind R.
fn outlasts(key: Str) -> Bool {
  Stdin.after(2510ms, key)
  turns = [
    Turn { keys: "M<" },
    Turn { file: sample.replace(a13, ""), keys: "R" },
    Turn { keys: "\x03" },
  ]
  (_, drawn) = tasks.all(
    () => play(sample, turns),
    () => {
      _ = tasks.sleep(3s)
      copy Stdout.out
    },
  )

  var screen = tui.Pane.new(80, 24, 0)
  _ = screen.push(drawn)
  screen.frame(0).text().contains(has_gone)
}

test "no key that was typed ahead clears a dropped move, even one that could begin a longer one" {
  expect outlasts(
    each("x", "\x1b[D", "\x1b", "\x1b\x1b", "\x1b[", "\x1bO", "\x1b]", "\x1bP", "\x1b_")
  )
}

test "a signal that ends the program doesn't lose the list" {
  Signals.after(3s, each(:term, :hup))
  (_, lines) =
    play(sample, [Turn { keys: "Mf" }, Turn { file: sample.replace(a13, ""), keys: "R" }])
  expect lines == ["braking: A13's move to 11.891 km {has_gone}"]
}

test "a post's name can't hide what's printed" {
  turns = [Turn { keys: "Mf" }, Turn { file: sample, keys: "Rq" }]
  (_, lines) = play(sample.replace("A13", "\x1b[8mA13"), turns)
  expect lines == ["braking: \\x1b[8mA13's move to 11.891 km {has_gone}"]
}

// Some signals at 0 are moved back 100 m, the file is edited, and R has a key just behind it.
data Round { posts: PostCount, change: Change, behind: Behind }
type Rounds = List<Round> where it.size <= 4
type PostCount = Int where 1 <= it <= 40
type Change = comment | removed | post_in_the_way | moved_elsewhere | moved_alike

table Behind | typed: Str {
  nothing    | ""
  save       | "s"
  read       | "R"
  next       | "n"
  help       | "??"
}

table Exit  | typed: Str | code: u8 {
  quit      | "qq"       | 0
  interrupt | "\x03"     | 130
}

fn signals_at(names: [Text], at: Int) -> Text {
  level + names.map(name => "signal, {name}, {at}\n").join("")
}

table edited(change: Change, names: [Text]) -> Text {
  :comment         | _ => "{signals_at(names, 0)}# checked"
  :removed         | _ => "{level}signal, Other, 0"
  :post_in_the_way | _ => "{signals_at(names, 0)}distant, New, -50"
  :moved_elsewhere | _ => signals_at(names, 30)
  :moved_alike     | _ => signals_at(names, -100)
}

table line_for(change: Change, name: Str) -> Text? {
  :comment         | _ => none
  :removed         | _ => "braking: {name}'s move to -0.100 km {has_gone}"
  :post_in_the_way | _ => "braking: {name}'s move to -0.100 km {would_change}"
  :moved_elsewhere | _ => "braking: {name} stays at -0.100 km, though the file now has 0.030 km."
  :moved_alike     | _ => none
}

test "quitting prints a line for each position that R lost, and nothing else" (
  rounds: Rounds,
  exit: Exit,
  is_typed_ahead: Bool,
) {
  var turns: List<Turn> = [Turn { keys: "w" }], lines = List<Text>()
  for number, round in rounds {
    names = List.filled_by(round.posts, i => "P{number}-{i}")
    turns.push(Turn { keys: "s" })
    turns.push(Turn { file: signals_at(names, 0), keys: "Rm<" })
    turns.push(Turn { file: edited(round.change, names), keys: "R{round.behind.typed}" })
    lines += names.filter_map(name => line_for(round.change, name))
  }

  if not is_typed_ahead { turns.push(Turn { keys: "" }) }
  turns[turns.size - 1].keys += exit.typed
  expect play(short_line, turns) == (exit.code, lines)
}
