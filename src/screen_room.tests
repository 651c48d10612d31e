// Messages have room on the screen, however small it is and however many posts they're about.
import extra/term_ui as ui
import ./disks { change, disk_with }
import ./sittings { Sitting, a13, a13_disagrees, a13_gone, level, sample, sit, sit_at_disk }

with Fs, Disk, FileInfo, FileControl = disk_with(sample)

test "a short screen says in full that a move was dropped" {
  var user = sit(sample, "Mf\r", size: each((80, 7), (80, 3), (40, 7)))
  change(a13, "")
  user.press("R")
  expect user.shows(a13_gone)
}

test "R's notice is on top and is the first to go, and a dropped move is the last" {
  (rows, first, end) = each((24, 0, 3), (2, 1, 3), (1, 1, 2))
  said: [Str; 3] = [
    "Read the file again.",
    "K27's move to 26.439 km was dropped, because the post has gone from the file.",
    a13_disagrees,
  ]
  var user = sit(sample, "Mf\rwmf\r", (80, rows))
  change("A13, 12400", "A13, 11500")
  change("signal, K27, 26350\n", "")
  user.press("R")
  lines = user.screen.lines().map(line => line.trim_end())
  expect said[first..end] == if rows == 24 { lines[19..22] } else { lines[..] }
}

const quit_warning = "Press q again to quit without saving, or any other key to stay."
const not_saved = "Not saved: the file has changed since it was read or last saved."

const bad_speed =
  `Not read again: line 5: expected a speed in whole km/h, from 1 to 1000, not "fast".`

test "a short screen warns of unsaved moves, and says why s or R did nothing" {
  var user = sit(sample, "Mf\rq", size: each((80, 5), (40, 5)))
  expect user.shows("1 post unsaved. {quit_warning}")
  change("Express, 240, 160", "Express, 240, fast")
  user.press("s")
  expect user.shows(not_saved)
  user.press("R")
  expect user.shows(bad_speed)
}

test "with no message, the keys are the first to go from a short screen" {
  (keys, rows, foot) = each(("", 7, "n/p jump"), ("m", 8, "f find a place"))
  expect sit(sample, keys, (80, rows)).shows(foot)
  shorter = sit(sample, keys, (80, rows - 1))
  expect not shorter.shows(foot) and shorter.shows("2 K27 -77 m Intermodal 100 1,772 m -172 …")
}

test "the list's keys still work while a message has its rows" {
  key = each("\x1b[H", "\x1b[F", "\x1b[6~")
  var user = sit(sample, "nu", size: (80, 2))
  user.press(key)
  expect user.screen == sit(sample, "n{key}", (80, 2)).screen and not user.shows("K27")
}

type Count = Int where 2 <= it <= 60
type NameLength = Int where 0 <= it <= 28
type Columns = Int where 40 <= it <= 130
type Rows = Int where 20 <= it <= 36

test "every dropped move or disagreement is named or counted, however many there are" (
  is_dropped: Bool,
  count: Count,
  length: NameLength,
  columns: Columns,
  rows: Rows,
) {
  names = List.filled_by(count, i => "{"第".repeat(length)}D{i}")
  distants = names.map(name => "distant, {name}, 0\n").join("")
  var user = sit_at_disk("{level}{distants}signal, S, 1000", "M<", (columns, rows))
  change(distants, if is_dropped { "" } else { distants.replace(", 0", ", 30") })
  user.press("R")

  screen = user.screen.words().list().join("")
  named = names.count(
    name => screen.contains("{name},") or screen.contains("{name}and") or screen.contains("{name}.")
  )
  rest = if named < count { "and{count - named}more" } else { "" }
  outcome = if is_dropped { "weredropped" } else { "overrulethefile'snewpositions" }
  expect named > 0 and screen.contains("{count}moves{outcome}:{names[..named].join(",")}{rest}.")
  if names.sum(name => name.size + 2) <= columns { expect named == count }
}

type AnyColumns = Int where 10 <= it <= 100
type FewRows = Int where 1 <= it <= 14

table Name    | text: Str {
  short       | "A13"
  long        | "Aldermoor Junction Down Main Outer Home A13"
  wide        | "第一閉塞信号機"
  unprintable | "A\t1\x073"
}

// A message on a tall screen that has nothing else.
fn drawn_alone(message: Str, columns: Int) -> Text {
  var session = ui.Session.new((columns, 40))
  frame = session.render((edit provider) => with ui.View = edit provider { ui.text(message) })
  frame.text().trim_end()
}

// The most important is first. Each has to be there in full, if it fits with those before it.
fn check_room(user: Sitting, size: (Int, Int), messages: [Text]) {
  var rows = 0
  for message in messages {
    alone = drawn_alone(message, size.0)
    rows += alone.lines().size
    if rows > size.1 { return }
    expect user.screen.words().list().join("").contains(alone.words().list().join(""))
  }
}

test "on a screen of any size, only a more important message can crowd one out" (
  columns: AnyColumns,
  rows: FewRows,
  name: Name,
) {
  size = (columns, rows)
  var user = sit_at_disk(sample.replace("A13", name.text), "Mff", size)
  check_room(user, size, ["A15 is already clear."])
  user.press("wmfq")
  check_room(user, size, ["2 posts unsaved. {quit_warning}"])
  change("240, 160", "240, fast")
  user.press("s")
  check_room(user, size, [not_saved])
  user.press("R")
  check_room(user, size, [bad_speed])

  change("fast", "160")
  change("signal, {name.text}, 12400\n", "")
  change("26350", "26400")
  dropped = a13_gone.replace("A13", name.text)
  disagreement = "K27 stays at 26.439 km, though the file now has 26.400 km."
  user.press("R")
  check_room(user, size, [dropped, disagreement, "Read the file again."])
  user.press("m")
  check_room(user, size, [dropped, disagreement])
}
