// The file is edited while the program runs, and R reads it again.
import file_details
import io
import extra/term_ui as ui
import ./disks { change, disk_with, on_disk }
import ./sittings { Sitting, escape, level, sample, sit, sit_at_disk }

with Fs, Disk, FileInfo, FileControl = disk_with(sample)

const a13 = "signal, A13, 12400\n"
const express = "train, Express, 240, 160, 0.7, 3\n"
const a13_overrules = "A13 stays at 11.891 km, though the file now has 11.500 km."
const a13_gone = "A13's move to 11.891 km was dropped, because the post has gone from the file."

const a13_in_the_way =
  "A13's move to 11.891 km was dropped, because it would change a first warning."

test "a surveyed gradient gives the selected signal its margin and its new rank" {
  var user = sit(sample, "nn")
  expect user.shows("K25 at 24.700 km: margin unknown")
  io.save("line.csv", "{sample}gradient, 21200, 21900, 0\n")
  user.press("R")
  expect user.shows("Read the file again.") and not user.shows("unsaved")
  expect user.shows("K25 at 24.700 km: clear by 644 m") and user.shows("10 K25 +644 m")
  expect user.shows("Kestrel Bay 2 too late 14 clear")
}

test "a move that s refused is kept, can't be undone, and is saved into the edited file" {
  var user = sit(sample, "Mf\r")
  change("80, 0.3, 10", "80, 0.32, 10")
  edited = on_disk()
  user.press("s")
  expect user.shows("the file has changed")
  user.press("R")
  expect user.position("A13") == 11_891 and user.shows("A15 at 14.000 km: clear by 162 m")
  expect user.shows("1 post unsaved") and on_disk() == edited
  user.press("u")
  expect user.shows("There's no move to undo.") and user.position("A13") == 11_891
  user.press("s")
  expect user.shows("Saved, with 1 post moved.") and not user.shows("unsaved")
  expect on_disk() == edited.replace("A13, 12400", "A13, 11891")
}

test "a mistake or a missing file is reported, and leaves the layout, the moves and u" {
  var user = sit(sample, "Mf\r")
  change("Express, 240, 160", "Express, 240, fast")
  user.press("R")
  expect user.shows("Not read again: line 5: expected a speed")
  expect user.shows("A15 at 14.000 km: clear by 0 m") and user.shows("1 post unsaved")
  user.press("s")
  expect user.shows("the file has changed") and on_disk().contains("fast")
  io.remove("line.csv")
  user.press("R")
  expect user.shows("can't read line.csv: no such file") and Fs.files.is_empty()
  user.press("u")
  expect user.shows("A15 at 14.000 km: TOO LATE by 509 m")
}

test "a held post is put down, and stays there though the file moves it" {
  var user = sit(sample, "nmf")
  change("K27, 26350", "K27, 26400")
  change("A13, 12400", "A13, 12000")
  user.press("R")
  expect user.editor.held is none and user.shows("K27 at 26.439 km: clear by 0 m")
  expect user.shows("1 post unsaved")
  user.press("w")
  expect user.shows("A15 at 14.000 km: TOO LATE by 109 m")
}

test "a move wins over a position that was changed in the file, and the screen says so" {
  var user = sit(sample, "Mf\r")
  change("A13, 12400", "A13, 11500")
  change("K27, 26350", "K27, 26400")
  user.press("R")
  expect user.shows("Read the file again. {a13_overrules} n/p jump")
  expect user.shows("A15 at 14.000 km: clear by 0 m") and user.shows("1 post unsaved")
  user.press("s")
  expect on_disk() == sample.replace("A13, 12400", "A13, 11891").replace("26350", "26400")
}

test "nothing is overruled if the file has the post where it was, or where the move has it" {
  var user = sit(sample, "Mf\r")
  io.save("line.csv", "{sample}# checked\n")
  user.press("R")
  expect user.shows("Read the file again. n/p jump") and user.shows("1 post unsaved")
  change("A13, 12400", "A13, 11891")
  user.press("R")
  expect user.shows("Read the file again. n/p jump") and not user.shows("unsaved")
  expect user.editor.clashes.is_empty()
}

test "a move that the file now has isn't unsaved" {
  var user = sit(sample, "nmf")
  change("K27, 26350", "K27, 26439")
  user.press("R")
  expect not user.shows("unsaved") and not user.shows("dropped")
  user.press("q")
  expect user.session.has_quit()
}

test "a move whose post has gone is dropped, and the screen says so" {
  var user = sit(sample, "Mf\r")
  change(a13, "")
  user.press("R")
  expect user.shows(a13_gone) and not user.shows("unsaved")
  expect user.shows("A15 at 14.000 km: clear by 1,591 m")
}

test "keys that were typed ahead don't hide a dropped move, and the first after them does" {
  var user = sit(sample, "Mf\r")
  change(a13, "")
  user.press("R{each("", "R", "n", "s", "\x1b[F")}")
  user.press(each("", "x", "R"))
  user.look()
  expect user.shows(a13_gone)
  user.press(each("x", "R", "\x1b[<0;8;19M\x1b[<0;8;19m"))
  expect not user.shows("dropped")
}

test "nor do they hide an overruled position" {
  var user = sit(sample, "Mf\r")
  change("A13, 12400", "A13, 11500")
  user.press("R{each("", "R", "n", "s", "??")}")
  user.look()
  expect user.shows(a13_overrules)
  user.press(each("x", "R"))
  expect not user.shows("stays at")
}

test "nor does the help, if that was opened ahead" {
  var user = sit(sample, "Mf\r")
  change(a13, "")
  user.press("R?")
  user.look()
  user.press(escape)
  expect user.shows(a13_gone)
}

test "a second R adds to the dropped moves that haven't been seen" {
  var user = sit(sample, "Mf\rwmf\r")
  change(a13, "")
  user.press("R")
  change("signal, K27, 26350\n", "")
  user.press("R")
  expect user.shows("2 moves were dropped: A13, K27.")
}

test "a post that overrules two edits before either is seen is shown once, and listed twice" {
  var user = sit(sample, "Mf\r")
  change("A13, 12400", "A13, 11000")
  user.press("R")
  change("A13, 11000", "A13, 11500")
  user.press("R")
  expect user.shows(a13_overrules) and user.editor.clashes.size == 2
}

test "the worst takes the place of a signal that has gone, and a train is followed by name" {
  var user = sit(sample, "t")
  change("signal, A15, 14000\n", "")
  io.save("line.csv", on_disk().replace(express, "") + express)
  user.press("R")
  expect user.shows("K27 at 26.350 km: TOO LATE by 77 m")
  expect user.shows("this train only") and user.shows("▸ Express") and user.editor.app.train == 3
  change(express, "")
  user.press("R")
  expect user.editor.app.train is none and not user.shows("this train only")
}

test "a saved move isn't kept, if the file takes it back" {
  var user = sit(sample, "Mfs")
  change("A13, 11891", "A13, 12400")
  user.press("R")
  expect user.shows("A15 at 14.000 km: TOO LATE by 509 m") and not user.shows("unsaved")
}

test "a post that went back after a save is unsaved, and stays back through each R" {
  var user = sit(sample, "MfsuR")
  expect not user.shows("stays at")
  change("A13, 11891", "A13, 12000")
  user.press("R")
  expect user.position("A13") == 12_400 and user.shows("1 post unsaved")
  expect user.shows("A13 stays at 12.400 km, though the file now has 12.000 km.")
}

test "a move that would now change a first warning is dropped" {
  var user = sit(sample, "Mf\r")
  change(a13, each("{a13}signal, A12, 12000\n", "signal, A13, 14500\n"))
  user.press("R")
  expect user.shows(a13_in_the_way) and not user.shows("unsaved")
}

test "a dropped move's message says where the post was, and why it couldn't stay" {
  var user = sit(sample, "Mf\r")
  io.save("line.csv", "{sample}distant, A13R, 12000\n")
  user.press("R")
  expect user.shows(a13_in_the_way)
  expect user.shows("A15 at 14.000 km: TOO LATE by 509 m")
  user.look()
  user.press("s")
  expect user.shows("There's nothing to save.") and not user.shows("dropped")
}

test "a kept move that has passed another post is the only one that's counted and saved" {
  var user = sit_at_disk("{level}distant, D, 0\nsignal, S, 1000, D\n", "M>")
  change("signal", "distant, New, 50\nsignal")
  edited = on_disk()
  user.press("R")
  expect user.shows("1 post unsaved") and user.position("D") == 100
  user.press("M<s")
  expect on_disk() == edited.replace("D, 0", "D, 51")
}

test "the zoom stays, and so does a view of the whole route" {
  var user = sit(sample, each("", "\r", "\r++ll"))
  before = user.editor.app.viewport
  io.save("line.csv", "{sample}signal, Far, 40000\n")
  user.press("R")
  now = user.editor.app.viewport
  expect now.route.to > 40_000
  expect now.shown == if before.is_whole_route() { now.route } else { before.shown }
}

test "if the selected signal has gone, or is now a distant, the screen is as after w" {
  zoom = each("", "\r")
  var user = sit(sample, "p{zoom}")
  change("signal, K29, 27500, K25", each("", "distant, K29, 27500"))
  user.press("Rx")
  expect user.screen == sit(on_disk(), "p{zoom}w").screen
}

test "if the file can't be read, the screen says why, and nothing else changes" {
  var user = sit(sample, "\rtMf\r")
  before = copy user.screen
  io.remove("line.csv")
  reason = match each(0..6) {
    0 => {
      io.save("line.csv", "")
      "there's no train row."
    }
    1 => {
      io.save("line.csv", concat(["\n\n#", [0xb2]]))
      "line 3: this isn't UTF-8"
    }
    2 => {
      io.make_folders("line.csv")
      "can't read line.csv"
    }
    3 => {
      file_details.make_pipe("line.csv", 0o600)
      "can't read line.csv"
    }
    4 => {
      io.save("line.csv", sample)
      Fs.denied = ["line.csv"]
      "can't read line.csv: access"
    }
    else => {
      io.save("line.csv", "\x1b[2J{"long ".repeat(900)}end")
      "line 1: a row begins"
    }
  }

  user.press("R")
  expect user.shows("Not read again: {reason}")
  user.press("x")
  expect user.screen == before
}

test "R does nothing behind the help" {
  var user = sit(sample, "?")
  change(a13, "")
  user.press("R{escape}")
  expect user.screen == sit(sample).screen
}

test "the foot and the help give the key" {
  expect sit(sample).shows("R read the file again") and sit(sample, "m").shows("R read again")
  expect sit(sample, "?").shows("R read the file again, and keep the unsaved moves")
}

test "a short screen says in full that a move was dropped" {
  var user = sit(sample, "Mf\r", size: each((80, 7), (80, 3), (40, 7)))
  change(a13, "")
  user.press("R")
  expect user.shows(a13_gone)
}

const quit_warning = "Press q again to quit without saving, or any other key to stay."
const not_saved = "Not saved: the file has changed since it was read or last saved."

const bad_speed =
  `Not read again: line 5: expected a speed in whole km/h, from 1 to 1000, not "fast".`

test "a short screen warns of unsaved moves, and says why s or R did nothing" {
  var user = sit(sample, "Mf\rq", size: each((80, 5), (40, 5)))
  expect user.shows("1 post unsaved. {quit_warning}")
  change("Express, 240, 160", "Express, 240, fast")
  user.press("s")
  expect user.shows(not_saved)
  user.press("R")
  expect user.shows(bad_speed)
}

test "the list's keys still work while a message has its rows" {
  key = each("\x1b[H", "\x1b[F", "\x1b[6~")
  var user = sit(sample, "nu", size: (80, 2))
  user.press(key)
  expect user.screen == sit(sample, "n{key}", (80, 2)).screen and not user.shows("K27")
}

type Count = Int where 2 <= it <= 60
type NameLength = Int where 0 <= it <= 28
type Columns = Int where 40 <= it <= 130
type Rows = Int where 20 <= it <= 36

test "every dropped or overruling move is named or counted, however many there are" (
  is_dropped: Bool,
  count: Count,
  length: NameLength,
  columns: Columns,
  rows: Rows,
) {
  names = List.filled_by(count, i => "{"第".repeat(length)}D{i}")
  distants = names.map(name => "distant, {name}, 0\n").join("")
  var user = sit_at_disk("{level}{distants}signal, S, 1000", "M<", (columns, rows))
  change(distants, if is_dropped { "" } else { distants.replace(", 0", ", 30") })
  user.press("R")

  screen = user.screen.words().list().join("")
  named = names.count(
    name => screen.contains("{name},") or screen.contains("{name}and") or screen.contains("{name}.")
  )
  rest = if named < count { "and{count - named}more" } else { "" }
  outcome = if is_dropped { "weredropped" } else { "overrulethefile'snewpositions" }
  expect named > 0 and screen.contains("{count}moves{outcome}:{names[..named].join(",")}{rest}.")
  if names.sum(name => name.size + 2) <= columns { expect named == count }
}

type AnyColumns = Int where 10 <= it <= 100
type FewRows = Int where 1 <= it <= 14

table Name    | text: Str {
  short       | "A13"
  long        | "Aldermoor Junction Down Main Outer Home A13"
  wide        | "第一閉塞信号機"
  unprintable | "A\t1\x073"
}

// A message on a tall screen that has nothing else.
fn drawn_alone(message: Str, columns: Int) -> Text {
  var session = ui.Session.new((columns, 40))
  frame = session.render((edit provider) => with ui.View = edit provider { ui.text(message) })
  frame.text().trim_end()
}

// The most important is first. Each has to be there in full, if it fits with those before it.
fn check_room(user: Sitting, size: (Int, Int), messages: [Text]) {
  var rows = 0
  for message in messages {
    alone = drawn_alone(message, size.0)
    rows += alone.lines().size
    if rows > size.1 { return }
    expect user.screen.words().list().join("").contains(alone.words().list().join(""))
  }
}

test "on a screen of any size, only a more important message can crowd one out" (
  columns: AnyColumns,
  rows: FewRows,
  name: Name,
) {
  size = (columns, rows)
  var user = sit_at_disk(sample.replace("A13", name.text), "Mff", size)
  check_room(user, size, ["A15 is already clear."])
  user.press("wmfq")
  check_room(user, size, ["2 posts unsaved. {quit_warning}"])
  change("240, 160", "240, fast")
  user.press("s")
  check_room(user, size, [not_saved])
  user.press("R")
  check_room(user, size, [bad_speed])

  change("fast", "160")
  change("signal, {name.text}, 12400\n", "")
  change("26350", "26400")
  dropped = a13_gone.replace("A13", name.text)
  overruled = "K27 stays at 26.439 km, though the file now has 26.400 km."
  user.press("R")
  check_room(user, size, [dropped, overruled, "Read the file again."])
  user.press("m")
  check_room(user, size, [dropped, overruled])
}
