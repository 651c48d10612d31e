// The file is edited while the program runs, and R reads it again.
import file_details
import io
import ./disks { change, disk_with, on_disk }
import ./sittings { a13, a13_disagrees, a13_gone, escape, level, sample, sit, sit_at_disk }

with Fs, Disk, FileInfo, FileControl = disk_with(sample)

const express = "train, Express, 240, 160, 0.7, 3\n"

const a13_in_the_way =
  "A13's move to 11.891 km was dropped, because it would change a first warning."

test "a surveyed gradient gives the selected signal its margin and its new rank" {
  var user = sit(sample, "nn")
  expect user.shows("K25 at 24.700 km: margin unknown")
  io.save("line.csv", "{sample}gradient, 21200, 21900, 0\n")
  user.press("R")
  expect user.shows("Read the file again.") and not user.shows("unsaved")
  expect user.shows("K25 at 24.700 km: clear by 644 m") and user.shows("10 K25 +644 m")
  expect user.shows("Kestrel Bay 2 too late 14 clear")
}

const readme: Str = embed "../README.md"

test "the layout in README.md opens, and R takes its title away but leaves the selection" {
  (_, some(rest)) = readme.cut_text("```csv\n") else panic("README.md shows a layout")
  var user = sit_at_disk(rest.cut_text("```").0)
  expect user.shows("Branch line 1 too late 2 clear")
  expect user.shows("B3 at 2.500 km: TOO LATE by 7 m for Freight")
  expect user.shows("Freight needs the most room, 1,107 m.")
  user.press("n")
  expect user.shows("B1 at 1.400 km: clear by 154 m")
  user.press("n")
  expect user.shows("B5 at 3.200 km: clear by 510 m") and user.shows("B1 warns")
  change("title, Branch line\n", "")
  user.press("R")
  expect user.shows("Braking distances 1 too late") and user.shows("B5 at 3.200 km: clear")
}

test "a move that s refused is kept, can't be undone, and is saved into the edited file" {
  var user = sit(sample, "Mf\r")
  change("80, 0.3, 10", "80, 0.32, 10")
  edited = on_disk()
  user.press("s")
  expect user.shows("the file has changed")
  user.press("R")
  expect user.position("A13") == 11_891 and user.shows("A15 at 14.000 km: clear by 162 m")
  expect user.shows("1 post unsaved") and on_disk() == edited
  user.press("u")
  expect user.shows("There's no move to undo.") and user.position("A13") == 11_891
  user.press("s")
  expect user.shows("Saved, with 1 post moved.") and not user.shows("unsaved")
  expect on_disk() == edited.replace("A13, 12400", "A13, 11891")
}

test "a mistake or a missing file is reported, and leaves the layout, the moves and u" {
  var user = sit(sample, "Mf\r")
  change("Express, 240, 160", "Express, 240, fast")
  user.press("R")
  expect user.shows("Not read again: line 5: expected a speed")
  expect user.shows("A15 at 14.000 km: clear by 0 m") and user.shows("1 post unsaved")
  user.press("s")
  expect user.shows("the file has changed") and on_disk().contains("fast")
  io.remove("line.csv")
  user.press("R")
  expect user.shows("can't read line.csv: no such file") and Fs.files.is_empty()
  user.press("u")
  expect user.shows("A15 at 14.000 km: TOO LATE by 509 m")
}

test "a held post is put down, and stays there though the file moves it" {
  var user = sit(sample, "nmf")
  change("K27, 26350", "K27, 26400")
  change("A13, 12400", "A13, 12000")
  user.press("R")
  expect user.editor.held is none and user.shows("K27 at 26.439 km: clear by 0 m")
  expect user.shows("1 post unsaved")
  user.press("w")
  expect user.shows("A15 at 14.000 km: TOO LATE by 109 m")
}

test "a move wins over a position that was changed in the file, and the screen says so" {
  var user = sit(sample, "Mf\r")
  change("A13, 12400", "A13, 11500")
  change("K27, 26350", "K27, 26400")
  user.press("R")
  expect user.shows("Read the file again. {a13_disagrees} n/p jump")
  expect user.shows("A15 at 14.000 km: clear by 0 m") and user.shows("1 post unsaved")
  user.press("s")
  expect on_disk() == sample.replace("A13, 12400", "A13, 11891").replace("26350", "26400")
}

test "there's no disagreement if the file has the post where it was, or where the move has it" {
  var user = sit(sample, "Mf\r")
  io.save("line.csv", "{sample}# checked\n")
  user.press("R")
  expect user.shows("Read the file again. n/p jump") and user.shows("1 post unsaved")
  change("A13, 12400", "A13, 11891")
  user.press("R")
  expect user.shows("Read the file again. n/p jump") and not user.shows("unsaved")
  expect user.editor.messages.clashes.all.is_empty()
}

test "a position that's only spelled differently is no disagreement" {
  var user = sit(sample, "Mf\r")
  change("A13, 12400", "A13, +012400")
  user.press("R")
  expect user.shows("Read the file again. n/p jump") and user.shows("1 post unsaved")
}

test "a post that goes back gets the spelling that R read" {
  var user = sit(sample)
  change("A13, 12400", "A13, +012400")
  user.press("RMfs")
  expect on_disk() == sample.replace("A13, 12400", "A13, 11891")
  user.press("us")
  expect on_disk() == sample.replace("A13, 12400", "A13, +012400")
}

test "a move that the file now has isn't unsaved" {
  var user = sit(sample, "nmf")
  change("K27, 26350", "K27, 26439")
  user.press("R")
  expect not user.shows("unsaved") and not user.shows("dropped")
  user.press("q")
  expect user.session.has_quit()
}

test "a move whose post has gone is dropped, and the screen says so" {
  var user = sit(sample, "Mf\r")
  change(a13, "")
  user.press("R")
  expect user.shows(a13_gone) and not user.shows("unsaved")
  expect user.shows("A15 at 14.000 km: clear by 1,591 m")
}

test "the worst takes the place of a signal that has gone, and a train is followed by name" {
  var user = sit(sample, "t")
  change("signal, A15, 14000\n", "")
  io.save("line.csv", on_disk().replace(express, "") + express)
  user.press("R")
  expect user.shows("K27 at 26.350 km: TOO LATE by 77 m")
  expect user.shows("this train only") and user.shows("▸ Express") and user.editor.focus.train == 3
  change(express, "")
  user.press("R")
  expect user.editor.focus.train is none and not user.shows("this train only")
}

test "a saved move isn't kept, if the file takes it back" {
  var user = sit(sample, "Mfs")
  change("A13, 11891", "A13, 12400")
  user.press("R")
  expect user.shows("A15 at 14.000 km: TOO LATE by 509 m") and not user.shows("unsaved")
}

test "a post that went back after a save is unsaved, and stays back through each R" {
  var user = sit(sample, "MfsuR")
  expect not user.shows("stays at")
  change("A13, 11891", "A13, 12000")
  user.press("R")
  expect user.position("A13") == 12_400 and user.shows("1 post unsaved")
  expect user.shows("A13 stays at 12.400 km, though the file now has 12.000 km.")
}

test "a move that would now change a first warning is dropped" {
  var user = sit(sample, "Mf\r")
  change(a13, each("{a13}signal, A12, 12000\n", "signal, A13, 14500\n"))
  user.press("R")
  expect user.shows(a13_in_the_way) and not user.shows("unsaved")
}

test "a dropped move's message says where the post was, and why it couldn't stay" {
  var user = sit(sample, "Mf\r")
  io.save("line.csv", "{sample}distant, A13R, 12000\n")
  user.press("R")
  expect user.shows(a13_in_the_way)
  expect user.shows("A15 at 14.000 km: TOO LATE by 509 m")
  user.look()
  user.press("s")
  expect user.shows("There's nothing to save.") and not user.shows("dropped")
}

test "a kept move that has passed another post is the only one that's counted and saved" {
  var user = sit_at_disk("{level}distant, D, 0\nsignal, S, 1000, D\n", "M>")
  change("signal", "distant, New, 50\nsignal")
  edited = on_disk()
  user.press("R")
  expect user.shows("1 post unsaved") and user.position("D") == 100
  user.press("M<s")
  expect on_disk() == edited.replace("D, 0", "D, 51")
}

test "the zoom stays, and so does a view of the whole route" {
  var user = sit(sample, each("", "\r", "\r++ll"))
  before = user.editor.focus.viewport
  io.save("line.csv", "{sample}signal, Far, 40000\n")
  user.press("R")
  now = user.editor.focus.viewport
  expect now.route.to > 40_000
  expect now.shown == if before.is_whole_route() { now.route } else { before.shown }
}

test "if the selected signal has gone, or is now a distant, the screen is as after w" {
  zoom = each("", "\r")
  var user = sit(sample, "p{zoom}")
  change("signal, K29, 27500, K25", each("", "distant, K29, 27500"))
  user.press("Rx")
  expect user.screen == sit(on_disk(), "p{zoom}w").screen
}

test "if the file can't be read, the screen says why, and nothing else changes" {
  var user = sit(sample, "\rtMf\r")
  before = copy user.screen
  io.remove("line.csv")
  reason = match each(0..6) {
    0 => {
      io.save("line.csv", "")
      "there's no train row."
    }
    1 => {
      io.save("line.csv", concat(["\n\n#", [0xb2]]))
      "line 3: this isn't UTF-8"
    }
    2 => {
      io.make_folders("line.csv")
      "can't read line.csv"
    }
    3 => {
      file_details.make_pipe("line.csv", 0o600)
      "can't read line.csv"
    }
    4 => {
      io.save("line.csv", sample)
      Fs.denied = ["line.csv"]
      "can't read line.csv: access"
    }
    else => {
      io.save("line.csv", "\x1b[2J{"long ".repeat(900)}end")
      "line 1: a row begins"
    }
  }

  user.press("R")
  expect user.shows("Not read again: {reason}")
  user.press("x")
  expect user.screen == before
}

test "R does nothing behind the help" {
  var user = sit(sample, "?")
  change(a13, "")
  user.press("R{escape}")
  expect user.screen == sit(sample).screen
}

test "the foot and the help give the key" {
  expect sit(sample).shows("R read the file again") and sit(sample, "m").shows("R read again")
  expect sit(sample, "?").shows("R read the file again, and keep the unsaved moves")
}
