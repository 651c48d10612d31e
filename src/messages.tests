// How long a message stays on the screen.
import ./disks { change, disk_with }
import ./sittings { a13, a13_disagrees, a13_gone, escape, sample, sit }

with Fs, Disk, FileInfo, FileControl = disk_with(sample)

test "keys that were typed ahead don't hide a dropped move, and the first after them does" {
  set_time_limit(120s)
  var user = sit(sample, "Mf\r")
  change(a13, "")
  user.press("R{each("", "R", "n", "s", "\x1b[F")}")
  user.press(each("", "x", "R"))
  user.look()
  expect user.shows(a13_gone)
  user.press(each("x", "R", "\x1b[<0;8;19M\x1b[<0;8;19m"))
  expect not user.shows("dropped")
}

test "nor do they hide a disagreement" {
  var user = sit(sample, "Mf\r")
  change("A13, 12400", "A13, 11500")
  user.press("R{each("", "R", "n", "s", "??")}")
  user.look()
  expect user.shows(a13_disagrees)
  user.press(each("x", "R"))
  expect not user.shows("stays at")
}

test "nor does the help, if that was opened ahead" {
  var user = sit(sample, "Mf\r")
  change(a13, "")
  user.press("R?")
  user.look()
  user.press(escape)
  expect user.shows(a13_gone)
}

test "only the R that finds a new position reports it, even if that's the original one" {
  var user = sit(sample, "Mf\r")
  change("A13, 12400", "A13, 11000")
  user.press("R")
  expect user.shows("A13 stays at 11.891 km, though the file now has 11.000 km.")
  user.look()
  user.press("R")
  expect user.shows("Read the file again. n/p jump")
  change("A13, 11000", "A13, 12400")
  user.press("R")
  expect user.shows("A13 stays at 11.891 km, though the file now has 12.400 km.")
}

test "a second R adds to the dropped moves that haven't been seen" {
  var user = sit(sample, "Mf\rwmf\r")
  change(a13, "")
  user.press("R")
  change("signal, K27, 26350\n", "")
  user.press("R")
  expect user.shows("2 moves were dropped: A13, K27.")
}

test "a post with two disagreements before either is seen is shown once, and listed twice" {
  var user = sit(sample, "Mf\r")
  change("A13, 12400", "A13, 11000")
  user.press("R")
  change("A13, 11000", "A13, 11500")
  user.press("R")
  expect user.shows(a13_disagrees) and user.editor.messages.clashes.all.size == 2
}
