import io
import ./disks { disk_with, on_disk }
import ./sittings { escape, left, level, right, sample, sit }

with Fs, Disk, FileInfo, FileControl = disk_with(sample)

fn a13_after(keys: Str) -> Int { sit(sample, keys).position("A13") }

test a13_after {
  "M{left}"           => 12_390
  "M{right}"          => 12_410
  "M,"                => 12_399
  "M."                => 12_401
  "M<"                => 12_300
  "M>"                => 12_500
  "m<"                => 12_400
  "[m<"               => 12_300
  "M<\r<{escape}"     => 12_300
  "M<<{escape}<"      => 12_400
  "M<M<{escape}"      => 12_300
  "<,{left}"          => 12_400
  "M?<{escape}<"      => 12_300
  "M{">".repeat(20)}" => 13_999
  "M{"<".repeat(25)}" => 10_301
}

test "the verdict follows each step, and Esc puts everything back" {
  var user = sit(sample, "M<{left},")
  expect user.position("A13") == 12_289 and user.shows("A15 at 14.000 km: TOO LATE by 398 m")
  user.press(escape)
  expect user.shows("TOO LATE by 509 m") and user.screen == sit(sample).screen
  user.press("q")
  expect user.session.has_quit()
}

test "Esc puts the post back though [ or O comes with it, as if to begin an arrow" {
  (key, verdict) =
    each(("[", "A13 at 12.400 km: clear by 607 m"), ("O", "A15 at 14.000 km: TOO LATE by 509 m"))
  var user = sit(sample, "Mf{escape}{key}")
  expect user.editor.held is none and user.position("A13") == 12_400 and user.shows(verdict)
  user.press("s")
  expect user.shows("There's nothing to save.")
}

test "Esc and any one byte behind it do just what they'd do with a pause between them" {
  file = "{level}distant, D, 0\nsignal, S1, 800\nsignal, S2, 1500"
  start = each("", "M<", "M<?", "M<q")
  for byte in 0..128 {
    key = "{Char(u8(byte))}"
    var apart = sit(file, "{start}{escape}")
    apart.press(key)
    together = sit(file, "{start}{escape}{key}")
    expect (key, together.screen) == (key, apart.screen)
    expect together.session.has_quit() == apart.session.has_quit()
  }
}

test "an arrow isn't taken for Esc, however the terminal spells it" {
  expect sit(sample, "Mf{each(left, "\x1bOD")}").editor.held?.at == 11_881
}

test "the same signal stays selected as the order and the counts change" {
  user = sit(sample, "M<<<<<,,,,,,,,,")
  expect user.shows("A15 at 14.000 km: clear by 0 m") and user.shows("4 A15 0 m")
  expect user.shows("1 too late 2 unknown 13 clear")
}

test "posts that share a position move together, and stop short of the next" {
  posts = "distant, D1, 0\nsignal, S1, 1000\ndistant, D2, 1000\nsignal, S2, 1250"
  var user = sit(level + posts, "M<")
  expect user.position("D2") == 900 and user.position("S1") == 900
  expect user.shows("S1 +138 m") and user.shows("TOO LATE by 412 m")
  user.press(">>>>")
  expect user.position("D2") == 1249 and user.position("S1") == 1249
  expect user.shows("S1 +487 m") and user.shows("TOO LATE by 761 m")
  expect user.shows("2 posts unsaved")
}

test "a step stops at the end of the range of positions" {
  user = sit("{level}distant, D, -9999950\nsignal, S, 9999950", "M<<m>>")
  expect user.position("D") == -10_000_000 and user.position("S") == 10_000_000
}

test "M says so if the signal has no warning, until the next key" {
  var user = sit("{level}signal, S, 0", each("M", "mM"))
  expect user.shows("S has no warning to move.") and user.editor.held is none
  user.press("x")
  expect not user.shows("to move.")
}

test "zooming, t, the help and a key that means nothing all leave the post held" {
  keys = each("+", "=", "+-", "+r", "t", "??", "?{escape}", "x")
  expect a13_after("M<{keys}<") == 12_200 and a13_after("M<{keys}{escape}") == 12_400
}

test "zooming, t and the help work while a post is held" {
  expect sit(sample, "M+").editor.focus.viewport.shown.span() < 25_000
  expect sit(sample, each("M+--", "M+r")).screen == sit(sample, "M").screen
  expect sit(sample, "Mt").shows("this train only") and sit(sample, "M?").shows("Keys and marks")
}

test "any other command puts the post down, and then acts as usual" {
  click = "\x1b[<0;8;20M\x1b[<0;8;20m"
  key = each("n", "p", "w", "]", "[", "h", "l", "\x1b[A", "\x1b[B", "\x1b[H", "\x1b[F", click)
  user = sit(sample, "\rM<{key}")
  expect user.editor.held is none and user.position("A13") == 12_300
  expect user.screen == sit(sample, "\rM<\r{key}").screen
}

test "the held post stays in view, even past the ends of the route" {
  (name, pick_up, step) = each(("D", "M", "<"), ("S", "m", ">"))
  var user = sit("{level}distant, D, 0\nsignal, S, 900", each("", "\r+++++++", "++++hhh"))
  for keys in [pick_up, step.repeat(15), "+++", step, "--", step.repeat(9), "r", step] {
    user.press(keys)
    shown = user.editor.focus.viewport.shown
    expect shown.from <= user.position(name) < shown.to
  }
}

test "the foot has the keys that apply" {
  expect sit(sample).shows("m move the signal M move its warning")
  expect sit(sample, "m").shows("←→ 10 m ,. 1 m <> 100 m") and not sit(sample, "m").shows("scroll")
  expect sit(sample, "m").shows("f find a place enter put down esc put back")
}

test "nothing of the foot or the help is cut short at 80 by 24" {
  user = sit(sample, each("", "m", "?", "m?"))
  expect not user.screen.contains("…")
  expect sit(sample, "?").shows("n p ↓ ↑") and sit(sample, "?").shows("clears a limit of 40")
}

test "u goes back a whole move at a time, and selects the signal that it was for" {
  var user = sit(sample, "M<<<<<<\rwM<,\rnn")
  expect user.position("A13") == 11_800 and user.position("K25") == 24_599
  user.press("u")
  expect user.position("A13") == 11_800 and user.position("K25") == 24_700
  expect user.shows("K27 at 26.350 km: TOO LATE by 77 m")
  user.press("u")
  expect user.screen == sit(sample).screen
  user.press("u")
  expect user.shows("There's no move to undo.")
}

test "a move that ends where it began doesn't count" {
  expect a13_after("M<\r{each("M\r", "M<>\r", "M<{escape}", "nm", "nm.,")}u") == 12_400
}

test "u puts a held post down first, and so undoes that move" {
  user = sit(sample, "M<\rM<u")
  expect user.position("A13") == 12_300 and user.editor.held is none
}

test "f clears the sample's late signals by their warnings, and u takes that back" {
  var user = sit(sample, "Mf\r")
  expect user.position("A13") == 11_891 and user.shows("A15 at 14.000 km: clear by 0 m")
  expect user.shows("4 A15 0 m") and user.shows("1 too late 2 unknown 13 clear")
  expect sit(sample, "Mf\r[").shows("A13 at 11.891 km: clear by 178 m")
  user.press("wMf")
  expect user.shows("K25 at 24.623 km, 77 m back K25 unknown → unknown K27 -77 m → 0 m K29")
  expect user.shows("→ +1,139 m")
  user.press("\r")
  expect user.shows("2 posts unsaved")
  user.press("u")
  expect user.position("K25") == 24_700 and user.shows("K27 at 26.350 km: TOO LATE")
  user.press("u")
  expect user.screen == sit(sample).screen
}

test "f moves a signal past nearer places that would make the next too late" {
  user = sit(sample, "mf")
  expect user.shows("A15 at 15.500 km: clear by 915 m") and user.shows("A17 +650 m → +124 m")
  expect sit(sample, "nmf").shows("K27 at 26.439 km: clear by 0 m")
}

test "f may go on into a limit, if that's nearer than going back" {
  posts = "distant, D, 0\nsignal, S, 662"
  expect sit("{level}limit, 100, 700, 40\n{posts}").shows("TOO LATE by 100 m")
  back = sit("{level}limit, 100, 700, 40\n{posts}", "Mf")
  expect back.position("D") == -100 and back.shows("clear by 0 m")
  on = sit("{level}limit, 99, 700, 40\n{posts}", "Mf")
  expect on.position("D") == 99 and on.shows("clear by 463 m")
}

test "f says why nothing moved, and the post stays held" {
  var user = sit("{level}distant, D, 0\nsignal, S1, 800\nsignal, S2, 1500", "Mf")
  expect user.shows("No place within reach clears S2") and user.shows("S1 at 0.800 km, not moved")
  user.press("{escape}mf")
  expect user.shows("S2 at 1.562 km, 62 m on") and not user.shows("No place")
  user.press(">f")
  expect user.shows("S2 is already clear.") and user.shows("S2 at 1.662 km, 162 m on")
}

test "f compares with the verdicts just before it, and not with those at picking up" {
  user = sit("{level}distant, D, 0\nsignal, S1, 800\nsignal, S2, 1500", "M{left.repeat(4)}f")
  expect user.position("S1") == 738
}

test "f does nothing unless a post is held" { expect sit(sample, "f").screen == sit(sample).screen }

test "the title counts the posts that aren't where the file has them" {
  expect sit(sample, "M<").shows("Kestrel Bay 1 post unsaved 2 too late")
  expect sit(sample, "M<M<").shows("1 post unsaved")
    and sit(sample, "M<m>").shows("2 posts unsaved")
  expect not sit(sample, each("", "M", "M<M>", "M<u")).shows("unsaved")
}

test "s puts the post down and saves, and u goes back past that" {
  var user = sit(sample, "Mfs")
  expect user.shows("Saved, with 1 post moved.") and not user.shows("unsaved")
  expect user.editor.held is none
  expect on_disk() == sample.replace("A13, 12400", "A13, 11891")
  user.press("s")
  expect user.shows("There's nothing to save.")
  user.press("u")
  expect user.shows("1 post unsaved") and user.position("A13") == 12_400
  user.press("s")
  expect on_disk() == sample
}

test "if the file has changed, the screen says so and keeps the moves" {
  var user = sit(sample, "nmf")
  io.save("line.csv", "{sample}# checked\n")
  user.press("s")
  expect user.shows("Not saved: the file has changed") and user.shows("1 post unsaved")
  expect user.shows("K27 at 26.439 km") and on_disk() == "{sample}# checked\n"
}

test "a file whose bytes are back as they were can be saved without R" {
  var user = sit(sample, "Mf\r")
  io.save("line.csv", "{sample}# checked\n")
  user.press("s")
  expect user.shows("Not saved: the file has changed")
  io.save("line.csv", sample)
  user.press("s")
  expect on_disk() == sample.replace("A13, 12400", "A13, 11891")
}

test "if the file can't be written, the screen says why and keeps the moves" {
  Fs.denied = ["line.csv"]
  user = sit(sample, "nmfs")
  expect user.shows("Not saved: can't write line.csv: access is denied.")
  expect user.shows("1 post unsaved") and Fs.files["line.csv"] == sample.bytes
}

test "with unsaved moves, q puts the post down and warns, and a second q quits" {
  var user = sit(sample, each("nmfq", "nmf\rq", "nmf?q"))
  expect user.shows("1 post unsaved. Press q again") and not user.shows("Keys and marks")
  expect user.editor.held is none and not user.session.has_quit()
  user.press("q")
  expect user.session.has_quit() and on_disk() == sample
}

test "after any other key, q warns again" {
  var user = sit(sample, "Mfq{each("x", "n", "\t", "\x01", "\x1b[F", escape, "??", "m")}")
  expect not user.shows("Press q")
  user.press("q")
  expect user.shows("Press q") and not user.session.has_quit()
}

test "q quits at once if every post is where the file has it" {
  expect sit(sample, each("Mq", "M<>q", "M<\rM>q", "M<uq", "M<sq", "M<qsq")).session.has_quit()
}

test "undoing a saved move leaves it unsaved" { expect sit(sample, "M<suq").shows("Press q") }
