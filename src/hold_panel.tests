import ./sittings { left, level, sample, sit }

test "it gives the post's place, how far it has moved, and each margin then and now" {
  user = sit(sample, "M<{left},")
  expect user.shows("◆ A13 at 12.289 km, 111 m back A15 -509 m → -398 m A13 +607 m → +501 m A15 at")
}

test "it counts from where the post was last picked up" {
  expect sit(sample, "M<\rM").shows("A13 at 12.300 km, not moved A15 -409 m → -409 m")
  expect sit(sample, "M<M.").shows("A13 at 12.301 km, 1 m on A15 -409 m → -410 m")
  expect not sit(sample, "M<\r").shows("◆")
}

test "it has a signal that names the post from further on" {
  expect sit(sample, "nM").shows("K27 -77 m → -77 m K25 unknown → unknown K29 +1,")
}

test "it has the signals of every post at that position" {
  user = sit("{level}distant, D1, 0\nsignal, S1, 1000\ndistant, D2, 1000\nsignal, S2, 1250", "M<")
  expect user.shows("D2 at 0.900 km, 100 m back, with 1 other post")
  expect user.shows("S2 -512 m → -412 m S1 +238 m → +138 m")
}

// D warns this many signals. The nearest is the worst, and is last in the file.
fn fan(signals: Int, prefix: Str = "S") -> Text {
  rows = List.filled_by(signals, i => "signal, {prefix}{signals - i}, {100 * (signals - i)}, D")
  "{level}distant, D, 0\n{rows.join("\n")}"
}

test "if the signals don't all fit, it has the worst, and counts the rest" {
  expect sit(fan(8), "M,").shows("S7 -62 m → -61 m S8 +38 m → +39 m S1 at")
  user = sit(fan(9), "M,")
  expect user.shows("1 m back S1 -662 m → -661 m S2 -562 m → -561 m")
  expect user.shows("S7 -62 m → -61 m and 2 more S1 at")
}

test "a long name is given in full with the position, and never pushes a margin off" {
  prefix = each("Aldermoor ".repeat(7), "第一閉塞".repeat(9))
  user = sit(fan(3, prefix), "m.")
  expect user.shows("-662 m → -661 m")
  expect user.screen.replace("\n", "").replace(" ", "").contains("◆{prefix.replace(" ", "")}1at")
  expect sit(fan(3, prefix), "M,").shows("-662 m → -661 m and 2 more")
}

test "the held post is marked on the track, and has its name where others would crowd it out" {
  (keys, name) = each(("M", "A13"), ("m", "A15"), ("pM", "K25"))
  user = sit(sample, keys, (50, 24))
  lines = user.screen.lines()
  names = lines.find_where(line => line.starts_with("Signal")) else panic("{user.screen}")
  shown = user.editor.focus.viewport.shown
  column = 7 + (user.position(name) - shown.from) * 43 / shown.span()
  expect lines[names + 1].char_list().find('◆') == column
  expect lines[names][column - 1..].starts_with(name)
}
