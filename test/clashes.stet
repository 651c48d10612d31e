// One R drops 50,000 moves and finds 50,000 disagreements, and quitting has to print every one.
import io
import ./driver

const half = 50_000

fn line(first: Int, at: Int) -> Text {
  var layout = "train, Local, 70, 120, 0.8, 2\ngradient, -3000, 5000, 0\nsignal, S, 1000\n"
  for number in first..2 * half { layout.add("distant, D{number}, {at}\n") }
  layout
}

fn report(number: Int) -> Text {
  if number < half {
    "braking: D{number}'s move to -0.100 km was dropped, because the post has gone from the file."
  } else {
    "braking: D{number} stays at -0.100 km, though the file now has 0.030 km."
  }
}

fn main() {
  driver.play(line(0, 0), [
    :press("", "clear by 238 m"),
    :press("M<", "clear by 338 m"),
    :replace_file(line(half, 30)),
    :press("R", "50000 moves were dropped: D0, D1, "),
    :press("", "50000 moves overrule the file's new positions: D50000, "),
    :press("s", "Saved, with "),
  ])

  // Scripts get a development build, whose runtime adds its own notes on keys that take a while.
  printed = io.read_text("errors.txt")
  lines = printed.lines().filter(said => said.starts_with("braking: "))
  for number, said in lines {
    if said != report(number) { panic("line {number + 1} is {said}") }
  }

  if lines.size != 2 * half { panic("it printed {lines.size} lines") }
}
