// On 500 km with ten trains, steps have to be quick, and f and R may only take seconds.
import ./driver
import ./terrain

// This is many times what loading, a hundred steps or a search takes.
const patience = 20s

// The line rises and falls, 10 m at a time, and the signals are far enough apart that f has the
// whole 2,000 m to search either way. No place in reach has enough room for the last train.
fn line() -> Text {
  var layout = "distant, R, 20000\n"
  for number in 0..10 {
    layout.add(
      "train, T{number}, {100 + number * 70}, 160, {if number < 9 { 0.7 } else { 0.11 }}, 3\n"
    )
  }

  for km in 25..500 by 5 { layout.add("signal, S{km}, {km * 1000}\n") }
  layout + terrain.hills()
}

fn main() {
  driver.play(
    line(),
    [
      :press("", "TOO LATE"),
      :press("mf", "No place within reach"),
      :press(".".repeat(100), "100 m on"),
      :press("Mf", "not moved"),
      :press("", "No place within reach"),
      :press("s", "Saved, with 1 post moved."),
    ],
    patience,
  )

  // Each of these moves is tried by itself, since a new post is in the way of every other one.
  in_the_way = List.filled_by(48, i => "distant, New{i}, {25_050 + i * 10_000}\n").join("")
  driver.play(
    line(),
    [
      :press("", "TOO LATE"),
      :press("{"[".repeat(95)}{"m>]".repeat(95)}", "95 posts unsaved"),
      :replace_file(line() + in_the_way),
      :press("R", "48 moves were dropped: S25, S35, "),
      :press("s", "Saved, with 47 posts moved."),
    ],
    patience,
  )
}
