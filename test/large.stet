// Opens the longest line that positions allow, first full of signals and then as one approach.
import ./driver

const express = "train, Express, 200, 160, 0.7, 3\n"

// There's a signal every 2 km on the level, and one is 500 m out of place.
fn busy_line() -> Text {
  var layout = "{express}train, Freight, 700, 80, 0.3, 10\ndistant, R, -9998000\n"
  for from in -10_000_000..10_000_000 by 250 { layout.add("gradient, {from}, {from + 250}, 0\n") }
  for number in 2..10_000 {
    at = -10_000_000 + number * 2000
    layout.add("limit, {at - 2000}, {at}, {160 + number % 3 * 20}\n")
    layout.add("signal, S{number}, {if number == 7000 { at - 500 } else { at }}\n")
  }

  layout
}

fn main() {
  driver.play(busy_line(), [
    :press("", "S7000 at 3999.500 km: TOO LATE by 45 m for Express"),
    :press("\r", "S6999   "),
    :press("n", "S2 at -9996.000 km: clear by 455 m for Express"),
    :press("p+-lhtrp", "S7001 at 4002.000 km: clear by 955 m for Express"),
    :press("wmf", "S7000 at 3999.545 km: clear by 0 m for Express"),
    :replace_file(busy_line().replace("Express", "Pullman")),
    :press("R", "3999.545 km: clear by 0 m for Pullman"),
    :press("s", "Saved, with 1 post moved."),
  ])

  driver.play(
    "{express}gradient, -10000000, 10000000, 0\ndistant, R, -9999800\nsignal, End, 10000000",
    [
      :press("", "clear by 19,998,255 m for Express"),
      :press("", "1,545 m +19,998,255 m"),
      :press("m>,s", "End at 9999.999 km"),
      :press("R", "Read the file again."),
    ],
  )
}
