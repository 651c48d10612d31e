// A line that's always rising or falling has to load in seconds too, though the fall under each
// train changes at every meter of its delay.
import ./driver
import ./terrain

// This is many times what loading takes.
const patience = 20s

// 500 km with ten trains, and a signal every 2 km.
fn line() -> Text {
  var layout = "distant, R, 1000\n"
  for number in 0..10 {
    layout.add("train, T{number}, {100 + number * 70}, 140, 0.7, {3 + number}\n")
  }

  for km in 3..500 by 2 { layout.add("signal, S{km}, {km * 1000}\n") }
  layout + terrain.hills()
}

fn main() {
  driver.play(
    line(),
    [
      :press("", "S3 at 3.000 km: clear by 463 m for T9"),
      :press("\rp", "S499 at 499.000 km: clear by 463 m for T9"),
    ],
    patience,
  )
}
