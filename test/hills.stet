// A line that's always rising or falling has to load in seconds too, though the fall under each
// train changes at every meter of its delay.
import ./driver

// This is many times what loading takes.
const patience = 20s

// 500 km with ten trains. Every 2 km, the slope goes from +10 to -10 and back, 10 m at a time.
fn line() -> Text {
  var layout = "distant, R, 1000\n"
  for number in 0..10 {
    layout.add("train, T{number}, {100 + number * 70}, 140, 0.7, {3 + number}\n")
  }

  for km in 3..500 by 2 { layout.add("signal, S{km}, {km * 1000}\n") }
  for at in 0..500_000 by 10 {
    tenths = 2 * (at / 10 % 200 - 100).abs() - 100
    layout.add("gradient, {at}, {at + 10}, {F64(tenths) / 10.0}\n")
  }

  layout
}

fn main() {
  driver.play(
    line(),
    [
      ("", "S3 at 3.000 km: clear by 463 m for T9"),
      ("\rp", "S499 at 499.000 km: clear by 463 m for T9"),
    ],
    patience,
  )
}
