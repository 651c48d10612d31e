// A line that's given in many short rows, as a sampled profile is, has to load in seconds too.
import ./driver

// This is many times what loading takes.
const patience = 30s

// 500 km on the level, with ten trains and a signal every kilometer.
fn line(limit_step: Int) -> Text {
  var layout = "distant, R, 1000\ngradient, 0, 500000, 0\n"
  for number in 0..10 {
    layout.add("train, T{number}, {100 + number * 70}, 160, 0.7, 3\n")
  }

  for at in 2000..500_000 by 1000 { layout.add("signal, S{at / 1000}, {at}\n") }
  for at in 0..500_000 by limit_step { layout.add("limit, {at}, {at + limit_step}, 100\n") }
  layout
}

fn main() {
  driver.play(line(limit_step: 5), [("", "S2 at 2.000 km: clear by 365 m for T0")], patience)
}
