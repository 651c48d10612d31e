// A line that's given in many short rows, as a sampled profile is, has to load in seconds too.
import ./driver

// This is many times what loading takes.
const patience = 30s

// The meters from one row of each kind to the next.
data Spacing { gradients: Int = 1000, limits: Int = 1000, distants: Int = 1000 }

// 500 km on the level, with ten trains and a signal every kilometer. However it's divided, the
// verdicts are the same.
fn line(spacing: Spacing) -> Text {
  var layout = "distant, S1, 1000\n"
  for number in 0..10 {
    layout.add("train, T{number}, {100 + number * 70}, 160, 0.7, 3\n")
  }

  for km in 2..500 { layout.add("signal, S{km}, {km * 1000}, S{km - 1}\n") }
  for at in 0..500_000 by spacing.distants { layout.add("distant, R{at}, {at}\n") }
  for at in 0..500_000 by spacing.limits { layout.add("limit, {at}, {at + spacing.limits}, 100\n") }
  for at in 0..500_000 by spacing.gradients {
    layout.add("gradient, {at}, {at + spacing.gradients}, 0\n")
  }

  layout
}

fn main() {
  for spacing in [Spacing { gradients: 5 }, Spacing { distants: 5 }, Spacing { limits: 5 }] {
    steps: List<driver.Step> = [
      :press("", "S2 at 2.000 km: clear by 365 m for T0"),
      :press("\rp", "S499 at 499.000 km: clear"),
    ]
    driver.play(line(spacing), steps, patience)
  }
}
