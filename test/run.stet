// Looks through the sample layout in the built program.
import ./driver

const sample: Str = embed "../layouts/kestrel-bay.csv"

fn main() {
  driver.play(sample, [
    ("", "A15 at 14.000 km: TOO LATE by 509 m for Stone train"),
    ("n", "K27 at 26.350 km: TOO LATE by 77 m for Express"),
    ("\r", "╵25.5"),
    ("n", "No gradient from 21.200 km to 21.900 km."),
  ])
}
