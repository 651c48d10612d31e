// Gradient rows for the scripts in this folder.

// 500 km. Every 2 km, the slope goes from +10 to -10 and back, 10 m at a time.
pub fn hills() -> Text {
  var rows = ""
  for at in 0..500_000 by 10 {
    tenths = 2 * (at / 10 % 200 - 100).abs() - 100
    rows.add("gradient, {at}, {at + 10}, {F64(tenths) / 10.0}\n")
  }

  rows
}
