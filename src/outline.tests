import ./layout_file

// The train needs 460 m on the level, of which 60 m is its delay.
fn outline_on(rows: Str) -> Outline {
  layout = layout_file.parse("train,Local,60,72,0.5,3\nsignal,A,5000\ndistant,R,4000\n" + rows)
  trace_all(Review.new(layout))[0][0]
}

fn is_near(a: F64, b: F64) -> Bool { (a - b).abs() < 0.001 }

test "a curve is level for the delay, and then falls to a stand at the signal" {
  outline = outline_on("gradient,0,5000,0")
  expect outline.length() == 460
  expect is_near(outline.speed_at(each(400.0, 430.0, 460.0, 470.0)), 72.0)
  expect is_near(outline.speed_at(100.0), 36.0) and is_near(outline.speed_at(25.0), 18.0)
  expect outline.speed_at(each(0.0, -3.0)) == 0.0
}

test "a curve isn't drawn over a missing gradient" {
  expect outline_on("gradient,4739,5000,0").length() == 201
  expect outline_on("").length() == 0
}

test "a curve that ends where the tail clears a limit rises above that limit" {
  // The tail is clear with the head at 4,775 m, so the warning has to be a meter before that.
  outline = outline_on("gradient,0,5000,0\nlimit,0,4715,20")
  expect outline.length() == 226 and is_near(outline.speed_at(225.0), 54.0)
}
