fn with_a_gap() -> Gradients {
  var gradients = Gradients.new()
  gradients.push(Gradient { from: -100, to: 50, slope: 2.5 })
  gradients.push(Gradient { from: 50, to: 80, slope: -10 })
  gradients.push(Gradient { from: 90, to: 100, slope: 0 })
  gradients
}

test "a section covers its first meter, and stops short of its end" {
  gradients = with_a_gap()
  expect gradients.slope_at(-100) == 2.5 and gradients.slope_at(49) == 2.5
  expect gradients.slope_at(50) == -10 and gradients.slope_at(90) == 0
}

test "there's no slope before the first section, in a gap or after the last" {
  expect with_a_gap().slope_at(each(-101, 80, 89, 100)) is none
  expect Gradients.new().slope_at(0) is none
}

test "a section that overlaps another is refused" {
  var gradients = with_a_gap()
  expect gradients.push(Gradient { from: 99, to: 200, slope: 0 }) fails Overlap {}
}

test "the nearest gap is found behind sections that touch" {
  expect with_a_gap().gap_before(each(90, 95, 100)) == Gap { from: 80, to: 90 }
  expect with_a_gap().gap_before(80) == Gap { from: none, to: -100 }
  expect with_a_gap().gap_before(120) == Gap { from: 100, to: 120 }
}
