import ./viewport { Stretch }

fn two_by_two() -> Plot {
  Plot.new(Scale { shown: Stretch { from: 0, to: 100 }, columns: 2 }, 2, 0.0, 7.0)
}

fn drawn(plot: Plot) -> List<Text> {
  var frame = Frame.new((2, 2))
  plot.draw(edit frame, 0)
  frame.text().lines().map(line => Text(line))
}

test "a line is unbroken where it drops" {
  var plot = two_by_two()
  plot.line(0, [7.0, 7.0, 0.0, 0.0, 3.0], Style {})
  expect drawn(plot) == ["⠉⡇", " ⣇"]
}

test "a later line in another style takes over the cells that it crosses" {
  var plot = two_by_two()
  plot.line(0, [7.0, 7.0, 7.0, 7.0], Style {})
  plot.line(2, [4.0, 4.0], Style { bold: true })
  expect drawn(plot)[0] == "⠉⣀"
}
