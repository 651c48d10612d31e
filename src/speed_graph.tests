import extra/tui { Frame }
import ./layout_file
import ./viewport { Stretch }

// The train needs 460 m on the level. A column is 50 m, and the last one follows the signal.
fn graph_of(rows: Str) -> List<Text> {
  reviewed = Review.new(
    layout_file.parse("train,Local,100,72,0.5,3\ngradient,0,2000,0\nsignal,A,1000\n" + rows)
  )
  scale = Scale { shown: Stretch { from: 250, to: 1050 }, columns: 16 }
  var frame = Frame.new((16, 4))
  plot(scale, 4, reviewed, outline.trace_all(reviewed), App.new(reviewed)).draw(edit frame, 0)
  frame.text().lines().map(line => Text(line))
}

test "the permitted speed rises a train's length after a limit, and the curve falls to the signal" {
  expect graph_of("distant,R,200\nlimit,0,300,30") == [
    "   ⡤⠤⠠⠤⠤⣄⡀⠤⠤⠤⠤⠤⠤",
    "   ⡇     ⠉⠓⠦⣄",
    "⠒⠒⠒⠃        ⠈⠳⣄",
    "              ⢸",
  ]
}

test "the part of a curve that's before its warning is filled in" {
  expect graph_of("distant,R,700") == [
    "⠤⠤⠤⠤⠤⢠⣤⣤⣄⡀⠤⠤⠤⠤⠤⠤",
    "     ⢸⣿⣿⣿⠉⠓⠦⣄",
    "     ⢸⣿⣿⣿   ⠈⠳⣄",
    "     ⢸⣿⣿⣿     ⢸",
  ]
}
