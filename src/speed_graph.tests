import random
import extra/tui { Frame }
import ./layout_file
import ./screens { speed_allowed }
import ./viewport { Stretch }

// The train needs 460 m on the level. A column is 50 m, and the last one follows the signal.
fn graph_of(rows: Str) -> List<Text> {
  reviewed = Review.new(
    layout_file.parse("train,Local,100,72,0.5,3\ngradient,0,2000,0\nsignal,A,1000\n" + rows)
  )
  scale = Scale { shown: Stretch { from: 250, to: 1050 }, columns: 16 }
  drawn(plot(scale, 4, reviewed, outline.trace_all(reviewed), Focus.new(reviewed)), 16, 4)
}

fn drawn(graph: Plot, columns: Size, rows: Size) -> List<Text> {
  var frame = Frame.new((columns, rows))
  graph.draw(edit frame, 0)
  frame.text().lines().map(line => Text(line))
}

test "the permitted speed rises a train's length after a limit, and the curve falls to the signal" {
  expect graph_of("distant,R,200\nlimit,0,300,30") == [
    "   ⡤⠤⠠⠤⠤⣄⡀⠤⠤⠤⠤⠤⠤",
    "   ⡇     ⠉⠓⠦⣄",
    "⠒⠒⠒⠃        ⠈⠳⣄",
    "              ⢸",
  ]
}

test "the part of a curve that's before its warning is filled in" {
  expect graph_of("distant,R,700") == [
    "⠤⠤⠤⠤⠤⢠⣤⣤⣄⡀⠤⠤⠤⠤⠤⠤",
    "     ⢸⣿⣿⣿⠉⠓⠦⣄",
    "     ⢸⣿⣿⣿   ⠈⠳⣄",
    "     ⢸⣿⣿⣿     ⢸",
  ]
}

test "at any zoom, the permitted speed is the lowest of any meter that each dot covers" (
  seed: u64,
) {
  var rng = random.new(seed)
  start = rng.below(2000) - 1000
  span = 1 + rng.below(1 << (4 + rng.below(12)))
  scale = Scale { shown: Stretch { from: start, to: start + span }, columns: 1 + rng.below(20) }

  // The signal is out of sight, so that no curve covers the line.
  var file = "train,A,1,50,1,1\ntrain,B,{1 + rng.below(100)},120,1,1\nsignal,S,-100000"
  for _ in 0..rng.below(6) {
    from = start - 100 + rng.below(span + 200)
    file.add("\nlimit,{from},{from + 1 + rng.below(100)},{1 + rng.below(150)}")
  }

  reviewed = Review.new(layout_file.parse(file))
  var focus = Focus.new(reviewed)
  for _ in 0..2 { focus.next_train(reviewed) }
  graph = plot(scale, 10, reviewed, outline.trace_all(reviewed), focus)

  (limits, train, dots) =
    (reviewed.layout.track.limits, reviewed.layout.trains[1], scale.columns * 2)
  lowest = List.filled_by(dots, dot => {
    (first, end) = (start + dot * span / dots, start + ((dot + 1) * span).ceil_div(dots))
    speeds = List.filled_by(end - first, i => speed_allowed(limits, train, first + i))
    F64(speeds.min() else panic("a dot touches a meter"))
  })

  var expected = Plot.new(scale, 10, 0.0, graph.high)
  expected.line(0, lowest, permitted_style)
  expect drawn(graph, scale.columns, 10) == drawn(expected, scale.columns, 10)
}
