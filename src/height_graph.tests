import ./gradients { Gradient }
import ./viewport { Stretch }

test "the ground rises and falls with the slopes, and is missing in a gap" {
  var frame = Frame.new((5, 1)), gradients = Gradients.new()
  gradients.push(Gradient { from: -9000, to: 400, slope: 20 })
  gradients.push(Gradient { from: 600, to: 9000, slope: -20 })
  draw(edit frame, 0, 1, Scale { shown: Stretch { from: 0, to: 1000 }, columns: 5 }, gradients)
  expect frame.text().trim_end() == "⣠⣾ ⣷⣄"
}
