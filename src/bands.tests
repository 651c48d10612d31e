import ./drafts
import ./gradients { Gradient }
import ./viewport { Stretch }

// A column is 100 m.
const scale = Scale { shown: Stretch { from: 0, to: 2000 }, columns: 20 }

fn limits_row(limits: [Limit]) -> Text {
  var frame = Frame.new((20, 1))
  draw_limits(edit frame, 0, scale, limits)
  frame.text().trim_end()
}

fn slopes_row(sections: [Gradient]) -> Text {
  var frame = Frame.new((20, 1)), gradients = Gradients.new()
  for section in sections { gradients.push(section) }
  draw_slopes(edit frame, 0, scale, gradients)
  frame.text().trim_end()
}

test "the lowest of overlapping limits is shown, however short" {
  line_speed = Limit { from: -500, to: 1800, speed: 160 }
  expect limits_row([Limit { from: 600, to: 1000, speed: 40 }, line_speed]) == "├─160─├40─├──160──"
  expect limits_row([line_speed, Limit { from: 650, to: 651, speed: 40 }]) == "├─160─├├───160────"
}

test "slopes have their signs, and a gap of a meter still shows" {
  expect slopes_row([
    Gradient { from: -900, to: 650, slope: 2.5 },
    Gradient { from: 651, to: 1300, slope: -10 },
    Gradient { from: 1300, to: 1800, slope: 0 },
  ]) == "├+2.5─?├─-10─├─0──??"
}

test "gradients beyond the screen leave no false gap, and hide no real one" {
  expect not slopes_row([Gradient { from: -5, to: 9000, slope: 0 }]).contains("?")
  expect not slopes_row([
    Gradient { from: 0, to: 2000, slope: 0 },
    Gradient { from: 3000, to: 4000, slope: 0 },
  ]).contains("?")
  expect slopes_row([Gradient { from: 3000, to: 4000, slope: 0 }]) == "?".repeat(20)
  expect slopes_row([]) == "?".repeat(20)
}

test "a column shows the lowest limit and slope of any meter that it touches, or else a gap" (
  seed: u64,
  offset: u8,
  span: u16,
) {
  layout = drafts.draft(seed).layout
  track = layout.track
  from = layout.signals[0].post.at - 10 * Int(offset)
  shown = Stretch { from, to: from + 1 + span % 5000 }
  limits = lowest_limits(track.limits, Scale { ..scale, shown })
  slopes = lowest_slopes(track.gradients, Scale { ..scale, shown })
  for column in 0..scale.columns {
    first = from + column * shown.span() / scale.columns
    end = from + ((column + 1) * shown.span()).ceil_div(scale.columns)
    touched = track.limits.filter(limit => limit.from < end and limit.to > first)
    expect limits[column] == touched.map(limit => limit.speed).min()

    given = List
      .filled_by(end - first, i => first + i)
      .filter_map(meter => track.gradients.slope_at(meter))
    expect slopes[column] == if given.size == end - first { given.min() } else { none }
  }
}
