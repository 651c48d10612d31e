import ./gradients { Gradient, Gradients }
import ./measures { Train }

fn signal(name: Str, at: Int, spacing: Int?) -> Signal {
  Signal {
    post: Post { name, at },
    warning: spacing.map(meters => Post { name: "{name}R", at: at - meters }),
  }
}

// The one train needs 460 m on the level.
fn mixed_review() -> Review {
  var gradients = Gradients.new()
  gradients.push(Gradient { from: 0, to: 9000, slope: 0 })
  gradients.push(Gradient { from: 9300, to: 12_000, slope: 0 })
  gradients.push(Gradient { from: 12_000, to: 14_000, slope: -60 })
  Review.new(Layout {
    title: "Mixed",
    track: Track { gradients, limits: [] },
    trains: [Train { name: "Local", length: 60, top_speed: 72, braking: 0.5, delay: 3 }],
    signals: [
      signal("first", 1000, none),
      signal("ample", 2000, 900),
      signal("exact", 3000, 460),
      signal("short", 4000, 459),
      signal("tied", 5000, 459),
      signal("shortest", 6000, 100),
      signal("short by a gap", 9700, 200),
      signal("gap", 10_000, 2000),
      signal("steep", 14_000, 1000),
    ],
    distants: [],
  })
}

test "runaways come first, then late warnings, unknown margins and clear signals" {
  review = mixed_review()
  expect review.order.map(i => review.layout.signals[i].post.name).join(", ")
    == "steep, shortest, short by a gap, short, tied, gap, first, exact, ample"
}

test "each signal is counted under one verdict" {
  expect Verdict.all.map(each => mixed_review().count(each)) == [1, 4, 2, 2]
}
