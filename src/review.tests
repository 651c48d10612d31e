import random
import ./drafts
import ./gradients { Gradient, Gradients }
import ./layout_file
import ./measures { Train }

fn signal(name: Str, at: Int, spacing: Int?) -> Signal {
  Signal {
    post: Post { name, at },
    warning: spacing.map(meters => Post { name: "{name}R", at: at - meters }),
  }
}

// The one train needs 460 m on the level.
fn mixed_review() -> Review {
  var gradients = Gradients.new()
  gradients.push(Gradient { from: 0, to: 9000, slope: 0 })
  gradients.push(Gradient { from: 9300, to: 12_000, slope: 0 })
  gradients.push(Gradient { from: 12_000, to: 14_000, slope: -60 })
  Review.new(Layout {
    title: "Mixed",
    track: Track { gradients, limits: [] },
    trains: [Train { name: "Local", length: 60, top_speed: 72, braking: 0.5, delay: 3 }],
    signals: [
      signal("first", 1000, none),
      signal("ample", 2000, 900),
      signal("exact", 3000, 460),
      signal("short", 4000, 459),
      signal("tied", 5000, 459),
      signal("shortest", 6000, 100),
      signal("short by a gap", 9700, 200),
      signal("gap", 10_000, 2000),
      signal("steep", 14_000, 1000),
    ],
    distants: [],
  })
}

test "runaways come first, then late warnings, unknown margins and clear signals" {
  review = mixed_review()
  expect review.order.map(i => review.layout.signals[i].post.name).join(", ")
    == "steep, shortest, short by a gap, short, tied, gap, first, exact, ample"
}

test "each signal is counted under one verdict" {
  expect Verdict.all.map(each => mixed_review().count(each)) == [1, 4, 2, 2]
}

test "posts can move to within a meter of their neighbors, or to the end of the range" {
  layout = layout_file.parse("""
    train, Local, 60, 72, 0.5, 3
    distant, R, 0
    signal, A, 100
    distant, Q, 100
    signal, B, 101
    signal, C, 102
    """)
  expect layout.leeway(0) == Leeway { first: -10_000_000, last: 99 }
  expect layout.leeway(100) == Leeway { first: 1, last: 100 }
  expect layout.leeway(101) == Leeway { first: 101, last: 101 }
  expect layout.leeway(102) == Leeway { first: 102, last: 10_000_000 }
}

test "after any moves, the review is that of a file with the posts there" (seed: u64) {
  draft = drafts.draft(seed)
  var rng = random.new(seed), reviewed = Review.new(draft.layout), file = copy draft.file
  for _ in 0..4 {
    from = rng.choice(reviewed.layout.positions()) else panic("a layout has a signal")
    leeway = reviewed.layout.leeway(from)
    to = (from + rng.below(1201) - 600).clamp(leeway.first, leeway.last)
    reviewed = reviewed.moved(from, to)
    file = drafts.with_posts_moved(file, from, to)
    expect reviewed == Review.new(layout_file.parse(file))
  }
}
