import random
import ./drafts
import ./layout_file
import ./sittings { level, sample }

// Where a post goes, for the sake of a signal.
fn place(file: Str, signal: Str, from: Int) -> Int? {
  reviewed = Review.new(layout_file.parse(file))
  selected = reviewed.layout.signals.find_where(each => each.post.name == signal)
  nearest_place(reviewed, selected else panic("there's no {signal}"), from)
}

test "the sample's late signals can be cleared from either end" {
  expect place(sample, "A15", 12_400) == 11_891 and place(sample, "A15", 14_000) == 15_500
  expect place(sample, "K27", 24_700) == 24_623 and place(sample, "K27", 26_350) == 26_439
}

test "of two places that are equally near, it takes the one further back" {
  posts = "distant, D, 0\nsignal, S, 662"
  expect place("{level}limit, 100, 700, 40\n{posts}", "S", 0) == -100
  expect place("{level}limit, 99, 700, 40\n{posts}", "S", 0) == 99
}

test "it doesn't clear one signal at the cost of another" {
  file = "{level}distant, D, 0\nsignal, S1, 800\nsignal, S2, 1500"
  expect place(file, "S2", 800) is none and place(file, "S2", 1500) == 1562
}

test "a verdict may stay as bad as it was, even if its margin shrinks" {
  expect place("{level}distant, D, 0\nsignal, S1, 700\nsignal, S2, 1400", "S2", 700) == 638
}

test "a verdict can't go from unknown to too late" {
  // Both margins are unknown until D is at 70 m, with the whole train past the gap.
  file = "{level.replace("-3000", "0")}distant, D, 60\nsignal, S2, 1000, D\n"
  expect place("{file}signal, S1, 832", "S2", 60) == 70
  expect place("{file}signal, S1, 831", "S2", 60) is none
}

test "it looks 2,000 m and no further" {
  // Slow runs for 2,000 m in its delay, and then needs a meter to stop.
  slow = "train, Slow, 10, 12, 10, 600\ngradient, -3000, 5000, 0\ndistant, D, 0\nsignal, S, 1\n"
  expect place(slow, "S", 0) == -2000 and place(slow, "S", 1) == 2001
  slower = slow.replace("12, 10, 600", "12, 5, 600")
  expect place(slower, "S", 0) is none and place(slower, "S", 1) is none
}

test "it never goes as far as the next post" {
  file = "{level}distant, D, 0\nsignal, S, 700\n"
  expect place("{file}distant, Q, 763", "S", 700) == 762
  expect place("{file}distant, Q, 762", "S", 700) is none
  expect place("{file}distant, Q, -63", "S", 0) == -62
  expect place("{file}distant, Q, -62", "S", 0) is none
}

// The ticket's words, with the whole file edited and opened again for each place.
fn slow_place(file: Str, selected: Int, from: Int) -> Int? {
  before = Review.new(layout_file.parse(file))
  others = before.layout.positions().filter(at => at != from)
  order: [Verdict; 4] = [:clear, :unknown, :too_late, :runaway]
  for meters in 1..=2000 {
    for to in [from - meters, from + meters] {
      if others.any(at => min(from, to) <= at <= max(from, to)) { continue }

      layout = layout_file.parse(drafts.with_posts_moved(file, from, to))
      judged = judgment.judge(layout.track, layout.trains, layout.signals[selected])
      if review.verdict(judged.margin) is not :clear { continue }

      after = Review.new(layout)
      is_no_worse = every i, was in before.judgments {
        now = review.verdict(after.judgments[i].margin)
        order[..=order.find(review.verdict(was.margin)) else panic("it's listed")].has(now)
      }

      if is_no_worse { return to }
    }
  }

  none
}

test "it finds the place that trying every meter finds" (seed: u64) {
  set_time_limit(120s)
  draft = drafts.draft(seed)
  reviewed = Review.new(draft.layout)
  var rng = random.new(seed)
  candidates =
    reviewed.order.filter(i => review.verdict(reviewed.judgments[i].margin) is not :clear)
  selected = rng.choice(candidates) else return
  signal = reviewed.layout.signals[selected]
  from = if rng.below(2) == 0 and signal.warning is some(first) { first.at } else { signal.post.at }
  expect nearest_place(reviewed, selected, from) == slow_place(draft.file, selected, from)
}
