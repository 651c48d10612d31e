import random
import ./drafts
import ./layout_file

test "after any moves, the curves are those of a file with the posts there" (seed: u64) {
  draft = drafts.draft(seed)
  var rng = random.new(seed), plan = Plan.new(draft.layout), file = copy draft.file
  for _ in 0..4 {
    from = rng.choice(plan.reviewed.layout.positions()) else panic("a layout has a signal")
    leeway = plan.reviewed.layout.leeway(from)
    to = (from + rng.below(1201) - 600).clamp(leeway.first, leeway.last)
    plan = plan.moved(from, to)
    file = drafts.with_posts_moved(file, from, to)
    expect plan.outlines == Plan.new(layout_file.parse(file)).outlines
  }
}
