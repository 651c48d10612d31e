// A whole layout, with a verdict on each signal and the order to look at them in.
import ./braking { Track }
import ./judgment { Judgment, Margin, Post, Signal, Trains }
import ./measures { Position, max_position }

pub data Layout {
  title: Text,
  track: Track,
  trains: Trains,
  signals: List<Signal>,
  distants: List<Post>,
}
  where signals.size > 0
    // Both lists are in order along the line.
    and (every i in 1..signals.size { signals[i - 1].post.at <= signals[i].post.at })
    and every i in 1..distants.size { distants[i - 1].at <= distants[i].at }

// The positions that some posts can be moved to, with both ends included.
pub data Leeway { first: Position, last: Position } where first <= last

pub spec fn Layout.has_post_at(self, at: Int) -> Bool {
  (any signal in @signals { signal.post.at == at }) or any distant in @distants { distant.at == at }
}

// How far the posts at a position can move. They never reach another post, so they all keep their
// order, and each signal keeps its first warning.
pub fn Layout.leeway(self, at: Position) -> Leeway {
  claim result.first <= at <= result.last
  claim every place in result.first..=result.last { place == at or not @has_post_at(place) }
  claim result.first == -max_position or @has_post_at(result.first - 1)
  claim result.last == max_position or @has_post_at(result.last + 1)

  var first = -max_position, last = max_position
  positions = @positions()
  for done, other in positions {
    invariant every seen in positions[..done] { seen == at or seen < first or seen > last }

    if other < at { first = max(first, other + 1) }
    if other > at { last = min(last, other - 1) }
  }

  Leeway { first, last }
}

// Of the signals, and then of the distants.
pub fn Layout.positions(self) -> List<Position> {
  @signals.map(signal => signal.post.at) + @distants.map(distant => distant.at)
}

pub spec fn Layout.has_post(self, post: Post) -> Bool {
  (any signal in @signals { signal.post == post }) or @distants.has(post)
}

// The signals, and then the distants.
pub fn Layout.posts(self) -> List<Post> { @signals.map(signal => signal.post) + @distants }

// This is quicker than filtering `posts`, since it only copies the ones that it returns.
pub inline fn Layout.posts_where(self, is_wanted: fn(Post) -> Bool) -> List<Post> {
  @signals.filter(signal => is_wanted(signal.post)).map(signal => signal.post)
    + @distants.filter(is_wanted)
}

pub fn Layout.positions_by_name(self) -> Map<Text, Position> {
  var positions = Map<Text, Position>()
  positions.reserve(@signals.size + @distants.size)
  for post in take @posts() { positions.put(post.name, post.at) }
  positions
}

// Whether the posts at one position are now at another, and all else is as it was.
pub spec fn is_moved(before: Layout, after: Layout, from: Int, to: Int) -> Bool {
  after.title == before.title
    and identical(after.track, before.track)
    and identical(after.trains, before.trains)
    and after.signals.size == before.signals.size
    and after.distants.size == before.distants.size
    and (every i, signal in before.signals {
      judgment.is_moved_signal(signal, after.signals[i], from, to)
    })
    and every i, distant in before.distants {
      judgment.is_moved_post(distant, after.distants[i], from, to)
    }
}

pub type Verdict = runaway | too_late | unknown | clear

pub fn verdict(margin: Margin) -> Verdict {
  claim (result is :clear) == (margin is :meters(spare) and spare >= 0)
  claim (result is :too_late) == (margin is :meters(spare) | :unknown(spare) and spare < 0)
  claim (result is :runaway) == (margin is :runaway)

  match margin {
    :runaway => :runaway
    :meters(spare) | :unknown(spare) if spare < 0 => :too_late
    :unknown(_) | :no_warning => :unknown
    :meters(_) => :clear
  }
}

// An unknown margin may be negative, so it comes before every margin that's known not to be.
fn urgency(margin: Margin) -> (Int, Int) {
  match margin {
    :runaway => (0, 0)
    :meters(spare) | :unknown(spare) if spare < 0 => (1, spare)
    :unknown(at_most) => (2, at_most)
    :no_warning => (3, 0)
    :meters(spare) => (4, spare)
  }
}

// Whether the first margin has to be looked at before the second. If neither does, they tie. A
// margin that's only bounded is placed by its bound.
spec fn is_more_urgent(first: Margin, second: Margin) -> Bool {
  match (first, second) {
    (_, :runaway) => false
    (:runaway, _) => true
    (:meters(a), :meters(b)) | (:unknown(a), :unknown(b)) => a < b
    (:meters(a), :unknown(b)) => a < 0 and a < b
    (:unknown(a), :meters(b)) => b >= 0 or a < b
    (:meters(a), :no_warning) => a < 0
    (:unknown(_), :no_warning) => true
    (:no_warning, :meters(b)) => b >= 0
    (:no_warning, :unknown(_) | :no_warning) => false
  }
}

// Someone who stops at the first signal with a milder verdict has seen all the worse ones.
spec fn may_precede(first: Margin, second: Margin) -> Bool {
  (if first is :meters(a) and second is :meters(b) { a <= b } else { true })
    and (if first is :meters(a) and a >= 0 { second is :meters(_) } else { true })
    and (if second is :runaway { first is :runaway } else { true })
    and (if verdict(second) is :too_late { verdict(first) is :runaway | :too_late } else { true })
}

// **Nothing is buried** behind a milder verdict, in any order that has the smallest margin first.
// This checks `is_more_urgent` itself, so Review needs no claim of its own for it.
pub proof fn buries_nothing(first: Margin, second: Margin) {
  require is_more_urgent(first, second) or not is_more_urgent(second, first)
  claim may_precede(first, second)
}

// `order` holds indexes of signals, with the smallest margin first.
pub type Review {
  pub readonly layout: Layout,
  pub readonly judgments: List<Judgment>,
  pub readonly order: List<Int>,
}
  claim @judgments.size == @layout.signals.size == @order.size
  claim every i, signal in @layout.signals {
    @judgments[i] == judgment.judge(@layout.track, @layout.trains, signal)
  }
  claim every i, signal in @layout.signals {
    needs = @judgments[i].needs
    needs.size == @layout.trains.size and every j, train in @layout.trains {
      braking.is_need(needs[j], @layout.track, train, signal.approach())
    }
  }

  claim every i, signal in @layout.signals { @judgments[i].follows_needs(signal) }
  claim @order == by_urgency(@judgments)

  // **Each signal once.**
  claim is_permutation(@order, range_list(0, @judgments.size))
  claim every signal in @order { 0 <= signal < @judgments.size }

  // **Smallest margin first,** and ties in order along the line.
  claim every i in 0..@order.size {
    every j in i + 1..@order.size {
      (first, second) = (@judgments[@order[i]].margin, @judgments[@order[j]].margin)
      is_more_urgent(first, second) or (not is_more_urgent(second, first) and @order[i] < @order[j])
    }
  }

pub fn Review.new(take layout: Layout) -> Review {
  claim result.layout == layout

  judgments = layout.signals.map(signal => judgment.judge(layout.track, layout.trains, signal))
  Review { order: by_urgency(judgments), layout, judgments }
}

fn by_urgency(judgments: [Judgment]) -> List<Int> {
  var order = List.filled_by(judgments.size, i => i)
  order.sort_by(i => urgency(judgments[i].margin))
  order
}

// The review with the posts at one position moved to another, within their leeway. Only the signals
// that they are or warn are judged again.
pub fn Review.moved(self, from: Position, to: Position) -> Review {
  claim is_moved(@layout, result.layout, from, to)

  layout = Layout {
    title: @layout.title,
    track: @layout.track,
    trains: @layout.trains,
    signals: @layout.signals.map(signal => signal.moved(from, to)),
    distants: @layout.distants.map(distant => distant.moved(from, to)),
  }

  judgments = List.filled_by(layout.signals.size, i => {
    if @layout.signals[i].depends_on(from) {
      judgment.judge(layout.track, layout.trains, layout.signals[i])
    } else {
      @judgments[i]
    }
  })

  Review { order: by_urgency(judgments), layout, judgments }
}

// **What reopening would show.** A review depends on its layout alone, and not on the moves that
// led to it.
pub proof fn depends_only_on_the_layout(first: Review, second: Review) {
  require first.layout == second.layout
  claim first.judgments == second.judgments and first.order == second.order
}

pub fn Review.count(self, wanted: Verdict) -> Int {
  @judgments.count(each => verdict(each.margin) == wanted)
}
