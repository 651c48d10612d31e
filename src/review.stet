// A whole layout, with a verdict on each signal and the order to look at them in.
import ./braking { Track }
import ./judgment { Judgment, Margin, Post, Signal, Trains }

pub data Layout {
  title: Text,
  track: Track,
  trains: Trains,
  signals: List<Signal>,
  distants: List<Post>,
}
  where signals.size > 0
    // Both lists are in order along the line.
    and (every i in 1..signals.size { signals[i - 1].post.at <= signals[i].post.at })
    and every i in 1..distants.size { distants[i - 1].at <= distants[i].at }

pub type Verdict = runaway | too_late | unknown | clear

pub fn verdict(margin: Margin) -> Verdict {
  claim (result is :clear) == (margin is :meters(spare) and spare >= 0)
  claim (result is :too_late) == (margin is :meters(spare) | :unknown(spare) and spare < 0)
  claim (result is :runaway) == (margin is :runaway)

  match margin {
    :runaway => :runaway
    :meters(spare) | :unknown(spare) if spare < 0 => :too_late
    :unknown(_) | :no_warning => :unknown
    :meters(_) => :clear
  }
}

// An unknown margin may be negative, so it comes before every margin that's known not to be.
fn urgency(margin: Margin) -> (Int, Int) {
  match margin {
    :runaway => (0, 0)
    :meters(spare) | :unknown(spare) if spare < 0 => (1, spare)
    :unknown(at_most) => (2, at_most)
    :no_warning => (3, 0)
    :meters(spare) => (4, spare)
  }
}

// Whether the first margin has to be looked at before the second. If neither does, they tie. A
// margin that's only bounded is placed by its bound.
spec fn is_more_urgent(first: Margin, second: Margin) -> Bool {
  match (first, second) {
    (_, :runaway) => false
    (:runaway, _) => true
    (:meters(a), :meters(b)) | (:unknown(a), :unknown(b)) => a < b
    (:meters(a), :unknown(b)) => a < 0 and a < b
    (:unknown(a), :meters(b)) => b >= 0 or a < b
    (:meters(a), :no_warning) => a < 0
    (:unknown(_), :no_warning) => true
    (:no_warning, :meters(b)) => b >= 0
    (:no_warning, :unknown(_) | :no_warning) => false
  }
}

// Someone who stops at the first signal with a milder verdict has seen all the worse ones.
spec fn may_precede(first: Margin, second: Margin) -> Bool {
  (if first is :meters(a) and second is :meters(b) { a <= b } else { true })
    and (if first is :meters(a) and a >= 0 { second is :meters(_) } else { true })
    and (if second is :runaway { first is :runaway } else { true })
    and (if verdict(second) is :too_late { verdict(first) is :runaway | :too_late } else { true })
}

// `order` holds indexes of signals, with the smallest margin first.
pub type Review {
  pub readonly layout: Layout,
  pub readonly judgments: List<Judgment>,
  pub readonly order: List<Int>,
}
  claim @judgments.size == @layout.signals.size == @order.size
  claim every i, signal in @layout.signals {
    @judgments[i] == judgment.judge(@layout.track, @layout.trains, signal)
  }
  claim every i, signal in @layout.signals {
    needs = @judgments[i].needs
    needs.size == @layout.trains.size and every j, train in @layout.trains {
      braking.is_need(needs[j], @layout.track, train, signal.approach())
    }
  }

  // **Each signal once.**
  claim is_permutation(@order, range_list(0, @judgments.size))
  claim every signal in @order { 0 <= signal < @judgments.size }

  // **Smallest margin first,** and ties in order along the line.
  claim every i in 0..@order.size {
    every j in i + 1..@order.size {
      (first, second) = (@judgments[@order[i]].margin, @judgments[@order[j]].margin)
      is_more_urgent(first, second) or (not is_more_urgent(second, first) and @order[i] < @order[j])
    }
  }

  // **Nothing is buried** behind a signal with a milder verdict.
  claim every i in 0..@order.size {
    every j in i + 1..@order.size {
      may_precede(@judgments[@order[i]].margin, @judgments[@order[j]].margin)
    }
  }

pub fn Review.new(take layout: Layout) -> Review {
  claim result.layout == layout

  judgments = layout.signals.map(signal => judgment.judge(layout.track, layout.trains, signal))
  var order = List.filled_by(judgments.size, i => i)
  order.sort_by(i => urgency(judgments[i].margin))
  Review { layout, judgments, order }
}

pub fn Review.count(self, wanted: Verdict) -> Int {
  @judgments.count(each => verdict(each.margin) == wanted)
}
