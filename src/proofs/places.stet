// What it means for a place to do. None of this is built into the program.
part of search

// From better to worse, verdicts are clear, unknown or no warning, too late and can't stop.
spec fn is_worse(first: Verdict, second: Verdict) -> Bool {
  match first {
    :clear => false
    :unknown => second is :clear
    :too_late => second is :clear | :unknown
    :runaway => second is not :runaway
  }
}

spec fn verdict_on(reviewed: Review, signal: Int) -> Verdict {
  match reviewed.judgments[signal].margin {
    :meters(spare) => if spare >= 0 { :clear } else { :too_late }
    :unknown(at_most) => if at_most >= 0 { :unknown } else { :too_late }
    :no_warning => :unknown
    :runaway => :runaway
  }
}

// Whether the selected signal is clear after a move, and no verdict is worse than before it.
spec fn will_do(before: Review, after: Review, selected: Int) -> Bool {
  after.judgments.size == before.judgments.size
    and 0 <= selected < after.judgments.size
    and verdict_on(after, selected) is :clear
    and every signal in 0..after.judgments.size {
      not is_worse(verdict_on(after, signal), verdict_on(before, signal))
    }
}

// Whether steps could take the posts at `from` to another place, within 2,000 m.
spec fn is_in_reach(layout: review.Layout, from: Int, to: Int) -> Bool {
  1 <= (to - from).abs() <= 2000
    and -10_000_000 <= to <= 10_000_000
    and every place in min(from, to)..=max(from, to) {
      place == from or not layout.has_post_at(place)
    }
}

// The nearer place is preferred, and then the one further back.
spec fn is_preferred(first: Int, second: Int, from: Int) -> Bool {
  ((first - from).abs(), first) < ((second - from).abs(), second)
}

// Whether this is what each review of the moved layout shows.
spec fn is_answer(answer: Bool, before: Review, selected: Int, from: Int, to: Int) -> Bool {
  every after: Review {
    if review.is_moved(before.layout, after.layout, from, to) {
      will_do(before, after, selected) == answer
    }
  }
}

// One train's own verdict at a signal.
spec fn own_verdict(reviewed: Review, signal: Int, train: Int) -> Verdict {
  need = reviewed.judgments[signal].needs[train]
  if need.outcome is :runaway { return :runaway }

  first = reviewed.layout.signals[signal].warning else return :unknown
  if need.meters > reviewed.layout.signals[signal].post.at - first.at { return :too_late }

  if need.outcome is :stops { :clear } else { :unknown }
}

spec fn Check.is_met(self, after: Review) -> Bool {
  @signal < after.judgments.size
    and @train < after.layout.trains.size
    and not is_worse(own_verdict(after, @signal, @train), @worst)
}

// A signal's verdict is the worst of its trains' own.
proof fn is_worst_of_trains(reviewed: Review, signal: Int, worst: Verdict) {
  require 0 <= signal < reviewed.judgments.size
  claim is_worse(verdict_on(reviewed, signal), worst)
    == any train in 0..reviewed.layout.trains.size {
      is_worse(own_verdict(reviewed, signal, train), worst)
    }
}

spec fn is_checked(before: Review, selected: Int, from: Int, signal: Int) -> Bool {
  post = before.layout.signals[signal]
  signal == selected or post.post.at == from or (post.warning is some(first) and first.at == from)
}

spec fn worst_for(before: Review, selected: Int, signal: Int) -> Verdict {
  if signal == selected { :clear } else { verdict_on(before, signal) }
}

// Whether these are the checks for the first `count` signals.
spec fn are_checks_for(
  checks: [Check],
  before: Review,
  selected: Int,
  from: Int,
  count: Int,
) -> Bool {
  (every check in checks {
    check.signal < before.judgments.size
      and check.train < before.layout.trains.size
      and check.worst == worst_for(before, selected, check.signal)
  })
    and every signal in 0..before.judgments.size {
      if signal < count and is_checked(before, selected, from, signal) {
        every train in 0..before.layout.trains.size {
          any check in checks { check.signal == signal and check.train == train }
        }
      }
    }
}

// A place will do just when all of its checks are met.
proof fn checks_decide(
  checks: [Check],
  before: Review,
  after: Review,
  selected: Int,
  from: Int,
  to: Int,
) {
  require 0 <= selected < before.judgments.size,
    are_checks_for(checks, before, selected, from, before.judgments.size)
  require review.is_moved(before.layout, after.layout, from, to)
  claim will_do(before, after, selected) == every check in checks { check.is_met(after) }

  prove every signal in 0..after.judgments.size {
    if not is_checked(before, selected, from, signal) {
      after.layout.signals[signal] == before.layout.signals[signal]
        and after.judgments[signal] == before.judgments[signal]
    }
  }

  prove every signal in 0..after.judgments.size {
    is_worse(verdict_on(after, signal), worst_for(before, selected, signal))
      == any train in 0..after.layout.trains.size {
        is_worse(own_verdict(after, signal, train), worst_for(before, selected, signal))
      }
  } by {
    is_worst_of_trains(after, signal, worst_for(before, selected, signal))
  }
}
