// Finds the nearest place for a post that clears one signal, and makes no verdict worse.
part proofs/places

import ./braking
import ./judgment
import ./measures { Position }
import ./review { Review, Verdict }

// How far it looks either way.
const max_meters = 2000

table severity(verdict: Verdict) -> Int {
  :clear    => 0
  :unknown  => 1
  :too_late => 2
  :runaway  => 3
}

// A signal's verdict is the worst of its trains' own. So a place will do if each train, at each
// signal that the move affects, has a verdict that's no worse than `worst`.
data Check { signal: Size, train: Size, worst: Verdict }

// Where the posts at `from` could go, so that the selected signal is clear. It isn't clear now.
pub fn nearest_place(reviewed: Review, selected: Size, from: Position) -> Position? {
  require selected < reviewed.judgments.size

  // **It never makes a verdict worse.**
  claim if result is some(place) {
    is_in_reach(reviewed.layout, from, place) and is_answer(true, reviewed, selected, from, place)
  }

  // **It never passes over a place that would do.**
  claim every other: Int {
    if is_in_reach(reviewed.layout, from, other)
        and (if result is some(place) { is_preferred(other, place, from) } else { true }) {
      is_answer(false, reviewed, selected, from, other)
    }
  }

  leeway = reviewed.layout.leeway(from)
  checks = checks_for(reviewed, selected, from)
  var failed_back: Check? = none, failed_on: Check? = none
  for meters in 1..max_meters + 1 {
    // This is why the first place that will do is the nearest.
    invariant every other in from - meters + 1..from + meters {
      if is_in_reach(reviewed.layout, from, other) {
        is_answer(false, reviewed, selected, from, other)
      }
    }

    (back, on) = (from - meters, from + meters)
    if back >= leeway.first {
      failed_back =
        failed_check(reviewed, selected, checks, from, back, failed_back) else return back
    }

    if on <= leeway.last {
      failed_on = failed_check(reviewed, selected, checks, from, on, failed_on) else return on
    }
  }

  none
}

fn checks_for(reviewed: Review, selected: Size, from: Position) -> List<Check> {
  proved require selected < reviewed.judgments.size

  claim are_checks_for(result, reviewed, selected, from, reviewed.judgments.size)

  var checks = List<Check>()
  for signal, judged in reviewed.judgments {
    if signal != selected and not reviewed.layout.signals[signal].depends_on(from) { continue }

    worst = if signal == selected { :clear } else { review.verdict(judged.margin) }
    for train in 0..reviewed.layout.trains.size {
      invariant are_checks_for(checks, reviewed, selected, from, signal)
      invariant every done in 0..train {
        any check in checks { check.signal == signal and check.train == done }
      }

      checks.push(Check { signal, train, worst })
    }
  }

  checks
}

// What ruled out the last place nearly always rules out the next, so that `suspect` is tried first.
// Most places then cost one curve, however many trains and signals there are.
fn failed_check(
  reviewed: Review,
  selected: Size,
  checks: [Check],
  from: Position,
  to: Position,
  suspect: Check?,
) -> Check? {
  proved require selected < reviewed.judgments.size
  proved require are_checks_for(checks, reviewed, selected, from, reviewed.judgments.size)
  proved require if suspect is some(check) { checks.has(check) } else { true }

  claim if result is some(check) { checks.has(check) }
  claim is_answer(result is none, reviewed, selected, from, to)

  prove every after: Review {
    if review.is_moved(reviewed.layout, after.layout, from, to) {
      will_do(reviewed, after, selected) == every check in checks { check.is_met(after) }
    }
  } by {
    if review.is_moved(reviewed.layout, after.layout, from, to) {
      checks_decide(checks, reviewed, after, selected, from, to)
    }
  }

  if suspect is some(check) and not check.passes(reviewed, from, to) { return check }

  checks.first_where(check => not check.passes(reviewed, from, to))
}

fn Check.passes(self, reviewed: Review, from: Position, to: Position) -> Bool {
  claim every after: Review {
    if review.is_moved(reviewed.layout, after.layout, from, to) { result == @is_met(after) }
  }

  layout = reviewed.layout
  (signal, train) = (layout.signals[@signal].moved(from, to), layout.trains[@train])
  match @worst {
    :runaway => true
    :clear => braking.is_clear(layout.track, train, signal.approach())
    :unknown | :too_late => {
      need = braking.room_needed(layout.track, train, signal.approach())
      severity(review.verdict(judgment.margin_for(signal, need))) <= severity(@worst)
    }
  }
}
