// Finds the nearest place for a post that clears one signal, and makes no verdict worse.
import ./braking
import ./judgment
import ./measures { Position }
import ./review { Review, Verdict }

// How far it looks either way.
pub const max_meters = 2000

table severity(verdict: Verdict) -> Int {
  :clear    => 0
  :unknown  => 1
  :too_late => 2
  :runaway  => 3
}

// A signal's verdict is the worst of its trains' own. So a place will do if each train, at each
// signal that the move affects, has a verdict that's no worse than `worst`.
data Check { signal: Size, train: Size, worst: Verdict }

// Where the posts at `from` could go, so that the selected signal is clear. It isn't clear now.
pub fn nearest_place(reviewed: Review, selected: Size, from: Position) -> Position? {
  leeway = reviewed.layout.leeway(from)
  checks = checks_for(reviewed, selected, from)
  var failed_back: Check? = none, failed_on: Check? = none
  for meters in 1..=max_meters {
    (back, on) = (from - meters, from + meters)
    if back >= leeway.first {
      failed_back = failed_check(reviewed, checks, from, back, failed_back) else return back
    }

    if on <= leeway.last {
      failed_on = failed_check(reviewed, checks, from, on, failed_on) else return on
    }
  }

  none
}

fn checks_for(reviewed: Review, selected: Size, from: Position) -> List<Check> {
  var checks = List<Check>()
  for signal, judged in reviewed.judgments {
    if signal != selected and not reviewed.layout.signals[signal].depends_on(from) { continue }

    worst = if signal == selected { :clear } else { review.verdict(judged.margin) }
    for train in 0..reviewed.layout.trains.size { checks.push(Check { signal, train, worst }) }
  }

  checks
}

// What ruled out the last place nearly always rules out the next, so that `suspect` is tried first.
// Most places then cost one curve, however many trains and signals there are.
fn failed_check(
  reviewed: Review,
  checks: [Check],
  from: Position,
  to: Position,
  suspect: Check?,
) -> Check? {
  if suspect is some(check) and not check.passes(reviewed, from, to) { return check }

  checks.first_where(check => not check.passes(reviewed, from, to))
}

fn Check.passes(self, reviewed: Review, from: Position, to: Position) -> Bool {
  layout = reviewed.layout
  (signal, train) = (layout.signals[@signal].moved(from, to), layout.trains[@train])
  match @worst {
    :runaway => true
    :clear => braking.is_clear(layout.track, train, signal.approach())
    :unknown | :too_late => {
      need = braking.room_needed(layout.track, train, signal.approach())
      severity(review.verdict(judgment.margin_for(signal, need))) <= severity(@worst)
    }
  }
}
