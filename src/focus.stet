// What the user is looking at, and how each command changes that.
part proofs/jumping

import ./review { Review }
import ./viewport { Stretch, Viewport }

pub type Focus {
  // The selected signal's place in order of smallest margin.
  pub readonly rank: Size = 0,
  // The one train whose curves are drawn, if the user has chosen one.
  pub readonly train: Size? = none,
  pub viewport: Viewport,
  pub is_help_open: Bool = false,
}

pub fn Focus.new(reviewed: Review) -> Focus {
  Focus { viewport: Viewport.new(whole_route(reviewed)) }
}

// The selected signal's index along the line.
pub fn Focus.signal(self, reviewed: Review) -> Size { reviewed.order[@rank] }

// The train whose curve is in front at a signal.
pub fn Focus.train_at(self, reviewed: Review, signal: Size) -> Size {
  @train else reviewed.judgments[signal].train
}

// Goes through the trains, and then back to the one that decides each signal.
pub fn Focus.next_train(edit self, reviewed: Review) {
  next = if @train is some(current) { current + 1 } else { 0 }
  @train = if next < reviewed.layout.trains.size { next } else { none }
}

// The whole route stays in view if it's there now. Otherwise the view follows the selection.
pub fn Focus.select(edit self, reviewed: Review, rank: Size) {
  @rank = rank
  if not @viewport.is_whole_route() { @show_approach(reviewed) }
}

// Moves through the signals in order of margin, and goes round at either end.
pub fn Focus.jump(edit self, reviewed: Review, steps: Int) {
  claim @rank == (old @rank + steps).floor_mod(reviewed.order.size)

  @select(reviewed, (@rank + steps).floor_mod(reviewed.order.size))
}

// Moves to a neighbor along the line, if there is one.
pub fn Focus.step(edit self, reviewed: Review, steps: Int) {
  if reviewed.order.find(@signal(reviewed) + steps) is some(rank) { @select(reviewed, rank) }
}

pub fn Focus.show_approach(edit self, reviewed: Review) {
  @viewport.show(approach_stretch(reviewed, @signal(reviewed)))
}

pub fn Focus.show_route(edit self) { @viewport.show(@viewport.route) }

// Keeps a signal selected after a move, which may have changed its rank and the whole route.
pub fn Focus.follow(edit self, reviewed: Review, signal: Size) {
  claim @signal(reviewed) == signal

  @rank = reviewed.order.find(signal) else panic("every signal has a rank")
  @viewport.set_route(whole_route(reviewed))
}

// Finds the selected signal and the chosen train by their names, once the file has been read again.
pub fn Focus.carry_over(edit self, before: Review, now: Review) {
  if @train is some(chosen) {
    @train = now.layout.trains.find_where(train => train.name == before.layout.trains[chosen].name)
  }

  name = before.layout.signals[@signal(before)].post.name
  if now.layout.signals.find_where(signal => signal.post.name == name) is some(index) {
    @follow(now, index)
  } else {
    @viewport.set_route(whole_route(now))
    @select(now, 0)
  }
}

// Takes in the warning, every curve and the train at the start of each, with some room to spare.
fn approach_stretch(reviewed: Review, index: Size) -> Stretch {
  approach = reviewed.layout.signals[index].approach()
  var length = 0
  for train, need in reviewed.judgments[index].needs {
    length = max(length, max(need.meters, approach.spacing) + reviewed.layout.trains[train].length)
  }

  border = length / 12 + 10
  Stretch { from: approach.signal - length - border, to: approach.signal + border }
}

fn whole_route(reviewed: Review) -> Stretch {
  var from = Int.max_value(), to = Int.min_value()
  for index in 0..reviewed.layout.signals.size {
    stretch = approach_stretch(reviewed, index)
    (from, to) = (min(from, stretch.from), max(to, stretch.to))
  }

  for distant in reviewed.layout.distants {
    (from, to) = (min(from, distant.at), max(to, distant.at + 1))
  }

  Stretch { from, to }
}
