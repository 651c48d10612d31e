// What the user is looking at, and how each command changes that.
import ./review { Review }

pub type App {
  // The selected signal's place in order of smallest margin.
  pub readonly rank: Size = 0,
}

pub fn App.new() -> App { App {} }

// The selected signal's index along the line.
pub fn App.signal(self, reviewed: Review) -> Size { reviewed.order[@rank] }

pub fn App.select(edit self, rank: Size) { @rank = rank }

// Moves through the signals in order of margin, and goes round at either end.
pub fn App.jump(edit self, reviewed: Review, steps: Int) {
  @select((@rank + steps).floor_mod(reviewed.order.size))
}

// Moves to a neighbor along the line, if there is one.
pub fn App.step(edit self, reviewed: Review, steps: Int) {
  if reviewed.order.find(@signal(reviewed) + steps) is some(rank) { @select(rank) }
}
