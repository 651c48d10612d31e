// All that's worked out from a layout before it's drawn: its review and its curves.
import ./measures { Position }
import ./outline { Outlines }
import ./review { Layout, Review }

pub type Plan { pub readonly reviewed: Review, pub readonly outlines: Outlines }
  // **A curve is as long as its required distance,** for each train at each signal.
  claim @outlines.size == @reviewed.judgments.size
  claim every signal, judged in @reviewed.judgments {
    outline.span_all(@outlines[signal], judged.needs)
  }

pub fn Plan.new(take layout: Layout) -> Plan {
  claim result.reviewed.layout == layout

  reviewed = Review.new(layout)
  Plan { outlines: outline.trace_all(reviewed), reviewed }
}

// The plan with the posts at one position moved to another, within their leeway.
pub fn Plan.moved(self, from: Position, to: Position) -> Plan {
  claim review.is_moved(@reviewed.layout, result.reviewed.layout, from, to)

  reviewed = @reviewed.moved(from, to)
  outlines = List.filled_by(@outlines.size, i => {
    if @reviewed.layout.signals[i].depends_on(from) {
      outline.trace_signal(reviewed.layout, reviewed.layout.signals[i], reviewed.judgments[i].needs)
    } else {
      @outlines[i]
    }
  })

  Plan { reviewed, outlines }
}
