// Where the held post is, and what moving it has done to the signals that it is or warns.
import extra/term_ui as ui
import extra/tui { Run, Style }
import ./editor { Hold }
import ./review { Review }
import ./wording

// The margins take at most this many rows, which leaves the rest to the diagram.
const margin_rows = 2

const gap = 2

data Entry { name: Str, figures: List<Run> }

pub fn show(hold: Hold, reviewed: Review, columns: Int) {
  ui.column(padding: (1, 0), () => {
    ui.text(whereabouts(hold, reviewed), style: Style { color: wording.held_color, bold: true })
    show_margins(entries(hold, reviewed), columns - 2)
  })
}

fn whereabouts(hold: Hold, reviewed: Review) -> Text {
  moved = hold.at - hold.post.at
  distance = match moved.sign() {
    0 => "not moved"
    1 => "{wording.meters(moved)} on"
    else => "{wording.meters(-moved)} back"
  }

  others = reviewed.layout.positions().count(at => at == hold.at) - 1
  company = if others > 0 { ", with {others.with_noun("other post", "other posts")}" } else { "" }
  "{wording.held_mark} {hold.post.name} at {wording.kilometers(hold.at)}, {distance}{company}"
}

// The worst is first.
fn entries(hold: Hold, reviewed: Review) -> List<Entry> {
  reviewed.order.filter_map(index => {
    (then, now) = (try hold.margins.get(index), reviewed.judgments[index].margin)
    Entry {
      name: reviewed.layout.signals[index].post.name,
      figures: [
        Run { text: " {wording.margin(then)}", style: wording.margin_style(then) },
        Run { text: " → " },
        Run { text: wording.margin(now), style: wording.margin_style(now) },
      ],
    }
  })
}

// They're in equal cells. If there are too few, the last says how many signals are left out.
fn show_margins(all: [Entry], columns: Int) {
  widest = all.map(entry => entry.width()).max() else panic("the selected signal is among them")
  per_row = max((columns + gap) / (widest + gap), 1)
  cells = min(all.size, per_row * margin_rows)
  shown = if cells < all.size { cells - 1 } else { cells }
  for first in 0..cells by per_row {
    ui.row(gap: gap, () => {
      for cell in first..min(first + per_row, cells) {
        if cell < shown {
          all[cell].show(max(min(widest, columns), 0))
        } else {
          ui.label("and {all.size - shown} more")
        }
      }
    })
  }
}

fn Entry.figures_width(self) -> Int { @figures.sum(run => tui.display_width(run.text)) }

fn Entry.width(self) -> Int { tui.display_width(@name) + @figures_width() }

// A name may be cut short, but a number mustn't be.
fn Entry.show(self, width: Size) {
  ui.row(width: :fixed(width), () => {
    ui.label(@name, width: :at_most(max(width - @figures_width(), 0)))
    ui.styled_text(@figures, wraps: false)
  })
}
