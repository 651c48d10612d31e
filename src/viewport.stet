// The stretch of line that's on the screen, and how it maps to columns.

// Zooming in stops at about a meter to a column.
const min_span = 60

pub data Stretch { from: Int, to: Int } where from < to

pub fn Stretch.span(self) -> Int { @to - @from }

pub type Viewport { pub readonly route: Stretch, pub readonly shown: Stretch }
  // Scrolling and zooming never leave the route.
  claim @route.from <= @shown.from and @shown.to <= @route.to

pub fn Viewport.new(route: Stretch) -> Viewport { Viewport { route, shown: route } }

pub fn Viewport.is_whole_route(self) -> Bool { @shown == @route }

// Shows this stretch, or the nearest that fits in the route.
pub fn Viewport.show(edit self, wanted: Stretch) {
  claim @route == old @route
  claim if @route.from <= wanted.from and wanted.to <= @route.to { @shown == wanted }

  span = min(wanted.span(), @route.span())
  from = wanted.from.clamp(@route.from, @route.to - span)
  @shown = Stretch { from, to: from + span }
}

// The whole route stays in view if it's there now.
pub fn Viewport.set_route(edit self, route: Stretch) {
  wanted = if @is_whole_route() { route } else { @shown }
  self = Viewport.new(route)
  @show(wanted)
}

// Scrolls to a position that's out of sight, and a little past it.
pub fn Viewport.bring_into_view(edit self, position: Int) {
  claim if @route.from <= position < @route.to { @shown.from <= position < @shown.to }

  if @shown.from <= position < @shown.to { return }

  (span, border) = (@shown.span(), @shown.span() / 8)
  from = if position < @shown.from { position - border } else { position + 1 + border - span }
  @show(Stretch { from, to: from + span })
}

pub fn Viewport.scroll(edit self, eighths: Int) {
  meters = @shown.span().ceil_div(8) * eighths
  @show(Stretch { from: @shown.from + meters, to: @shown.to + meters })
}

pub fn Viewport.zoom_in(edit self, anchor: Int) {
  if @shown.span() > min_span { @resize(max(@shown.span() * 2 / 3, min_span), anchor) }
}

pub fn Viewport.zoom_out(edit self, anchor: Int) {
  @resize((@shown.span() * 3).ceil_div(2), anchor)
}

// Keeps the anchor where it is on the screen. If it's out of sight, the middle stays put instead.
fn Viewport.resize(edit self, span: Int, anchor: Int) {
  fixed = if @shown.from <= anchor <= @shown.to { anchor } else { (@shown.from + @shown.to) / 2 }
  from = fixed - (fixed - @shown.from) * span / @shown.span()
  @show(Stretch { from, to: from + span })
}

// A stretch, divided into equal columns.
pub data Scale { shown: Stretch, columns: Size } where columns > 0

// The column that a position is in, which may be off either side.
pub fn Scale.column(self, position: Int) -> Int {
  ((position - @shown.from) * @columns).floor_div(@shown.span())
}

// The position at the middle of a column.
pub fn Scale.middle(self, column: Int) -> F64 {
  F64(@shown.from) + (F64(column) + 0.5) * F64(@shown.span()) / F64(@columns)
}

// The first and the end of the columns on the screen that a stretch touches, however briefly.
pub fn Scale.columns_of(self, from: Int, to: Int) -> (Int, Int) {
  end = ((to - @shown.from) * @columns).ceil_div(@shown.span())
  (max(@column(from), 0), min(end, @columns))
}
