const route = Stretch { from: -1000, to: 8000 }

test "zooming in keeps the anchor in its place, and zooming out comes back to the route" {
  var view = Viewport.new(route)
  view.zoom_in(5000)
  expect view.shown == Stretch { from: 1000, to: 7000 }
  for _ in 0..30 { view.zoom_in(5000) }
  expect view.shown.span() == min_span and view.shown.from < 5000 < view.shown.to
  for _ in 0..30 { view.zoom_out(5000) }
  expect view.is_whole_route()
}

test "an anchor that's out of sight doesn't pull the view toward it" {
  var view = Viewport.new(route)
  view.show(Stretch { from: 0, to: 900 })
  view.zoom_in(5000)
  expect view.shown == Stretch { from: 150, to: 750 }
}

test "scrolling stops at each end, and keeps the zoom" {
  var view = Viewport.new(route)
  view.show(Stretch { from: 0, to: 800 })
  view.scroll(1)
  expect view.shown == Stretch { from: 100, to: 900 }
  view.scroll(-100)
  expect view.shown == Stretch { from: -1000, to: -200 }
  view.scroll(100)
  expect view.shown == Stretch { from: 7200, to: 8000 }
}

test "even one meter takes a column" {
  scale = Scale { shown: route, columns: 90 }
  expect scale.column(-1001) == -1 and scale.column(0) == 10 and scale.middle(10) == 50.0
  expect scale.columns_of(30, 31) == (10, 11)
  expect scale.columns_of(-5000, 100) == (0, 11)
}

test "a new route is shown whole if the old one was, and otherwise the zoom is kept" {
  var view = Viewport.new(route)
  view.set_route(Stretch { from: -2000, to: 9000 })
  expect view.is_whole_route() and view.shown.from == -2000
  view.show(Stretch { from: 8200, to: 9000 })
  view.set_route(route)
  expect view.shown == Stretch { from: 7200, to: 8000 }
}

test "a position is brought into view only if it's out of sight" {
  (position, from) = each((0, 0), (799, 0), (-1, -101), (800, 101), (7999, 7200))
  var view = Viewport.new(route)
  view.show(Stretch { from: 0, to: 800 })
  view.bring_into_view(position)
  expect view.shown == Stretch { from, to: from + 800 }
}
