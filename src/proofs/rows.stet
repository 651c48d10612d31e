// What it means for a layout to be what a file's rows say. None of this is built into the program.
part of layout_file

spec fn is_post(row: Row) -> Bool { row.kind is :signal | :distant }

spec fn gives_post(row: Row, post: Post) -> Bool {
  is_post(row) and row.values[0] == post.name and row.values[1].to_int() == post.at
}

spec fn is_in_file(rows: [Row], post: Post) -> Bool {
  any row in rows { gives_post(row, post) }
}

spec fn has_unique_names(rows: [Row]) -> Bool {
  every i in 0..rows.size {
    every j in 0..i {
      if is_post(rows[i]) and is_post(rows[j]) { rows[i].values[0] != rows[j].values[0] }
    }
  }
}

// A first warning is a post of the file that's before the signal. It's the one that the row names,
// or else there's no post between them. There's none only if nothing is before the signal.
spec fn is_first_warning(rows: [Row], row: Row, signal: Post, warning: Post?) -> Bool {
  (if warning is some(first) { is_in_file(rows, first) and first.at < signal.at } else { true })
    and if row.values.get(2) is some(name) {
      warning is some(first) and first.name == name
    } else {
      every other in rows {
        if is_post(other) and other.values[1].to_int() is some(at) and at < signal.at {
          warning is some(first) and at <= first.at
        }
      }
    }
}

spec fn gives_signal(rows: [Row], row: Row, signal: Signal) -> Bool {
  row.kind is :signal
    and gives_post(row, signal.post)
    and is_first_warning(rows, row, signal.post, signal.warning)
}

spec fn has_signals_of(rows: [Row], signals: [Signal]) -> Bool {
  signals.size == rows.count(row => row.kind is :signal)
    and (every row in rows {
      if row.kind is :signal {
        any signal in signals { gives_signal(rows, row, signal) }
      }
    })
    and every signal in signals {
      any row in rows { gives_signal(rows, row, signal) }
    }
}

spec fn has_distants_of(rows: [Row], distants: [Post]) -> Bool {
  distants.size == rows.count(row => row.kind is :distant)
    and (every row in rows {
      if row.kind is :distant {
        any distant in distants { gives_post(row, distant) }
      }
    })
    and every distant in distants {
      any row in rows { row.kind is :distant and gives_post(row, distant) }
    }
}
