// What it means for a layout to be what a file's rows say. None of this is built into the program.
part of layout_file

spec fn is_comment(line: Str) -> Bool {
  (line.trim().starts_with("#") or is_quoted_comment(line)) and not line.trim().has('\r')
}

// The line has to be well-formed by itself, so none of its quotes is left open.
spec fn is_quoted_comment(line: Str) -> Bool {
  line.trim().starts_with("\"")
    and csv.rows(unspaced(line), ',') returns parsed
    and parsed.first() is some(cells)
    and cells.first() is some(first)
    and first.trim().starts_with("#")
}

// The line without the spaces at its ends and around its quoted cells.
spec fn unspaced(line: Str) -> Text {
  csv.repair(line.trim(), ',', csv.Leniency { trim_around_quotes: true })
}

spec fn is_skipped(line: Str) -> Bool {
  is_comment(line)
    or (csv.rows(unspaced(line), ',') returns parsed
      and (parsed.is_empty() or every cell in parsed[0] { cell.trim() == "" }))
}

// A row's kind and values are its line's cells, trimmed, and any cells after those are blank.
spec fn spells(line: Str, row: Row) -> Bool {
  not is_comment(line)
    and csv.rows(unspaced(line), ',') returns parsed
    and parsed.first() is some(cells)
    and row.values.size < cells.size
    and cells[0].trim().lower_ascii() == row.kind.name
    and every i in 1..cells.size { cells[i].trim() == (row.values.get(i - 1) else "") }
}

// Each line that isn't skipped has one row, in the same order.
spec fn are_rows_of(lines: [Str], rows: [Row]) -> Bool {
  (every row in rows {
    1 <= row.line <= lines.size and spells(lines[row.line - 1], row)
  })
    and (every i in 1..rows.size { rows[i - 1].line < rows[i].line })
    and every index, line in lines {
      is_skipped(line) or any row in rows { row.line == index + 1 }
    }
}

spec fn is_layout_of(rows: [Row], layout: Layout) -> Bool {
  has_trains_of(rows, layout.trains)
    and has_gradients_of(rows, layout.track.gradients.sections)
    and has_limits_of(rows, layout.track.limits)
    and has_signals_of(rows, layout.signals)
    and has_distants_of(rows, layout.distants)
    and has_unique_names(rows)
}

spec fn gives_train(row: Row, train: Train) -> Bool {
  row.kind is :train
    and row.values[0] == train.name
    and row.values[1].to_int() == train.length
    and row.values[2].to_int() == train.top_speed
    and Thousandths.read(row.values[3]) == train.braking
    and Tenths.read(row.values[4]) == train.delay
}

// The order matters, since it decides which of two trains is named.
spec fn has_trains_of(rows: [Row], trains: [Train]) -> Bool {
  given = rows.filter(row => row.kind is :train)
  trains.size == given.size and every i, train in trains { gives_train(given[i], train) }
}

spec fn gives_gradient(row: Row, section: Gradient) -> Bool {
  row.kind is :gradient
    and row.values[0].to_int() == section.from
    and row.values[1].to_int() == section.to
    and Thousandths.read(row.values[2]) == section.slope
}

spec fn has_gradients_of(rows: [Row], sections: [Gradient]) -> Bool {
  given = rows.filter(row => row.kind is :gradient)
  sections.size == given.size
    and (every row in given {
      any section in sections { gives_gradient(row, section) }
    })
    and every section in sections {
      any row in given { gives_gradient(row, section) }
    }
}

spec fn gives_limit(row: Row, limit: Limit) -> Bool {
  row.kind is :limit
    and row.values[0].to_int() == limit.from
    and row.values[1].to_int() == limit.to
    and row.values[2].to_int() == limit.speed
}

spec fn has_limits_of(rows: [Row], limits: [Limit]) -> Bool {
  given = rows.filter(row => row.kind is :limit)
  limits.size == given.size and every i, limit in limits { gives_limit(given[i], limit) }
}

spec fn is_post(row: Row) -> Bool { row.kind is :signal | :distant }

spec fn gives_post(row: Row, post: Post) -> Bool {
  is_post(row) and row.values[0] == post.name and row.values[1].to_int() == post.at
}

spec fn is_in_file(rows: [Row], post: Post) -> Bool {
  any row in rows { gives_post(row, post) }
}

spec fn has_unique_names(rows: [Row]) -> Bool {
  every i in 0..rows.size {
    every j in 0..i {
      if is_post(rows[i]) and is_post(rows[j]) { rows[i].values[0] != rows[j].values[0] }
    }
  }
}

// A first warning is a post of the file that's before the signal. It's the one that the row names,
// or else there's no post between them. There's none only if nothing is before the signal.
spec fn is_first_warning(rows: [Row], row: Row, signal: Post, warning: Post?) -> Bool {
  (if warning is some(first) { is_in_file(rows, first) and first.at < signal.at } else { true })
    and if row.values.get(2) is some(name) {
      warning is some(first) and first.name == name
    } else {
      every other in rows {
        if is_post(other) and other.values[1].to_int() is some(at) and at < signal.at {
          warning is some(first) and at <= first.at
        }
      }
    }
}

spec fn gives_signal(rows: [Row], row: Row, signal: Signal) -> Bool {
  row.kind is :signal
    and gives_post(row, signal.post)
    and is_first_warning(rows, row, signal.post, signal.warning)
}

spec fn has_signals_of(rows: [Row], signals: [Signal]) -> Bool {
  signals.size == rows.count(row => row.kind is :signal)
    and (every row in rows {
      if row.kind is :signal {
        any signal in signals { gives_signal(rows, row, signal) }
      }
    })
    and every signal in signals {
      any row in rows { gives_signal(rows, row, signal) }
    }
}

spec fn has_distants_of(rows: [Row], distants: [Post]) -> Bool {
  distants.size == rows.count(row => row.kind is :distant)
    and (every row in rows {
      if row.kind is :distant {
        any distant in distants { gives_post(row, distant) }
      }
    })
    and every distant in distants {
      any row in rows { row.kind is :distant and gives_post(row, distant) }
    }
}
