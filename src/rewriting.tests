import random
import ./drafts
import ./review { Review }
import ./sittings { level }

fn after_move(file: Str, from: Int, to: Int) -> Text {
  with_positions(file, Review.new(layout_file.parse(file)).moved(from, to).layout)
}

test "only the position changes, and not the same number in a comment or a name" {
  top = "\u{feff}{level.replace("\n", "\r\n")}\"# S was at 1000, once\",,,\r\n"
  expect after_move("{top}distant, \"D 1000, up\",  1000 ,,\r\nsignal,S,1700", 1000, 938)
    == "{top}distant, \"D 1000, up\",  938 ,,\r\nsignal,S,1700"
}

test "a post on the first line is found, after a byte order mark" {
  expect after_move("\u{feff}\"signal\",5,5\n{level}", 5, -7) == "\u{feff}\"signal\",5,-7\n{level}"
}

test "a post that hasn't moved keeps its spelling" {
  file = "{level}distant,D,-0\nsignal,A,+0100\nsignal,B,+0200\n"
  expect after_move(file, 100, 101) == "{level}distant,D,-0\nsignal,A,101\nsignal,B,+0200\n"
  expect after_move(file, 100, 100) == file
}

table Wrapping  | before: Str | after: Str {
  bare          | ""          | ""
  spaced        | " \t"       | "  "
  quoted        | "\""        | "\""
  spaced_quotes | " \" "      | "\t\" "
}

table NamePart | in_quotes: Str {
  comma        | ","
  quote        | "\"\""
  number       | "-1000"
  hash         | " # "
  wide         | "第²"
}

// A draft's file as a person or a spreadsheet might write it. Its posts at `from` are at `to`.
fn dressed(file: Str, seed: u64, name: Str, from: Int, to: Int) -> Text {
  var rng = random.new(seed), text = ""
  for row in file.split('\n') {
    if not (row.starts_with("signal") or row.starts_with("distant")) {
      text.add("{row}\n")
      continue
    }

    for index, cell in row.split(',').map(each => each.trim()) {
      wrapping = rng.choice(Wrapping.all) else panic("there are some")
      text.add(
        if cell.starts_with("P") {
          " \"{name}{cell}\","
        } else {
          value = if index == 2 and cell == "{from}" { "{to}" } else { Text(cell) }
          "{wrapping.before}{value}{wrapping.after},"
        }
      )
    }

    text.add("\r\n\n# signal, P0, {from}\n")
  }

  text
}

test "however a file is written, saving changes the moved posts' positions and nothing else" (
  seed: u64,
  parts: List<NamePart>,
  meters: i16,
) {
  draft = drafts.draft(seed)
  name = parts.map(part => part.in_quotes).join("")
  for from in draft.layout.positions() {
    leeway = draft.layout.leeway(from)
    to = (from + meters).clamp(leeway.first, leeway.last)
    expect after_move(dressed(draft.file, seed, name, from, from), from, to)
      == dressed(draft.file, seed, name, from, to)
  }
}
