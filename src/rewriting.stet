// Writes moved posts' positions into a layout file's text, and leaves every other byte alone.
import ./layout_file { PostRows }
import ./measures { Position }
import ./review { Layout }

const number_marks = ascii_set("+-0123456789")

// `layout` is the one that `text` gives, after any moves.
pub fn with_positions(text: Str, layout: Layout) -> Text {
  // **Opening it again gives this very layout.** That's checked on every call.
  claim layout_file.parse(result) returns reopened and reopened == layout

  now = layout.positions_by_name()
  var lines = text.split('\n').map(line => Text(line))
  for (line, post) in PostRows.new(text).by_line() {
    at = now.get(post.name) else panic("no move renames a post")
    if at != post.at { lines[line - 1] = with_position(lines[line - 1], at) }
  }

  rewritten = lines.join("\n")
  reopened = layout_file.parse(rewritten) catch _ { panic("the rewritten file is refused") }
  if reopened != layout { panic("the rewritten file has another layout") }
  rewritten
}

// A post's position is the number in the third cell of its row.
fn with_position(row: Str, at: Position) -> Text {
  cell = next_cell(row, next_cell(row, 0))
  start = cell + (row.bytes[cell..].find_in(number_marks) else panic("a post has a position"))
  "{row[..start]}{at}{row[row.bytes.skip(start, number_marks)..]}"
}

// Where the cell after this one begins. A quote within quotes is doubled, so it changes nothing.
fn next_cell(row: Str, cell: Size) -> Size {
  var is_quoted = false
  for index in cell..row.size {
    if row[index] == '"' { is_quoted = not is_quoted }
    if row[index] == ',' and not is_quoted { return index + 1 }
  }

  panic("a post's row has three cells")
}
