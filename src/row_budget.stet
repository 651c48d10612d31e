// How the screen's rows are shared between the review, the messages and the keys at the foot.
import extra/tui { Run }
import ./editor { Editor }
import ./wording

const min_table_rows = 3
const min_hold_rows = 1

// The title, the verdict, its reason and the tables.
const min_review_rows = 3 + min_table_rows

// On a shorter screen, the diagram can't spare a second row for the keys.
const rows_for_all_keys = 24

// A message that names several posts fills about this many rows at most.
const rows_for_names = 2

pub data Message { text: Text, rows: Size }

// From top to bottom. The tables are part of the review.
pub data RowBudget { review: Size, tables: Size, messages: List<Message>, keys: Size }

// The messages get their rows first, then the review, and the keys last.
pub fn RowBudget.new(editor: Editor, columns: Size, rows: Size) -> RowBudget {
  messages = fit_messages(editor, columns, rows)
  spare = rows - messages.sum(message => message.rows)
  tables = max((rows + 1) / 5, min_table_rows)
  key_rows = if rows >= rows_for_all_keys { 2 } else { 1 }

  // On a short screen, the review pushes the keys off, which puts an ellipsis in the last cell.
  // That could spoil the end of a message, so under one they're left out instead.
  (review, keys) = if messages.is_empty() {
    hold_rows = if editor.held is none { 0 } else { min_hold_rows }
    (max(spare - key_rows, min_review_rows + hold_rows), key_rows)
  } else if spare - key_rows < min_review_rows {
    (spare, 0)
  } else {
    (spare - key_rows, key_rows)
  }

  RowBudget { review, tables, messages, keys }
}

// The notice is on top, but the clashes get their rows before it does.
fn fit_messages(editor: Editor, columns: Size, rows: Size) -> List<Message> {
  var all = List<Message>(), spare = rows
  for text in wording.clash_messages(editor.messages.clashes.to_show(), rows_for_names * columns) {
    all.push(take_rows(text, columns, edit spare))
  }

  notice = editor.messages.notice else return all
  text = wording.notice(notice, editor.plan.reviewed, editor.selected())
  [take_rows(text, columns, edit spare)] + all
}

fn take_rows(words: Str, columns: Size, edit spare: Size) -> Message {
  text = words.replace("\t", " ")  // A tab isn't measured as it's drawn.
  rows = min(tui.wrap([Run { text }], columns).size, spare)
  spare -= rows
  Message { text, rows }
}
