// What the screen says about the latest key, and about any clashes that R found.
import extra/term_ui as ui
import extra/tui { Run, Style }
import ./editor { Editor }
import ./wording

const style = Style { bold: true, reverse: true }

// A message that names several posts fills about this many rows at most.
const rows_for_names = 2

// A key that comes this soon after a message was typed before it could be seen. An Esc comes 50 ms
// late, after a wait for the rest of an arrow, so this has to be longer.
const type_ahead_time = 80ms

pub data Message { text: Text, rows: Size }

// The messages from top to bottom. They may take all the screen's rows, and the clashes get theirs
// before the notice does.
pub fn fit(editor: Editor, columns: Size, rows: Size) -> List<Message> {
  var all = List<Message>(), spare = rows
  for text in wording.clash_messages(editor.clashes.to_show(), rows_for_names * columns) {
    all.push(take_rows(text, columns, edit spare))
  }

  notice = editor.notice else return all
  text = wording.notice(notice, editor.plan.reviewed, editor.selected())
  [take_rows(text, columns, edit spare)] + all
}

fn take_rows(words: Str, columns: Size, edit spare: Size) -> Message {
  text = words.replace("\t", " ")  // A tab isn't measured as it's drawn.
  rows = min(tui.wrap([Run { text }], columns).size, spare)
  spare -= rows
  Message { text, rows }
}

pub fn show(all: [Message]) {
  for message in all {
    ui.column(height: :fixed(message.rows), () => ui.text(message.text, style: style))
  }
}

// Notes when the user could have seen the clashes, after which any key dismisses them.
pub fn time_clashes(edit editor: Editor) {
  // The help hides them.
  if editor.clashes.to_show().is_empty() or editor.focus.is_help_open { return }

  // A timer counts from the start of the event, and R can be slow, so the first only waits for the
  // screen to be drawn.
  match editor.clashes_showing {
    :not_drawn => if ui.after("drawn", 1ms) { editor.clashes_showing = :drawn }
    :drawn => if ui.after("seen", type_ahead_time) { editor.clashes_showing = :seen }
    :seen => {}
  }
}
