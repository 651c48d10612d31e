// What the screen shows.
import extra/term_ui as ui
import extra/tui { Run, Style }
import ./diagram
import ./editor { Editor }
import ./help
import ./hold_panel
import ./keys
import ./review { Review, Verdict }
import ./train_table
import ./wording

const min_table_rows = 3
const notice_style = Style { bold: true, reverse: true }

// A message that names several posts fills about this many rows at most.
const rows_for_names = 2

// A key that comes this soon after a message was typed before it could be seen. An Esc comes 50 ms
// late, after a wait for the rest of an arrow, so this has to be longer.
const type_ahead_time = 80ms

// On a narrower screen, the two tables wouldn't have room for any names.
const columns_for_both_tables = 70

// `path` is the layout file's.
pub fn show(edit editor: Editor, path: Path) {
  // Left to itself, the list of signals would take the arrows, and stop at either end.
  ui.intercept_keys(event => keys.handle(edit editor, event, path))

  plan = copy editor.plan
  reviewed = plan.reviewed
  ui.with_size((columns, rows) => {
    table_rows = max((rows + 1) / 5, min_table_rows)
    title_bar(reviewed, editor.unsaved())
    ui.canvas((edit frame) => diagram.draw(edit frame, editor))
    if editor.held is some(hold) { hold_panel.show(hold, reviewed, columns) }
    verdict_banner(reviewed, editor.app.signal(reviewed))
    ui.row(height: :fixed(table_rows), gap: 1, () => {
      has_room = columns >= columns_for_both_tables
      ranking(edit editor, reviewed, if has_room { :percent(35) } else { :fill })
      if has_room { train_table.show(editor.app, reviewed, table_rows) }
    })

    if editor.notice is some(notice) {
      ui.text(wording.notice(notice, reviewed, editor.selected()), style: notice_style)
    }

    if not editor.clashes_to_show().is_empty() { show_clashes(edit editor, columns) }
    help.show_summary(editor.held is not none, rows)
  })

  if editor.app.is_help_open { help.show_dialog() }
}

fn show_clashes(edit editor: Editor, columns: Int) {
  for message in wording.clashes(editor.clashes_to_show(), rows_for_names * columns) {
    ui.text(message, style: notice_style)
  }

  if editor.app.is_help_open { return }  // It hides the message.

  // A timer counts from the start of the event, and R can be slow, so the first only waits for the
  // screen to be drawn.
  match editor.clashes_showing {
    :not_drawn => if ui.after("drawn", 1ms) { editor.clashes_showing = :drawn }
    :drawn => if ui.after("seen", type_ahead_time) { editor.clashes_showing = :seen }
    :seen => {}
  }
}

fn title_bar(reviewed: Review, unsaved: Int) {
  counts = Verdict.all.filter(verdict => reviewed.count(verdict) > 0).map(verdict => Run {
    text: "  {reviewed.count(verdict)} {wording.label(verdict)}",
    style: Style { color: wording.color(verdict) },
  })

  ui.row(() => {
    ui.label(reviewed.layout.title, style: Style { bold: true }, width: :fill)
    if unsaved > 0 {
      ui.label("  {wording.posts(unsaved)} unsaved", style: Style { color: wording.held_color })
    }

    ui.styled_text(counts, wraps: false)
  })
}

// It takes as many rows as its words need, and the diagram has the rest.
fn verdict_banner(reviewed: Review, signal: Size) {
  plain = wording.margin_style(reviewed.judgments[signal].margin)
  style = Style { ..plain, reverse: true, bold: true }
  ui.column(padding: (1, 0), style: style, () => ui.text(wording.headline(reviewed, signal)))
  ui.column(padding: (1, 0), () => ui.text(wording.explanation(reviewed, signal)))
}

fn ranking(edit editor: Editor, reviewed: Review, width: ui.Length) {
  columns = [
    ui.TableColumn { title: "#", width: :fixed("{reviewed.order.size}".size + 1), align: :right },
    ui.TableColumn { title: "Signal" },
    // The padding keeps the column still, unless a margin needs more room.
    ui.TableColumn { title: "Margin".pad_start(11), width: :fit, align: :right },
  ]
  rank = ui.table_list(
    "ranking",
    columns,
    reviewed.order.size,
    editor.app.rank,
    width: width,
    (row, column) => {
      signal = reviewed.order[row]
      margin = reviewed.judgments[signal].margin
      match column {
        0 => ui.label("{row + 1}", align: :right)
        1 => ui.label(reviewed.layout.signals[signal].post.name)
        else => ui.label(wording.margin(margin), style: wording.margin_style(margin), align: :right)
      }
    },
  )
  if rank != editor.app.rank {
    _ = editor.dismiss()
    editor.put_down()
    editor.app.select(reviewed, rank)
  }
}
