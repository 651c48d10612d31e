// What the screen shows.
import extra/term_ui as ui
import extra/tui { Run, Style }
import ./diagram
import ./editor { Editor }
import ./help
import ./hold_panel
import ./keys
import ./review { Review, Verdict }
import ./row_budget { RowBudget }
import ./train_table
import ./wording

const message_style = Style { bold: true, reverse: true }

// On a narrower screen, the two tables wouldn't have room for any names.
const columns_for_both_tables = 70

// `path` is the layout file's.
pub fn show(edit editor: Editor, path: Path) {
  // Left to itself, the list of signals would take the arrows, and stop at either end.
  ui.intercept_keys(event => keys.handle(edit editor, event, path))

  ui.with_size((columns, rows) => {
    budget = RowBudget.new(editor, columns, rows)
    ui.column(
      height: :fixed(budget.review),
      () => show_review(edit editor, path, columns, budget.tables),
    )
    for message in budget.messages {
      ui.column(height: :fixed(message.rows), () => ui.text(message.text, style: message_style))
    }

    help.show_summary(editor.held is not none, budget.keys)
  })

  editor.time_messages()
  if editor.focus.is_help_open { help.show_dialog() }
}

fn show_review(edit editor: Editor, path: Path, columns: Size, table_rows: Size) {
  plan = copy editor.plan
  reviewed = plan.reviewed
  title_bar(reviewed, editor.unsaved)
  ui.canvas((edit frame) => diagram.draw(edit frame, editor))
  if editor.held is some(hold) { hold_panel.show(hold, reviewed, columns) }
  verdict_banner(reviewed, editor.focus.signal(reviewed))
  ui.row(height: :fixed(table_rows), gap: 1, () => {
    has_room = columns >= columns_for_both_tables
    rank = ranking(reviewed, editor.focus.rank, if has_room { :percent(35) } else { :fill })
    if rank != editor.focus.rank { keys.handle_choice(edit editor, rank, path) }
    if has_room { train_table.show(editor.focus, reviewed, table_rows) }
  })
}

fn title_bar(reviewed: Review, unsaved: Int) {
  counts = Verdict.all.filter(verdict => reviewed.count(verdict) > 0).map(verdict => Run {
    text: "  {reviewed.count(verdict)} {wording.label(verdict)}",
    style: Style { color: wording.color(verdict) },
  })

  ui.row(() => {
    ui.label(reviewed.layout.title, style: Style { bold: true }, width: :fill)
    if unsaved > 0 {
      ui.label("  {wording.posts(unsaved)} unsaved", style: Style { color: wording.held_color })
    }

    ui.styled_text(counts, wraps: false)
  })
}

// It takes as many rows as its words need, and the diagram has the rest.
fn verdict_banner(reviewed: Review, signal: Size) {
  plain = wording.margin_style(reviewed.judgments[signal].margin)
  style = Style { ..plain, reverse: true, bold: true }
  ui.column(padding: (1, 0), style: style, () => ui.text(wording.headline(reviewed, signal)))
  ui.column(padding: (1, 0), () => ui.text(wording.explanation(reviewed, signal)))
}

// Returns the rank that's selected, after any click or key that the list has taken.
fn ranking(reviewed: Review, rank: Size, width: ui.Length) -> Size {
  columns = [
    ui.TableColumn { title: "#", width: :fixed("{reviewed.order.size}".size + 1), align: :right },
    ui.TableColumn { title: "Signal" },
    // The padding keeps the column still, unless a margin needs more room.
    ui.TableColumn { title: "Margin".pad_start(11), width: :fit, align: :right },
  ]
  ui.table_list("ranking", columns, reviewed.order.size, rank, width: width, (row, column) => {
    signal = reviewed.order[row]
    margin = reviewed.judgments[signal].margin
    match column {
      0 => ui.label("{row + 1}", align: :right)
      1 => ui.label(reviewed.layout.signals[signal].post.name)
      else => ui.label(wording.margin(margin), style: wording.margin_style(margin), align: :right)
    }
  })
}
