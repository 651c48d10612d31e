// What the screen shows, and what each key does.
import extra/term_ui as ui
import extra/tui { Run, Style }
import ./app { App }
import ./diagram
import ./help
import ./outline { Outlines }
import ./review { Review, Verdict }
import ./train_table
import ./wording

const min_table_rows = 3

// On a narrower screen, the two tables wouldn't have room for any names.
const columns_for_both_tables = 70

pub fn show(edit state: App, reviewed: Review, outlines: Outlines) {
  ui.with_size((columns, rows) => {
    table_rows = max((rows + 1) / 5, min_table_rows)
    title_bar(reviewed)
    ui.canvas((edit frame) => diagram.draw(edit frame, state, reviewed, outlines))
    verdict_banner(reviewed, state.signal(reviewed))
    ui.row(height: :fixed(table_rows), gap: 1, () => {
      has_room = columns >= columns_for_both_tables
      ranking(edit state, reviewed, if has_room { :percent(35) } else { :fill })
      if has_room { train_table.show(state, reviewed, table_rows) }
    })

    handle_keys(edit state, reviewed)
    help.show_summary()
  })

  if state.is_help_open { help.show_dialog(edit state.is_help_open) }
}

fn handle_keys(edit state: App, reviewed: Review) {
  // Left to itself, the list of signals would take these keys, and stop at either end.
  ui.intercept_keys(event => {
    if state.is_help_open { return false }
    match event {
      :key(:down, _) => state.jump(reviewed, 1)
      :key(:up, _) => state.jump(reviewed, -1)
      else => return false
    }

    true
  })

  if ui.is_pressed(:char('n')) { state.jump(reviewed, 1) }
  if ui.is_pressed(:char('p')) { state.jump(reviewed, -1) }
  if ui.is_pressed(:char('w')) { state.select(reviewed, 0) }
  if ui.is_pressed(:char(']')) { state.step(reviewed, 1) }
  if ui.is_pressed(:char('[')) { state.step(reviewed, -1) }
  if ui.is_pressed(:enter) { state.show_approach(reviewed) }
  if ui.is_pressed(:char('r')) { state.show_route() }
  if ui.is_pressed(:char('+')) or ui.is_pressed(:char('=')) { state.zoom_in(reviewed) }
  if ui.is_pressed(:char('-')) { state.zoom_out(reviewed) }
  if ui.is_pressed(:left) or ui.is_pressed(:char('h')) { state.viewport.scroll(-1) }
  if ui.is_pressed(:right) or ui.is_pressed(:char('l')) { state.viewport.scroll(1) }
  if ui.is_pressed(:char('t')) { state.next_train(reviewed) }
  if ui.is_pressed(:char('?')) { state.is_help_open = true }
  if ui.is_pressed(:char('q')) { ui.quit() }
}

fn title_bar(reviewed: Review) {
  counts = Verdict.all.filter(verdict => reviewed.count(verdict) > 0).map(verdict => Run {
    text: "  {reviewed.count(verdict)} {wording.label(verdict)}",
    style: Style { color: wording.color(verdict) },
  })

  ui.row(() => {
    ui.label(reviewed.layout.title, style: Style { bold: true }, width: :fill)
    ui.styled_text(counts, wraps: false)
  })
}

// It takes as many rows as its words need, and the diagram has the rest.
fn verdict_banner(reviewed: Review, signal: Size) {
  plain = wording.margin_style(reviewed.judgments[signal].margin)
  style = Style { ..plain, reverse: true, bold: true }
  ui.column(padding: (1, 0), style: style, () => ui.text(wording.headline(reviewed, signal)))
  ui.column(padding: (1, 0), () => ui.text(wording.explanation(reviewed, signal)))
}

fn ranking(edit state: App, reviewed: Review, width: ui.Length) {
  columns = [
    ui.TableColumn { title: "#", width: :fixed("{reviewed.order.size}".size + 1), align: :right },
    ui.TableColumn { title: "Signal" },
    // The padding keeps the column still, unless a margin needs more room.
    ui.TableColumn { title: "Margin".pad_start(11), width: :fit, align: :right },
  ]
  rank = ui.table_list(
    "ranking",
    columns,
    reviewed.order.size,
    state.rank,
    width: width,
    (row, column) => {
      signal = reviewed.order[row]
      margin = reviewed.judgments[signal].margin
      match column {
        0 => ui.label("{row + 1}", align: :right)
        1 => ui.label(reviewed.layout.signals[signal].post.name)
        else => ui.label(wording.margin(margin), style: wording.margin_style(margin), align: :right)
      }
    },
  )
  if rank != state.rank { state.select(reviewed, rank) }
}
