// The line of keys at the foot of the screen, and the dialog that explains them.
import extra/term_ui as ui
import extra/tui { Style }

const summary = "n/p jump  ←→ scroll  +/- zoom  enter approach  r route  t train  ? help  q quit"

const entries = [
  ("n p  ↓ ↑", "next or previous signal, by smallest margin"),
  ("w", "the worst signal"),
  ("] [", "next or previous signal along the line"),
  ("enter", "zoom to the selected signal's approach"),
  ("r", "zoom to the whole route"),
  ("+ -", "zoom in or out"),
  ("← →  h l", "scroll"),
  ("t", "each train's curves in turn"),
  ("q", "quit"),
  ("", ""),
  ("● ◇", "a signal, a distant signal"),
  ("┊", "the selected signal's first warning"),
  ("━━ ██", "the room it needs, after and before that warning"),
  ("???", "no gradient is given here"),
  ("? ≤-50 m", "the margin is unknown, but at least 50 m short"),
  ("40→160", "the need ends where the tail clears a limit of 40"),
]

pub fn show_summary() { ui.label(summary, style: Style { dim: true }) }

pub fn show_dialog(edit is_open: Bool) {
  ui.dialog("help", "Keys and marks (esc to close)", width: :fixed(66), () => {
    for (mark, meaning) in entries {
      ui.row(() => {
        ui.label(mark, style: Style { bold: true }, width: :fixed(11))
        ui.label(meaning)
      })
    }

    if ui.is_pressed(:escape) or ui.is_pressed(:char('?')) { is_open = false }
  })
}
