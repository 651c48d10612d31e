// The keys at the foot of the screen, and the dialog that explains them.
import extra/term_ui as ui
import extra/tui { Style }

const summary = [
  "n/p jump  ←→ scroll  +/- zoom  enter approach  r route  t train  ? help  q quit",
  "m move the signal  M move its warning  u undo  s save  R read the file again",
]

const summary_while_holding = [
  "←→ 10 m  ,. 1 m  <> 100 m  f find a place  enter put down  esc put back",
  "+/- zoom  r route  t train  u undo  s save  R read again  ? help  q quit",
]

const entries = [
  ("n p  ↓ ↑", "next or previous signal, by smallest margin"),
  ("w", "the worst signal"),
  ("] [", "next or previous signal along the line"),
  ("enter  r", "zoom to the selected signal's approach, or to the whole route"),
  ("+ -", "zoom in or out"),
  ("← →  h l", "scroll"),
  ("t", "each train's curves in turn"),
  ("m M", "pick up the selected signal, or its first warning, and then:"),
  ("  ← → , . < >", "move it back or on by 10 m, by 1 m or by 100 m"),
  ("  f", "find the nearest place that clears it and worsens no verdict"),
  ("  enter  esc", "put it down, or put it back where it was"),
  ("u  s", "undo the latest move, or save the moves to the file"),
  ("R", "read the file again, and keep the unsaved moves"),
  ("q", "quit, or with unsaved moves, press it twice"),
  ("", ""),
  ("● ◇ ◆", "a signal, a distant signal, the post that you're holding"),
  ("┊", "the selected signal's first warning"),
  ("━━ ██", "the room it needs, after and before that warning"),
  ("???", "no gradient is given here"),
  ("? ≤-50 m", "the margin is unknown, but at least 50 m short"),
  ("40→160", "the need ends where the tail clears a limit of 40"),
]

pub fn show_summary(is_holding: Bool, rows: Size) {
  lines = if is_holding { summary_while_holding } else { summary }
  for line in lines[..rows] { ui.label(line, style: Style { dim: true }) }
}

pub fn show_dialog() {
  ui.dialog("help", "Keys and marks (esc to close)", width: :fixed(80), () => {
    for (mark, meaning) in entries {
      ui.row(() => {
        ui.label(mark, style: Style { bold: true }, width: :fixed(15))
        ui.label(meaning)
      })
    }
  })
}
