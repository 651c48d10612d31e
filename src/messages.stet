// What the screen says about the latest key, and about any clashes that R found.
import extra/term_ui as ui
import ./editor { Editor }

// A key that comes this soon after a message was typed before it could be seen. An Esc comes 50 ms
// late, after a wait for the rest of an arrow, so this has to be longer.
const type_ahead_time = 80ms

// Notes when the user could have seen the clashes, after which any key dismisses them.
pub fn time_clashes(edit editor: Editor) {
  // The help hides them.
  if editor.clashes.to_show().is_empty() or editor.focus.is_help_open { return }

  // A timer counts from the start of the event, and R can be slow, so the first only waits for the
  // screen to be drawn.
  match editor.clashes_showing {
    :not_drawn => if ui.after("drawn", 1ms) { editor.clashes_showing = :drawn }
    :drawn => if ui.after("seen", type_ahead_time) { editor.clashes_showing = :seen }
    :seen => {}
  }
}
