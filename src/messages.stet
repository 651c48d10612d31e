// What the screen has to say, and when each message goes. A notice goes at the next key. Clashes go
// at the first key after the user could have seen them. Choosing a signal with the mouse counts as
// a key.
import io
import extra/term_ui as ui
import ./clashes { Clash, ClashLog }
import ./layout_file { Problem }
import ./known_file

// A key that comes this soon after a message was typed before it could be seen. An Esc comes 50 ms
// late, after a wait for the rest of an arrow, so this has to be longer.
const type_ahead_time = 80ms

// What the screen says about the latest key.
pub type Notice =
  | no_warning
  | already_clear
  | no_place
  | nothing_to_undo
  | save(known_file.SaveOutcome)
  | unsaved(posts: Int)
  | read_again
  | unreadable(io.Error)
  | mistake(Problem)

// How far the latest clashes have got. Until they're `seen`, any key was typed ahead of them.
type Showing = not_drawn | drawn | seen

pub type Messages { pub readonly notice: Notice?, pub readonly clashes: ClashLog, showing: Showing }

pub fn Messages.new() -> Messages {
  Messages { notice: none, clashes: ClashLog.new(), showing: :not_drawn }
}

// No key can dismiss the clashes before they've been drawn.
pub spec fn Messages.awaits_drawing(self) -> Bool { @showing is :not_drawn }

pub spec fn Messages.differs_only_in_notice(self, before: Messages) -> Bool {
  identical(self, Messages { ..before, notice: @notice })
}

pub fn Messages.say(edit self, take notice: Notice) { @notice = notice }

pub fn Messages.report(edit self, found: [Clash]) {
  @clashes.add(found)
  @showing = :not_drawn
}

// This is called before each key acts.
pub fn Messages.dismiss(edit self) {
  @notice = none
  if @showing is :seen { @clashes.dismiss() }
}

// This is called for each frame. `is_covered` is whether the help is in front of the messages.
pub fn Messages.keep_time(edit self, is_covered: Bool) {
  if @clashes.to_show().is_empty() or is_covered { return }

  // A timer counts from the start of the event, and R can be slow, so the first only waits for the
  // screen to be drawn.
  match @showing {
    :not_drawn => if ui.after("drawn", 1ms) { @showing = :drawn }
    :drawn => if ui.after("seen", type_ahead_time) { @showing = :seen }
    :seen => {}
  }
}
