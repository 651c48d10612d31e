// A user at the screen, for the tests that type some keys, look, and type some more.
import io
import extra/term_ui as ui
import extra/tui { Frame }
import ./editor { Editor }
import ./layout_file
import ./view

pub const sample: Str = embed "../layouts/kestrel-bay.csv"

// A13's row in the sample, and what R says of the move that M and f give it, if that row is changed
// to 11500 or removed.
pub const a13 = "signal, A13, 12400\n"
pub const a13_disagrees = "A13 stays at 11.891 km, though the file now has 11.500 km."
pub const a13_gone = "A13's move to 11.891 km was dropped, because the post has gone from the file."

// Local needs 762 m from full speed.
pub const level = "train, Local, 70, 120, 0.8, 2\ngradient, -3000, 5000, 0\n"

pub const up = "\x1b[A"
pub const down = "\x1b[B"
pub const left = "\x1b[D"
pub const right = "\x1b[C"
pub const escape = "\x1b"

// `frame` is what was last drawn, and `screen` is its text.
pub data Sitting {
  editor: Editor,
  session: ui.Session,
  frame: Frame = Frame.new((0, 0)),
  screen: Text = "",
}

// Opens a file's text, and types some keys.
pub fn sit(file: Str, keys: Str = "", size: (Int, Int) = (80, 24)) -> Sitting {
  var sitting = Sitting {
    editor: Editor.new(file, layout_file.parse(file)),
    session: ui.Session.new(size),
  }

  sitting.press(keys)
  sitting
}

// The same, with the file put on the disk first, where s and R will look for it.
pub fn sit_at_disk(file: Str, keys: Str = "", size: (Int, Int) = (80, 24)) -> Sitting {
  io.save("line.csv", file)
  sit(file, keys, size)
}

pub fn Sitting.press(edit self, keys: Str) {
  @session.send_keys(keys, uses_alt: false)
  @frame = @session.render((edit provider) => with ui.View = edit provider {
    view.show(edit @editor, "line.csv")
  })

  @screen = @frame.text()
}

// Lets a second pass, in which the user reads the screen.
pub fn Sitting.look(edit self) {
  for _ in 0..2 {
    @session.advance(500ms)
    @press("")
  }
}

// Whether the screen has these words, however they're spaced or wrapped.
pub fn Sitting.shows(self, text: Str) -> Bool { @screen.words().list().join(" ").contains(text) }

pub fn Sitting.position(self, name: Str) -> Int {
  @editor.plan.reviewed.layout.positions_by_name().get(name) else panic("there's no {name}")
}
