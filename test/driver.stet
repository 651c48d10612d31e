// Runs the built program, PROGRAM, on a terminal of its own, for the scripts in this folder.
import exec
import io
import net
import settings
import tasks
import extra/tui

pub type Step =
  | press(keys: Text, awaited: Text)  // Types the keys, and waits until the screen shows the text.
  | replace_file(Text)                // As the user would in their editor.

// Opens the layout, takes the steps and quits. `patience` has to allow for working out a large
// layout, before anything is drawn. Standard error goes to errors.txt.
pub fn play(layout: Str, steps: [Step], patience: Duration = 120s) {
  program = settings.program("PROGRAM") else panic("PROGRAM isn't set")
  options = exec.Start {
    input: :terminal,
    output: :terminal,
    error: :file("errors.txt", :truncate),
    rows: 24,
    columns: 80,
    input_permit: exec.any_input(),
  }

  io.save("line.csv", layout)
  :started(child) = exec.start("{program} line.csv", options) else panic("it didn't start")
  terminal = Exec.stream(child, :input) else panic("it has no terminal")
  var screen = tui.Pane.new(80, 24, 0)
  for step in steps {
    match step {
      :press(keys, awaited) => {
        terminal.add(keys.bytes)
        wait_for(terminal, edit screen, awaited, patience)
      }
      :replace_file(file) => io.save("line.csv", file)
    }
  }

  // Read to the end, since it can't end while the terminal's buffer is full.
  terminal.add("q".bytes)
  while tasks.limit_waits(patience, () => terminal.next()) is not none {}
  if not exec.wait_for_end(child) is :exited(0) { panic("it didn't end cleanly") }
}

// Plays the program's output on `screen`, which is a terminal emulator, until that shows `text`.
fn wait_for(terminal: net.Conn, edit screen: tui.Pane, text: Str, patience: Duration) {
  while not screen.frame(0).text().contains(text) {
    output = tasks.limit_waits(patience, () => terminal.next()) catch _ { none }
    _ = screen.push(output else panic("it didn't show {text}, but {screen.frame(0).text()}"))
  }
}
