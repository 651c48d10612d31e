// braking LAYOUT
//
// Loads a layout, judges its signals and shows them on the terminal, where the user can move them
// and save that.
import cli
import io
import screen_io { ScreenIo }
import system
import terminal
import extra/term_ui as ui
import ./editor { Editor }
import ./layout_file
import ./known_file { KnownFile }
import ./view
import ./wording

// Only a save writes anything.
claim never uses files except [files.read, KnownFile.save]

// Draws braking curves back from each signal of a railway line, to show where a warning is too
// late.
data Options {
  layout: cli.File,  // a file of train, gradient, limit, signal and distant rows
}

Options is cli.Cli { layout as "LAYOUT" }

// How long the program has to finish after a signal such as SIGTERM.
const time_to_stop = 5s

fn open(text: Str) -> Editor { Editor.new(text, layout_file.parse(text)) }

fn run_on_screen(edit editor: Editor, path: Path) -> ui.Ending {
  // Keys that are typed ahead arrive together, and Esc before another mustn't be read as Alt.
  options = ui.Options { uses_alt: false }
  (ending, received) = terminal.full_screen(time_to_stop, screen => with ScreenIo = screen.io() {
    ui.run(edit editor, options, (edit draft, edit provider) => with ui.View = edit provider {
      view.show(edit draft, path)
    })
  })

  // If a signal stopped the program, it exits by that signal once main has returned.
  if received is some(signal) { Signals.exit_with_signal(signal) }
  ending
}

// The user may have missed these on the screen, or want them again.
fn print_clashes(editor: Editor) {
  for clash in editor.messages.clashes.all {
    io.print_error("braking: {system.unquoted_line(wording.clash(clash))}")
  }
}

fn main() -> u8 {
  options = cli.read<Options>("braking") catch e { return cli.report(e) }
  file = io.read(options.layout.path()) catch e { return io.report(1, "braking: {e}") }
  var editor = open(layout_file.decode(file)) catch problem {
    place = if problem.line is some(line) { ":{line}" } else { "" }
    message = "{options.layout.text()}{place}: {problem.message}"
    return io.report(1, "braking: {system.unquoted_line(message)}")
  }

  ending = run_on_screen(edit editor, options.layout.path()) catch e {
    print_clashes(editor)
    return io.report(1, "braking: can't use the terminal: {e}")
  }

  print_clashes(editor)
  match ending {
    :quit => 0
    :interrupted => 130  // as a shell reports Ctrl-C
  }
}
