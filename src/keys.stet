// What each key does.
import extra/term_ui as ui
import extra/tui { Event, Key }
import ./editor { Editor }

type Command =
  | jump(Int)
  | worst
  | along(Int)
  | approach
  | route
  | zoom_in
  | zoom_out
  | scroll(Int)
  | next_train
  | help
  | quit

table command_for(key: Key) -> Command? {
  :char('n') or :down      => :jump(1)
  :char('p') or :up        => :jump(-1)
  :char('w')               => :worst
  :char(']')               => :along(1)
  :char('[')               => :along(-1)
  :enter                   => :approach
  :char('r')               => :route
  :char('+') or :char('=') => :zoom_in
  :char('-')               => :zoom_out
  :char('h') or :left      => :scroll(-1)
  :char('l') or :right     => :scroll(1)
  :char('t')               => :next_train
  :char('?')               => :help
  :char('q')               => :quit
  else                     => none
}

// Returns false if the event is left to the help or to the list of signals.
pub fn handle(edit editor: Editor, event: Event) -> Bool {
  :key(key, :plain) = event else return false
  command = command_for(key) else return false
  if editor.app.is_help_open and command is not :quit { return false }

  obey(edit editor, command)
  true
}

fn obey(edit editor: Editor, command: Command) {
  plan = editor.plan
  match command {
    :jump(steps) => editor.app.jump(plan.reviewed, steps)
    :worst => editor.app.select(plan.reviewed, 0)
    :along(steps) => editor.app.step(plan.reviewed, steps)
    :approach => editor.app.show_approach(plan.reviewed)
    :route => editor.app.show_route()
    :zoom_in => editor.app.zoom_in(plan.reviewed)
    :zoom_out => editor.app.zoom_out(plan.reviewed)
    :scroll(eighths) => editor.app.viewport.scroll(eighths)
    :next_train => editor.app.next_train(plan.reviewed)
    :help => editor.app.is_help_open = true
    :quit => ui.quit()
  }
}
