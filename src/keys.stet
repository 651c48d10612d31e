// What each key does.
import extra/term_ui as ui
import extra/tui { Event, Key }
import ./editor { Editor }
import ./known_file { KnownFile }

type Command =
  | jump(Int)
  | select(rank: Size)
  | leave_to_list
  | along(Int)
  | approach
  | route
  | zoom_in
  | zoom_out
  | scroll(Int)
  | next_train
  | open_help
  | close_help
  | quit
  | quit_anyway
  | pick_up_signal
  | pick_up_warning
  | step(meters: Int)
  | find_place
  | put_down
  | put_back
  | undo
  | save
  | read_again

table usual_command(key: Key) -> Command? {
  :char('n') or :down      => :jump(1)
  :char('p') or :up        => :jump(-1)
  :char('w')               => :select(0)
  :home or :end            => :leave_to_list
  :page_up or :page_down   => :leave_to_list
  :char(']')               => :along(1)
  :char('[')               => :along(-1)
  :enter                   => :approach
  :char('r')               => :route
  :char('+') or :char('=') => :zoom_in
  :char('-')               => :zoom_out
  :char('h') or :left      => :scroll(-1)
  :char('l') or :right     => :scroll(1)
  :char('t')               => :next_train
  :char('m')               => :pick_up_signal
  :char('M')               => :pick_up_warning
  :char('u')               => :undo
  :char('s')               => :save
  :char('R')               => :read_again
  :char('?')               => :open_help
  :char('q')               => :quit
  else                     => none
}

table command_while_holding(key: Key) -> Command? {
  :char('<') => :step(-100)
  :left      => :step(-10)
  :char(',') => :step(-1)
  :char('.') => :step(1)
  :right     => :step(10)
  :char('>') => :step(100)
  :char('f') => :find_place
  :enter     => :put_down
  :escape    => :put_back
  else       => usual_command(key)
}

table command_in_help(key: Key) -> Command? {
  :escape or :char('?') => :close_help
  :char('q')            => :quit
  else                  => none
}

table command_after_quit_warning(key: Key) -> Command? {
  :char('q') => :quit_anyway
  else       => usual_command(key)
}

fn command_for(editor: Editor, event: Event) -> Command? {
  :key(key, :plain) = event else return none
  if editor.focus.is_help_open {
    command_in_help(key)
  } else if editor.held is not none {
    command_while_holding(key)
  } else if editor.messages.notice is some(:unsaved(_)) {
    command_after_quit_warning(key)
  } else {
    usual_command(key)
  }
}

// Any other command puts the post down first.
fn keeps_hold(command: Command) -> Bool {
  command is :step(_)
    | :find_place
    | :put_back
    | :route
    | :zoom_in
    | :zoom_out
    | :next_train
    | :open_help
    | :close_help
}

// Returns false if the event is left to the help or to the list of signals.
pub fn handle(edit editor: Editor, event: Event, path: Path) -> Bool {
  // **R never writes,** and nor does any other key but s.
  claim never uses files except [files.read, KnownFile.save]
  claim before KnownFile.save(_, _, _) { event is :key(:char('s'), _) }

  // Esc and either of these could begin an arrow. If nothing follows, they come as one event.
  if event is :key(key, :alt) and key is :char('[' | 'O') {
    _ = handle_one(edit editor, :key(:escape, :plain), path)
    return handle_one(edit editor, :key(key, :plain), path)
  }

  handle_one(edit editor, event, path)
}

fn handle_one(edit editor: Editor, event: Event, path: Path) -> Bool {
  command = command_for(editor, event)
  obey(edit editor, command, path)
  command is not none and command is not some(:leave_to_list)
}

// The list of signals has chosen another. A click or the wheel gets there without passing through
// `handle`, so this is a command in its own right, which dismisses messages and puts a post down.
pub fn handle_choice(edit editor: Editor, rank: Size, path: Path) {
  claim KnownFile.save never called

  obey(edit editor, :select(rank), path)
}

fn obey(edit editor: Editor, given: Command?, path: Path) {
  // Even a key that's no command does this.
  editor.dismiss_messages()
  command = given else return
  if not keeps_hold(command) { editor.put_down() }

  plan = editor.plan
  match command {
    :jump(steps) => editor.focus.jump(plan.reviewed, steps)
    :select(rank) => editor.focus.select(plan.reviewed, rank)
    :leave_to_list => {}  // Its answer comes to `handle_choice`.
    :along(steps) => editor.focus.step(plan.reviewed, steps)
    :approach => editor.focus.show_approach(plan.reviewed)
    :route => editor.focus.show_route()
    :zoom_in => editor.focus.viewport.zoom_in(editor.anchor())
    :zoom_out => editor.focus.viewport.zoom_out(editor.anchor())
    :scroll(eighths) => editor.focus.viewport.scroll(eighths)
    :next_train => editor.focus.next_train(plan.reviewed)
    :open_help => editor.focus.is_help_open = true
    :close_help => editor.focus.is_help_open = false
    :quit => if editor.unsaved == 0 { ui.quit() } else { editor.warn_of_unsaved() }
    :quit_anyway => ui.quit()
    :pick_up_signal => editor.pick_up_signal()
    :pick_up_warning => editor.pick_up_warning()
    :step(meters) => editor.step(meters)
    :find_place => editor.find_place()
    :put_down => editor.put_down()
    :put_back => editor.put_back()
    :undo => editor.undo()
    :save => editor.save(path)
    :read_again => editor.read_again(path)
  }
}
