// The layout as the user has it now, the post that they're moving, and where they're looking.
import io
import ./clashes { ClashLog }
import ./focus { Focus }
import ./judgment { Margin, Post }
import ./layout_file { Problem }
import ./measures { Position }
import ./merging
import ./messages { Messages }
import ./plan { Plan }
import ./review { Layout }
import ./known_file { KnownFile }
import ./search

// `post` is as it was picked up, and `at` is where it is now. Any others there move with it.
// `margins` has each signal that they are or warn, by its index, with the margin that it had then.
pub data Hold { post: Post, at: Position, margins: Map<Int, Margin> }

// The posts at one position went to another, while this signal was selected.
data Move { from: Position, to: Position, signal: Size }

// This is copied for every key, so whatever is large is frozen.
pub type Editor {
  pub focus: Focus,
  pub readonly messages: Messages = Messages.new(),
  pub readonly plan: Frozen<Plan>,
  pub readonly held: Hold? = none,
  moves: List<Move> = [],
  file: Frozen<KnownFile>,
  // How many posts aren't where the file has them. Counting them for each frame would be slow.
  pub readonly unsaved: Int,
}
  claim @unsaved == @file.unsaved(@plan.reviewed.layout).size

  // **No clash is ever forgotten,** and they keep their order.
  claim every method {
    (old @messages.clashes.all).is_prefix_of(@messages.clashes.all)
  }

// `layout` is the one that `text` gives.
pub fn Editor.new(text: Str, take layout: Layout) -> Editor {
  file = Frozen.of(KnownFile.new(text, layout))
  plan = Frozen.of(Plan.new(layout))
  Editor {
    focus: Focus.new(plan.reviewed),
    unsaved: file.unsaved(plan.reviewed.layout).size,
    plan,
    file,
  }
}

// The selected signal's index along the line.
pub fn Editor.selected(self) -> Size { @focus.signal(@plan.reviewed) }

// What zooming keeps in its place on the screen.
pub fn Editor.anchor(self) -> Position {
  @held?.at else @plan.reviewed.layout.signals[@selected()].post.at
}

pub fn Editor.pick_up_signal(edit self) {
  @pick_up(@plan.reviewed.layout.signals[@selected()].post)
}

pub fn Editor.pick_up_warning(edit self) {
  if @plan.reviewed.layout.signals[@selected()].warning is some(first) {
    @pick_up(first)
  } else {
    @messages.say(:no_warning)
  }
}

fn Editor.pick_up(edit self, post: Post) {
  require @held is none

  var margins = Map<Int, Margin>()
  for index, signal in @plan.reviewed.layout.signals {
    if signal.depends_on(post.at) { margins[index] = @plan.reviewed.judgments[index].margin }
  }

  @held = Hold { post, at: post.at, margins }
  @focus.viewport.bring_into_view(post.at)
}

// Moves the held post by this many meters, or as far as it can go.
pub fn Editor.step(edit self, meters: Int) {
  at = @held?.at else return
  leeway = @plan.reviewed.layout.leeway(at)
  @carry_to((at + meters).clamp(leeway.first, leeway.last))
}

// Takes the held post to the nearest place where the selected signal is clear.
pub fn Editor.find_place(edit self) {
  at = @held?.at else return
  if review.verdict(@plan.reviewed.judgments[@selected()].margin) is :clear {
    @messages.say(:already_clear)
  } else if search.nearest_place(@plan.reviewed, @selected(), at) is some(place) {
    @carry_to(place)
  } else {
    @messages.say(:no_place)
  }
}

pub fn Editor.put_down(edit self) {
  hold = @held.take() else return
  if hold.at != hold.post.at {
    @moves.push(Move { from: hold.post.at, to: hold.at, signal: @selected() })
  }
}

pub fn Editor.put_back(edit self) {
  @carry_to(@held?.post.at else return)
  @held = none
}

pub fn Editor.undo(edit self) {
  require @held is none

  move = @moves.pop() else {
    @messages.say(:nothing_to_undo)
    return
  }

  @move_posts(move.to, move.from)
  rank = @plan.reviewed.order.find(move.signal) else panic("every signal has a rank")
  @focus.select(@plan.reviewed, rank)
}

pub fn Editor.save(edit self, path: Path) {
  var file = copy @file.value
  @messages.say(:save(file.save(path, @plan.reviewed.layout)))
  @update(@plan, Frozen.of(file))
}

// Takes everything from the file as it is now, except the unsaved moves.
pub fn Editor.read_again(edit self, path: Path) {
  require @held is none

  // **No unsaved move is lost without a word.** It's kept, or it's listed for the screen.
  claim every move in (old self).file.unsaved((old self).plan.reviewed.layout) {
    @plan.reviewed.layout.has_post(move)
      or (clashes.lists_as_dropped(@messages.clashes.to_show(), move)
        and @messages.awaits_drawing())
  }

  // **Nor is a position that was edited in the file.** It's taken, or it's listed for the screen.
  claim every post in @plan.reviewed.layout.posts() {
    filed = @file.positions.get(post.name)
    (old self).file.positions.get(post.name) == filed
      or post.at == filed
      or (clashes.lists_as_disagreement(@messages.clashes.to_show(), post, filed)
        and @messages.awaits_drawing())
  }

  claim (old self).messages.clashes.to_show().is_prefix_of(@messages.clashes.to_show())

  // **A file that can't be read changes nothing** but the notice.
  claim @messages.notice is some(:read_again | :unreadable(_) | :mistake(_))
  claim if @messages.notice is some(:read_again) {
    @moves.is_empty()
  } else {
    identical(self, Editor { ..old self, messages: @messages })
      and @messages.differs_only_in_notice(old @messages)
  }

  (file, filed) = KnownFile.read(path) catch e {
    match e {
      io.Error(error) => @messages.say(:unreadable(error))
      Problem(problem) => @messages.say(:mistake(problem))
    }

    return
  }

  moved = @file.unsaved(@plan.reviewed.layout)
  plan = Frozen.of(Plan.new(merging.merge(file.last_read, filed, moved)))
  found = clashes.find(moved, plan.reviewed.layout, @file.positions, file.positions)
  @focus.carry_over(@plan.reviewed, plan.reviewed)
  @update(plan, Frozen.of(file))
  @moves = []
  @messages.report(found)
  @messages.say(:read_again)
}

pub fn Editor.warn_of_unsaved(edit self) {
  @messages.say(:unsaved(@unsaved))
  @focus.is_help_open = false  // It would hide the warning.
}

pub fn Editor.dismiss_messages(edit self) { @messages.dismiss() }

pub fn Editor.time_messages(edit self) { @messages.keep_time(@focus.is_help_open) }

fn Editor.carry_to(edit self, to: Position) {
  hold = @held else panic("a post is held")
  @move_posts(hold.at, to)
  @held = Hold { ..hold, at: to }
  @focus.viewport.bring_into_view(to)
}

fn Editor.move_posts(edit self, from: Position, to: Position) {
  if from == to { return }

  selected = @selected()
  @update(Frozen.of(@plan.moved(from, to)), @file)
  @focus.follow(@plan.reviewed, selected)
}

fn Editor.update(edit self, take plan: Frozen<Plan>, take file: Frozen<KnownFile>) {
  @unsaved = file.unsaved(plan.reviewed.layout).size
  (@plan, @file) = (plan, file)
}
