// On random layouts, random keys do what the rules for moving say. The model edits the file's text
// as a person would, and opens it again after each key. Someone edits the file on the disk too.
import io
import random { Rng }
import system { FakeDisk }
import ./drafts
import ./judgment { Post }
import ./layout_file
import ./review { Review, Verdict }
import ./screens { kilometers, short_margin }
import ./sittings { Sitting, sit_at_disk }

table Key   | typed: Str | meters: Int {
  signal    | "m"        | 0
  warning   | "M"        | 0
  far_back  | "<"        | -100
  back      | "\x1b[D"   | -10
  just_back | ","        | -1
  just_on   | "."        | 1
  on        | "\x1b[C"   | 10
  far_on    | ">"        | 100
  find      | "f"        | 0
  enter     | "\r"       | 0
  escape    | "\x1b"     | 0
  undo      | "u"        | 0
  save      | "s"        | 0
  next      | "n"        | 0
  zoom_in   | "+"        | 0
  zoom_out  | "-"        | 0
  route     | "r"        | 0
  train     | "t"        | 0
  read      | "R"        | 0
}

type Keys = List<Key> where it.size <= 30

// The file's text with every move so far, and the selected signal's index.
data Version { file: Text, selected: Int }

// `held` is where the held post is, and `earlier` ends with the version that it was picked up in.
// `saved` is the file as it was last read or saved, and `first` is as far back as undoing goes.
data Model {
  now: Version,
  saved: Text,
  on_disk: Text,
  first: Text,
  held: Int? = none,
  earlier: List<Version> = [],
}

fn review_of(file: Str) -> Review { Review.new(layout_file.parse(file)) }

fn Model.new(file: Str) -> Model {
  Model {
    now: Version { file, selected: review_of(file).order[0] },
    saved: file,
    on_disk: file,
    first: file,
  }
}

fn Model.put_down(edit self) {
  if @held.take() is not none and @earlier.last()?.file == @now.file { _ = @earlier.pop() }
}

fn Model.carry(edit self, from: Int, to: Int) {
  (@now.file, @held) = (drafts.with_posts_moved(@now.file, from, to), to)
}

// Every unsaved move is made again in the file as it is now, unless the screen said otherwise.
fn Model.read(edit self, dropped: [Text]) {
  _ = layout_file.parse(@on_disk) catch _ { return }
  (before, filed) = (review_of(@now.file).layout, review_of(@saved).layout.posts())
  moves = before.posts().filter(post => not filed.has(post))
  kept = moves.filter(move => not dropped.has(move.name))
  var file = copy @on_disk
  for move in kept { file = drafts.with_post_at(file, move.name, move.at) }

  after = review_of(file)
  expect kept.size + dropped.size == moves.size and kept.all(move => after.layout.posts().has(move))
  name = before.signals[@now.selected].post.name
  selected = after.layout.signals.find_where(signal => signal.post.name == name) else after.order[0]
  (@now, @saved, @first, @earlier) = (Version { file, selected }, @on_disk, file, [])
}

// `found` is where the program has the held post afterward, and `dropped` the moves that it says it
// couldn't keep. search.tests and merging.tests check those choices.
fn Model.press(edit self, key: Key, found: Int?, dropped: [Text]) {
  reviewed = review_of(@now.file)
  signal = reviewed.layout.signals[@now.selected]
  if key is :signal | :warning | :enter | :undo | :save | :next | :read { @put_down() }

  match (key, @held) {
    (:signal | :warning, _) => {
      @held = if key is :signal { signal.post.at } else { signal.warning?.at }
      if @held is not none { @earlier.push(@now) }
    }
    (:find, some(from)) => @carry(from, found else panic("it stays held"))
    (:escape, some(_)) | (:undo, _) => (@now, @held) = (@earlier.pop() else @now, none)
    (:save, _) => if @on_disk == @saved { (@saved, @on_disk) = (@now.file, @now.file) }
    (:read, _) => @read(dropped)
    (:next, _) => {
      rank = reviewed.order.find(@now.selected) else panic("every signal has a rank")
      @now.selected = reviewed.order.get(rank + 1) else reviewed.order[0]
    }
    (_, some(from)) => {
      var to = from
      for _ in 0..key.meters.abs() {
        if not reviewed.layout.positions().has(to + key.meters.sign()) { to += key.meters.sign() }
      }

      @carry(from, to)
    }
    else => {}
  }
}

fn check(user: Sitting, model: Model) {
  reviewed = review_of(model.now.file)
  expect user.editor.plan.reviewed == reviewed and user.editor.selected() == model.now.selected
  expect io.read_text("line.csv") == model.on_disk

  saved = model.saved.lines()
  unsaved = model.now.file.lines().count(line => not saved.has(line))
  title = reviewed.layout.title
  expect user.shows("{title} {unsaved.with_noun("post", "posts")} unsaved") == (unsaved > 0)
  expect user.shows("unsaved") == (unsaved > 0)

  track = user.screen.lines().first_where(line => line.contains("◆") and not line.contains("km"))
  expect user.editor.held?.at == model.held and (track is none) == (model.held is none)
  if model.held is some(at) and model.earlier.last() is some(then) {
    check_margins(user, review_of(then.file), reviewed, at)
  }
}

// The worst of the signals at the post, or warned from it, are listed. The rest are counted.
fn check_margins(user: Sitting, then: Review, now: Review, at: Int) {
  entries = now.order.filter_map(index => {
    signal = now.layout.signals[index]
    if signal.post.at != at and signal.warning?.at != at { return none }

    (old_margin, margin) = (then.judgments[index].margin, now.judgments[index].margin)
    "{signal.post.name} {short_margin(old_margin)} → {short_margin(margin)}"
  })

  listed = user.screen.count(" → ")
  rest = if listed < entries.size { " and {entries.size - listed} more" } else { "" }
  expect listed >= min(entries.size, 3) and user.shows(entries[..listed].join(" ") + rest)
}

fn verdicts(file: Str) -> List<Verdict> {
  review_of(file).judgments.map(judged => review.verdict(judged.margin))
}

test "after each key, the screen and the file are what editing and reopening would give" (
  seed: u64,
  keys: Keys,
) with Fs, Disk, FileInfo, FileControl = FakeDisk.new() {
  set_time_limit(120s)
  file = drafts.draft(seed).file
  var user = sit_at_disk(file)
  var model = Model.new(file)
  for key in [Key.signal] + keys {
    before = verdicts(model.now.file)
    user.press(key.typed)
    model.press(key, user.editor.held?.at, [])
    check(user, model)

    // The verdicts are declared from the worst to the best.
    for i, after in verdicts(model.now.file) {
      if key is :find { expect Int(after) >= Int(before[i]) }
    }
  }

  // Undoing goes back no further than the latest R.
  user.press("{"u".repeat(keys.size + 1)}s")
  expect io.read_text("line.csv") == model.first
}

// Removes rows, moves posts or adds one. That may well be a mistake.
fn edited(file: Str, edit rng: Rng, near: Post) -> Text {
  at = near.at + 50 * (rng.below(9) - 4)
  rows = file.split('\n').list()
  match rng.below(6) {
    0 => rows.filter(row => not row.contains(" {near.name},")).join("\n")
    1 => rows.filter(_ => rng.below(20) > 0).join("\n")
    2 => drafts.with_post_at(file, near.name, at)
    3 => "{file}\nsignal, N{rng.below(99)}, {at}, \n"
    4 => {
      var shifted = Text(file)
      for post in layout_file.parse(file).posts() {
        shifted = drafts.with_post_at(shifted, post.name, post.at + 1)
      }

      shifted
    }
    else => "{file}\ndistant, N{rng.below(99)}, {at}, \n"
  }
}

// All that the user needs to make a dropped move again, once they've mended the file.
fn dropped_line(move: Post, file: Str) -> Text {
  is_there = layout_file.parse(file).posts().any(post => post.name == move.name)
  reason = if is_there {
    "it would change a first warning"
  } else {
    "the post has gone from the file"
  }

  "{move.name}'s move to {kilometers(move.at)} was dropped, because {reason}."
}

// After R, a position that was edited in the file is either on the screen or in a disagreement.
// `known` is the file as it was last read or saved before that.
fn check_edits(user: Sitting, known: Str, file: Str) {
  before = layout_file.parse(known).posts()
  lost = layout_file.parse(file).posts().filter(post => {
    is_edited = before.any(was => was.name == post.name and was.at != post.at)
    is_edited and user.position(post.name) != post.at
  })

  expect user.shows("stays at") == (lost.size == 1) and user.shows("overrule") == (lost.size > 1)
  if lost is [only] {
    (kept, filed) = (kilometers(user.position(only.name)), kilometers(only.at))
    expect user.shows("{only.name} stays at {kept}, though the file now has {filed}.")
  } else if user.screen.lines().first_where(line => line.contains("overrule")) is some(said) {
    expect said.starts_with("{lost.size} moves") and lost.all(post => said.contains(post.name))
  }
}

test "R loses no move or edit without naming it, however the file is edited between the keys" (
  seed: u64,
  keys: Keys,
) with Fs, Disk, FileInfo, FileControl = FakeDisk.new() {
  set_time_limit(120s)
  file = drafts.draft(seed).file
  var user = sit_at_disk(file), model = Model.new(file), rng = random.new(seed)
  for round in keys.chunks(6) {
    for key in [Key.next, Key.signal, Key.far_on] + round + [Key.read, Key.save] {
      if key is :read or rng.below(12) == 0 {
        near = review_of(model.now.file).layout.signals[model.now.selected].post
        model.on_disk = edited(model.saved, edit rng, near)
        io.save("line.csv", model.on_disk)
      }

      (before, known) = (layout_file.parse(model.now.file).posts(), copy model.saved)
      user.press(key.typed)
      dropped = user.editor.messages.clashes.to_show()
        .filter(clash => clash.outcome is :dropped(_))
        .map(clash => clash.move.name)
      model.press(key, user.editor.held?.at, dropped)
      check(user, model)
      if not dropped.is_empty() {
        said = user.screen.lines().first_where(line => line.contains("dropped")) else ""
        expect key is :read and dropped.all(name => said.contains(name))
        if before.filter(post => dropped.has(post.name)) is [only] {
          expect user.shows(dropped_line(only, model.on_disk))
        }
      }

      if key is :read {
        check_edits(user, known, model.saved)
        user.look()
      }
    }
  }
}
