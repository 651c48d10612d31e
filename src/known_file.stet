// The layout file on the disk: what it's known to hold, reading it again, and saving moves to it.
import file_changes { Snapshot }
import io
import tasks
import ./judgment { Post }
import ./layout_file
import ./measures { Position }
import ./review { Layout }
import ./rewriting

// The screen is frozen while a read waits for the disk, or a save for another of the same file.
const patience = 10s

pub type KnownFile {
  // Each save starts from this, so a post that goes back gets its old spelling back.
  pub readonly last_read: Text,
  // What the file holds after any saves since, and where that has each post, by name.
  contents: Text,
  pub readonly positions: Map<Text, Position>,
}

pub type SaveOutcome =
  | saved(posts: Int)
  | nothing_to_save
  | changed  // Something else has changed the file, so it's left as it is.
  | refused(io.Error)
  | unconfirmed(io.Error)  // The file has the moves, but they may not survive a power cut.

// `layout` is the one that `text` gives.
pub fn KnownFile.new(text: Str, layout: Layout) -> KnownFile {
  KnownFile { last_read: text, contents: text, positions: layout.positions_by_name() }
}

// The posts that aren't where the file has them.
pub fn KnownFile.unsaved(self, layout: Layout) -> List<Post> {
  claim every post in layout.posts() { @positions.get(post.name) == post.at or result.has(post) }
  claim every post in result {
    layout.has_post(post) and @positions.get(post.name) != post.at
  }

  layout.posts_where(post => @positions.get(post.name) != post.at)
}

// The file as it is now, and the layout that it gives.
pub fn KnownFile.read(path: Path) -> (KnownFile, Layout) {
  // A pipe or a terminal would wait for more to be written.
  if io.stat(path)?.kind is some(:pipe | :char_device) { fail io.error(path, :not_file) }

  bytes = tasks.limit_waits(patience, () => io.read(path))
  text = layout_file.decode(bytes)
  layout = layout_file.parse(text)
  (KnownFile.new(text, layout), layout)
}

pub fn KnownFile.save(edit self, path: Path, layout: Layout) -> SaveOutcome {
  // **It only writes the moves, and only over what it last read or saved.**
  claim never uses files except [files.read, Snapshot.replace_if_unchanged]
  claim before Snapshot.replace_if_unchanged(snapshot, _, data, _) {
    snapshot.bytes is some(bytes)
      and bytes == (old self).contents.bytes
      and (any post: Post {
        layout.has_post(post) and (old self).positions.get(post.name) != post.at
      })
      and any rewriting.with_positions(_, written) returned rewritten {
        written == layout and data == rewritten.bytes
      }
  }

  moves = @unsaved(layout)
  if moves.is_empty() { return :nothing_to_save }

  // Reading a named pipe again would wait for another writer.
  found = io.stat(path) catch e { return :refused(e) }
  if found is some(stat) and stat.kind is :pipe { return :refused(io.error(path, :not_file)) }

  text = rewriting.with_positions(@last_read, layout)
  expected = Snapshot { bytes: copy @contents.bytes }
  var outcome = SaveOutcome.saved(moves.size)
  tasks.limit_waits(patience, () => expected.replace_if_unchanged(path, text)) catch e {
    if e.reason is :changed { return :changed }

    // A disk can fail after the new file has taken the old one's place.
    now = io.read(path) catch _ { return :refused(e) }
    if now != text.bytes { return :refused(e) }
    outcome = :unconfirmed(e)
  }

  @contents = text
  for move in moves { @positions[move.name] = move.at }
  outcome
}
