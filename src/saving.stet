// The layout file, as it was last read or saved, how moves are saved to it, and reading it again.
import file_changes { Snapshot }
import io
import tasks
import ./judgment { Post }
import ./layout_file
import ./measures { Position }
import ./merging { Clash, Merged }
import ./review { Layout }
import ./rewriting

// The screen is frozen while a read waits for the disk, or a save for another of the same file.
const patience = 10s

// Each save starts from the text as `opened`, so a post that goes back gets its old spelling back.
// `positions` says where the file has each post, in the order of the layout on the screen.
pub type KnownFile { opened: Text, contents: Text, positions: List<Position> }

pub type Outcome =
  | saved(posts: Int)
  | nothing_to_save
  | changed  // Something else has changed the file, so it's left as it is.
  | refused(io.Error)
  | unconfirmed(io.Error)  // The file has the moves, but they may not survive a power cut.

// `layout` is the one that `text` gives.
pub fn KnownFile.new(text: Str, layout: Layout) -> KnownFile {
  KnownFile { opened: text, contents: text, positions: layout.positions() }
}

// How many posts aren't where the file has them.
pub fn KnownFile.unsaved(self, layout: Layout) -> Int {
  claim if @positions == layout.positions() { result == 0 }

  var count = 0
  for index, at in layout.positions() {
    if at != @positions[index] { count += 1 }
  }

  count
}

// The posts that aren't where the file has them.
pub fn KnownFile.moved_posts(self, layout: Layout) -> List<Post> {
  claim every index, post in layout.posts() { @positions.get(index) == post.at or result.has(post) }
  claim every post in result { layout.posts().has(post) }

  var moved = List<Post>()
  for index, post in layout.posts() {
    if post.at != @positions[index] { moved.push(post) }
  }

  moved
}

// The layout's posts, each where the file has it.
pub fn KnownFile.posts(self, layout: Layout) -> List<Post> {
  posts = layout.posts()
  List.filled_by(posts.size, index => Post { name: posts[index].name, at: @positions[index] })
}

// The moves that win over a position which the file didn't have `earlier`.
pub fn KnownFile.overruled(self, layout: Layout, earlier: [Post]) -> List<Clash> {
  claim every filed in @posts(layout) {
    earlier.has(filed) or layout.posts().has(filed) or merging.lists_as_overruled(result, filed)
  }

  (posts, unedited) = (layout.posts(), Set.of(earlier))
  var clashes = List<Clash>()
  for index, filed in @posts(layout) {
    if filed != posts[index] and not unedited.has(filed) {
      clashes.push(Clash { move: posts[index], outcome: :overrules(filed.at) })
    }
  }

  clashes
}

// The file as it is now, and its layout with these moves.
pub fn read_again(path: Path, moves: [Post]) -> (KnownFile, Merged) {
  claim if succeeds { result.1.accounts_for(moves) }

  // A pipe or a terminal would wait for more to be written.
  if io.stat(path)?.kind is some(:pipe | :char_device) { fail io.error(path, :not_file) }

  bytes = tasks.limit_waits(patience, () => io.read(path))
  text = layout_file.decode(bytes)
  filed = layout_file.parse(text)
  merged = merging.merge(text, filed, moves)

  // A kept move may have passed other posts, so they're matched by name.
  places = Map.of(filed.posts(), post => (post.name, post.at))
  positions =
    merged.layout.posts().map(post => places.get(post.name) else panic("no move adds a post"))
  (KnownFile { opened: text, contents: text, positions }, merged)
}

pub fn KnownFile.save(edit self, path: Path, layout: Layout) -> Outcome {
  // **It only writes the moves, and only over what it last read or saved.**
  claim never uses files except [files.read, Snapshot.replace_if_unchanged]
  claim before Snapshot.replace_if_unchanged(snapshot, _, data, _) {
    snapshot.bytes is some(bytes)
      and bytes == (old self).contents.bytes
      and (old self).positions != layout.positions()
      and any rewriting.with_positions(_, written) returned rewritten {
        written == layout and data == rewritten.bytes
      }
  }

  posts = @unsaved(layout)
  if posts == 0 { return :nothing_to_save }

  // Reading a named pipe again would wait for another writer.
  found = io.stat(path) catch e { return :refused(e) }
  if found is some(stat) and stat.kind is :pipe { return :refused(io.error(path, :not_file)) }

  text = rewriting.with_positions(@opened, layout)
  expected = Snapshot { bytes: copy @contents.bytes }
  var outcome = Outcome.saved(posts)
  tasks.limit_waits(patience, () => expected.replace_if_unchanged(path, text)) catch e {
    if e.reason is :changed { return :changed }

    // A disk can fail after the new file has taken the old one's place.
    now = io.read(path) catch _ { return :refused(e) }
    if now != text.bytes { return :refused(e) }
    outcome = :unconfirmed(e)
  }

  (@contents, @positions) = (text, layout.positions())
  outcome
}
