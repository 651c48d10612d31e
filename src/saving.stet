// The layout file, as it was last read or saved, and how moves are saved to it.
import file_changes { Snapshot }
import io
import tasks
import ./measures { Position }
import ./review { Layout }
import ./rewriting

// Saves of one file take turns, and the screen is frozen while this one waits.
const patience = 10s

// Each save starts from the text as `opened`, so a post that goes back gets its old spelling back.
pub type KnownFile { opened: Text, contents: Text, positions: List<Position> }

pub type Outcome =
  | saved(posts: Int)
  | nothing_to_save
  | changed  // Something else has changed the file, so it's left as it is.
  | refused(io.Error)
  | unconfirmed(io.Error)  // The file has the moves, but they may not survive a power cut.

// `layout` is the one that `text` gives.
pub fn KnownFile.new(text: Str, layout: Layout) -> KnownFile {
  KnownFile { opened: text, contents: text, positions: layout.positions() }
}

// How many posts aren't where the file has them.
pub fn KnownFile.unsaved(self, layout: Layout) -> Int {
  claim if @positions == layout.positions() { result == 0 }

  var count = 0
  for index, at in layout.positions() {
    if at != @positions[index] { count += 1 }
  }

  count
}

pub fn KnownFile.save(edit self, path: Path, layout: Layout) -> Outcome {
  // **It only writes the moves, and only over what it last read or saved.**
  claim never uses files except [files.read, Snapshot.replace_if_unchanged]
  claim before Snapshot.replace_if_unchanged(snapshot, _, data, _) {
    snapshot.bytes is some(bytes)
      and bytes == (old self).contents.bytes
      and (old self).positions != layout.positions()
      and any rewriting.with_positions(_, written) returned rewritten {
        written == layout and data == rewritten.bytes
      }
  }

  posts = @unsaved(layout)
  if posts == 0 { return :nothing_to_save }

  // Reading a named pipe again would wait for another writer.
  found = io.stat(path) catch e { return :refused(e) }
  if found is some(stat) and stat.kind is :pipe { return :refused(io.error(path, :not_file)) }

  text = rewriting.with_positions(@opened, layout)
  expected = Snapshot { bytes: copy @contents.bytes }
  var outcome = Outcome.saved(posts)
  tasks.limit_waits(patience, () => expected.replace_if_unchanged(path, text)) catch e {
    if e.reason is :changed { return :changed }

    // A disk can fail after the new file has taken the old one's place.
    now = io.read(path) catch _ { return :refused(e) }
    if now != text.bytes { return :refused(e) }
    outcome = :unconfirmed(e)
  }

  (@contents, @positions) = (text, layout.positions())
  outcome
}
