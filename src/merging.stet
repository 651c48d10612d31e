// Carries unsaved moves over to the layout file as it is now. A move is a post's name and the
// position that the user has given it.
import ./judgment { Post, Signal }
import ./layout_file { PostRows }
import ./measures { Position }
import ./review { Layout }

// **The line and the trains are the file's, and so is each signal's first warning.**
spec fn is_like(layout: Layout, filed: Layout) -> Bool {
  layout.title == filed.title
    and identical(layout.track, filed.track)
    and identical(layout.trains, filed.trains)
    and first_warnings(layout.signals) == first_warnings(filed.signals)
}

// `filed` is the layout that `text` gives. Returns that, with as many of the moves as can be kept.
pub fn merge(text: Str, filed: Layout, moves: [Post]) -> Layout {
  claim is_like(result, filed)

  if moves.is_empty() { return filed }

  rows = PostRows.new(text)
  var layout = copy filed, kept = Map<Text, Position>(), waiting = batches(moves)
  loop {
    var refused = List<List<Post>>()
    for batch in waiting {
      if batch.all(move => kept.has(move.name)) { continue }

      var trial = copy kept
      for move in batch { trial[move.name] = move.at }
      if read_if_harmless(rows, filed, trial) is some((signals, distants)) {
        (layout, kept) = (Layout { ..layout, signals, distants }, trial)
      } else {
        refused.push(batch)
      }
    }

    if refused.size == waiting.size { return layout }

    // One move can make room for the one behind it, so the next round goes the other way.
    waiting = refused.reversed()
  }
}

// What to try keeping. Some moves can only be kept together, as when their posts share a position.
fn batches(moves: [Post]) -> List<List<Post>> {
  along = moves.sorted_by(move => move.at)
  [copy along] + along.group_by(move => move.at).values() + along.map(move => [move])
}

// The signals and the distants after some moves, unless a signal's first warning would change.
fn read_if_harmless(
  rows: PostRows,
  filed: Layout,
  moves: Map<Text, Position>,
) -> (List<Signal>, List<Post>)? {
  // The reader refuses a signal that's no longer beyond the warning that it names.
  (signals, distants) = rows.read_with(moves) catch _ { return none }
  if first_warnings(signals) == first_warnings(filed.signals) { (signals, distants) } else { none }
}

fn first_warnings(signals: [Signal]) -> Map<Text, Text?> {
  Map.of(signals, signal => (signal.post.name, signal.warning?.name))
}
