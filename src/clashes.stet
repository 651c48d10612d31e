// A clash is an unsaved move that doesn't fit the file when that's read again. Either the move is
// dropped, or it's kept and disagrees with a position that was edited in the file.
import ./judgment { Post }
import ./measures { Position }
import ./review { Layout }

// Why a move can't be kept.
pub type Reason = post_gone | first_warning

pub type Outcome =
  | dropped(Reason)
  | disagrees(filed: Position)  // The move is kept, though the file has this new position.

pub data Clash { move: Post, outcome: Outcome }

pub spec fn lists_as_dropped(clashes: [Clash], move: Post) -> Bool {
  any clash in clashes { clash.move == move and clash.outcome is :dropped(_) }
}

pub spec fn lists_as_disagreement(clashes: [Clash], move: Post, filed: Position?) -> Bool {
  any clash in clashes {
    clash.move == move and clash.outcome is :disagrees(at) and at == filed
  }
}

// The dropped moves, and then the disagreements. `merged` is the layout with the moves that could
// be kept. `earlier` is where the file had each post, and `filed` is where it has them now.
pub fn find(
  moves: [Post],
  merged: Layout,
  earlier: Map<Text, Position>,
  filed: Map<Text, Position>,
) -> List<Clash> {
  // **Each move is kept or listed,** and so is each position that was edited in the file.
  claim every move in moves { merged.has_post(move) or lists_as_dropped(result, move) }
  claim every post in merged.posts() {
    at = filed.get(post.name)
    at == earlier.get(post.name) or at == post.at or lists_as_disagreement(result, post, at)
  }

  posts = merged.posts()
  kept = Set.of(posts)
  dropped = moves.filter(move => not kept.has(move)).map(move => {
    reason: Reason = if filed.has(move.name) { :first_warning } else { :post_gone }
    Clash { move, outcome: :dropped(reason) }
  })

  disagreements = posts.filter_map(post => {
    at = filed.get(post.name) else panic("no move adds a post")
    if at == post.at or at == earlier.get(post.name) { return none }
    Clash { move: post, outcome: :disagrees(at) }
  })

  dropped + disagreements
}

// The clashes of every R so far, earliest first. The screen has all but the first `dismissed`.
pub type ClashLog { pub readonly all: Frozen<List<Clash>>, dismissed: Size }
  claim @dismissed <= @all.size

pub fn ClashLog.new() -> ClashLog { ClashLog { all: Frozen.of([]), dismissed: 0 } }

pub fn ClashLog.add(edit self, found: [Clash]) {
  claim @to_show() == (old self).to_show() + found

  @all.edit_value(all => all.extend(found))
}

pub fn ClashLog.to_show(self) -> [Clash] { @all[@dismissed..] }

pub fn ClashLog.dismiss(edit self) { @dismissed = @all.size }
