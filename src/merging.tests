import random
import ./clashes
import ./drafts
import ./sittings { level }

// The merged layout, and the names of the moves that are reported as dropped.
fn merge_and_report(text: Str, filed: Layout, moves: [Post]) -> (Layout, List<Text>) {
  (layout, positions) = (merge(text, filed, moves), filed.positions_by_name())
  (layout, clashes.find(moves, layout, positions, positions).map(clash => clash.move.name))
}

// Each post along the line, and then the dropped moves. Rows end with a semicolon here.
fn outcome(rows: Str, moves: [(Str, Position)]) -> Text {
  text = level + rows.replace(";", "\n")
  (layout, dropped) =
    merge_and_report(text, layout_file.parse(text), moves.map(((name, at)) => Post { name, at }))
  posts = layout.posts().sorted_by(post => post.at).map(post => "{post.name} {post.at}")
  "{posts.join(", ")}; dropped {dropped.join(" ")}"
}

test "a move is kept by its post's name, whatever position or kind the file now gives that" {
  row = each("distant,D,0", "distant,D,-50", "distant,D,100", "distant,D,999", "signal,D,0")
  expect outcome("{row};signal,S,1000", [("D", 100)]) == "D 100, S 1000; dropped "
}

test "a move is dropped if its post has gone, and the others are kept" {
  expect outcome("distant,E,0;signal,S,1000", [("S", 900), ("D", 100)]) == "E 0, S 900; dropped D"
}

test "a move is dropped if a new post would take over a first warning, or lose one" {
  at = each(100, 50)
  expect outcome("distant,D,0;distant,New,{at};signal,S,1000", [("D", 100), ("S", 900)])
    == if at == 100 { "D 100, New 100, S 900; dropped " } else { "D 0, New 50, S 900; dropped D" }
  expect outcome("distant,D,0;signal,New,{at};signal,S,1000", [("D", 100)])
    == "D 0, New {at}, S 1000; dropped D"
}

test "a move is dropped if a signal wouldn't be beyond the warning that it names" {
  at = each(900, 950)
  expect outcome("distant,D,{at};signal,S,1000,D", [("S", 900)]) == "D {at}, S 1000; dropped S"
}

test "a move is kept past another post, if no first warning changes" {
  expect outcome("distant,D,0;distant,New,50;signal,S,1000,D", [("D", 100)])
    == "New 50, D 100, S 1000; dropped "
}

const chain = "signal,A,0;signal,B,100;signal,C,200;signal,Y,5000;signal,Z,5100"

test "moves that make room for each other are kept, though another is dropped" {
  expect outcome(chain, [("A", 1000), ("B", 1100), ("C", 1200), ("Y", 5200)])
    == "A 1000, B 1100, C 1200, Y 5000, Z 5100; dropped Y"
  expect outcome(chain, [("A", -1000), ("B", -900), ("C", -800), ("Y", 5200)])
    == "A -1000, B -900, C -800, Y 5000, Z 5100; dropped Y"
}

test "a move that needed the room that a dropped one made is dropped too" {
  expect outcome("{chain};signal,New,300", [("A", 50), ("B", 250), ("C", 400)])
    == "A 50, B 100, C 200, New 300, Y 5000, Z 5100; dropped B C"
}

test "posts that share a position are kept together, or else one by one" {
  moves: List<(Str, Position)> = [("A", -50), ("B", -50), ("Y", 5200)]
  expect outcome("signal,A,0;signal,B,0;signal,Y,5000;signal,Z,5100", moves)
    == "A -50, B -50, Y 5000, Z 5100; dropped Y"
  expect outcome("signal,A,0;signal,B,1", moves) == "A -50, B 1; dropped B Y"
}

// The model edits the file as a person would. It's none if the file is then refused.
fn edited(file: Str, moves: [Post]) -> Layout? {
  var text = Text(file)
  for move in moves { text = drafts.with_post_at(text, move.name, move.at) }
  layout_file.parse(text) catch _ { return none }
}

fn may_keep(file: Str, moves: [Post]) -> Bool {
  layout = edited(file, moves) else return false
  layout_file.parse(file).signals.all(filed => {
    layout.signals.any(now => {
      now.post.name == filed.post.name and now.warning?.name == filed.warning?.name
    })
  })
}

test "the kept moves change no first warning, and no dropped one could have been kept" (seed: u64) {
  var rng = random.new(seed)
  draft = drafts.draft(seed)
  moves = (draft.layout.posts() + [Post { name: "Gone", at: 0 }]).filter_map(post => {
    if rng.below(3) == 0 { return none }
    Post { ..post, at: post.at + 100 * (rng.below(9) - 4) }
  })

  (layout, dropped) = merge_and_report(draft.file, draft.layout, moves)
  kept = moves.filter(move => not dropped.has(move.name))
  expect edited(draft.file, kept) == layout and may_keep(draft.file, kept)
  expect kept.all(move => move.name != "Gone")

  present = moves.filter(move => move.name != "Gone")
  if may_keep(draft.file, present) { expect kept == present }
  for move in present {
    if not kept.has(move) { expect not may_keep(draft.file, kept + [move]) }
  }
}
