// Random layouts for the other tests. They're short, and crowded with gaps, runaways and ties.
import random { Rng }
import ./braking { Track }
import ./gradients { Gradient, Gradients }
import ./judgment { Post, Signal }
import ./measures { Tenths, Thousandths, Train }
import ./review { Layout }
import ./speed_limits { Limit }

// `layout` is what `file` should be read as. It's worked out without the reader.
pub data Draft { file: Text, layout: Layout }

pub fn draft(seed: u64) -> Draft {
  var rng = random.new(seed)
  origin = rng.below(20_000) - 10_000
  trains = any_trains(edit rng)
  sections = any_gradients(edit rng, origin)
  limits = any_limits(edit rng, origin)
  posts = any_posts(edit rng, origin)

  var gradients = Gradients.new(), shuffled = copy sections
  for section in sections { gradients.push(section) }
  rng.shuffle(edit shuffled)
  file = interleave(edit rng, [
    ["title, Draft", "", "# limit, 0, 1, 1"],
    trains.map(t => "train, {t.name}, {t.length}, {t.top_speed}, {t.braking}, {t.delay}"),
    shuffled.map(section => "gradient,{section.from},{section.to},{section.slope}"),
    limits.map(limit => "Limit, {limit.from} , {limit.to}, {limit.speed},,"),
    posts.map(each => each.row()),
  ])

  along = posts.sorted_by(each => each.post.at)
  layout = Layout {
    title: "Draft",
    track: Track { gradients, limits },
    trains,
    signals: along
      .filter(each => not each.is_distant)
      .map(each => Signal { post: each.post, warning: each.first_warning(posts) }),
    distants: along.filter(each => each.is_distant).map(each => each.post),
  }

  Draft { file, layout }
}

// A draft's file, as its author would edit it to move the posts at one position.
pub fn with_posts_moved(file: Str, from: Int, to: Int) -> Text {
  file.split('\n')
    .map(row => {
      is_post = row.starts_with("signal") or row.starts_with("distant")
      if is_post { row.replace(", {from},", ", {to},") } else { Text(row) }
    })
    .join("\n")
}

// The same, to move one post by itself.
pub fn with_post_at(file: Str, name: Str, to: Int) -> Text {
  file.split('\n')
    .map(row => {
      if row.split(',').list() is [kind, post, _, warning] and post == " {name}" {
        "{kind},{post}, {to},{warning}"
      } else {
        Text(row)
      }
    })
    .join("\n")
}

fn any_trains(edit rng: Rng) -> List<Train> {
  var trains = List<Train>()
  for number in 0..=rng.below(4) {
    name = "Train{number}"
    if trains.last() is some(twin) and rng.below(4) == 0 {
      trains.push(Train { ..twin, name })
      continue
    }

    trains.push(Train {
      name,
      length: 1 + rng.below(300),
      top_speed: 20 + rng.below(80),
      braking: Thousandths.units(400 + rng.below(800)),
      delay: Tenths.units(rng.below(80)),
    })
  }

  trains
}

fn any_gradients(edit rng: Rng, origin: Int) -> List<Gradient> {
  var sections = List<Gradient>(), from = origin - 1000
  while from < origin + 3000 {
    to = from + 1 + rng.below(500)
    steepest = if rng.below(8) == 0 { 150_000 } else { 20_000 }
    slope = Thousandths.units(rng.below(steepest + 20_000) - steepest)
    if rng.below(14) > 0 { sections.push(Gradient { from, to, slope }) }
    from = to
  }

  sections
}

fn any_limits(edit rng: Rng, origin: Int) -> List<Limit> {
  var limits = List<Limit>()
  for _ in 0..rng.below(5) {
    from = origin + rng.below(3000)
    limits.push(Limit { from, to: from + 1 + rng.below(700), speed: 10 + rng.below(90) })
  }

  limits
}

// `named` is the first warning, if the row gives one.
data PostRow { post: Post, is_distant: Bool, named: Post? = none }

// Most are on a coarse grid, so that some share a position or a spacing.
fn any_posts(edit rng: Rng, origin: Int) -> List<PostRow> {
  var posts = List<PostRow>()
  for number in 0..=rng.below(8) {
    is_distant = number > 0 and rng.below(4) == 0
    at = origin + 200 * rng.below(15) + if rng.below(3) == 0 { rng.below(3) - 1 } else { 0 }
    posts.push(PostRow { post: Post { name: "P{number}", at }, is_distant })
  }

  all = posts.map(each => each.post)
  for edit each in posts {
    other = all[rng.below(all.size)]
    if not each.is_distant and other.at < each.post.at { each.named = other }
  }

  posts
}

fn PostRow.row(self) -> Text {
  kind = if @is_distant { "distant" } else { "signal" }
  "{kind}, {@post.name}, {@post.at}, {@named?.name else ""}"
}

fn PostRow.first_warning(self, posts: [PostRow]) -> Post? {
  var nearest: Post? = none
  for other in posts {
    is_nearer = other.post.at >= (nearest?.at else other.post.at)
    if other.post.at < @post.at and is_nearer { nearest = other.post }
  }

  @named else nearest
}

// Mixes the kinds of row, and keeps the order within each kind.
fn interleave(edit rng: Rng, kinds: [List<Text>]) -> Text {
  var turns = List<Int>(), written = List.filled(kinds.size, 0), file = ""
  for kind, rows in kinds { turns.grow_by(rows.size, kind) }
  rng.shuffle(edit turns)
  for kind in turns {
    file.add(kinds[kind][written[kind]])
    file.add(if rng.below(2) == 0 { "\n" } else { "\r\n" })
    written[kind] += 1
  }

  file
}
