// How distances and verdicts are put in words, and the color of each verdict.
import extra/tui { Color, Style }
import ./braking { Need }
import ./clashes { Clash, Reason }
import ./judgment { Margin }
import ./measures { Thousandths }
import ./messages { Notice }
import ./review { Review, Verdict }

pub const held_color: Color = :cyan
pub const held_mark = "◆"

pub table color(verdict: Verdict) -> Color {
  :runaway  => :magenta
  :too_late => :red
  :unknown  => :yellow
  :clear    => :green
}

pub fn margin_style(value: Margin) -> Style { Style { color: color(review.verdict(value)) } }

pub table label(verdict: Verdict) -> Str {
  :runaway  => "can't stop"
  :too_late => "too late"
  :unknown  => "unknown"
  :clear    => "clear"
}

pub fn meters(distance: Int) -> Text { "{distance.with_commas()} m" }

pub fn kilometers(position: Int) -> Text { "{Thousandths.units(position)} km" }

pub fn posts(count: Int) -> Text { count.with_noun("post", "posts") }

pub fn margin(value: Margin) -> Text {
  match value {
    :meters(spare) => if spare > 0 { "+{meters(spare)}" } else { meters(spare) }
    :unknown(at_most) => if at_most < 0 { "? ≤{meters(at_most)}" } else { "unknown" }
    :no_warning => "no warning"
    :runaway => "can't stop"
  }
}

pub fn need(value: Need) -> Text {
  match value.outcome {
    :stops => meters(value.meters)
    :unknown => "unknown"
    :runaway => "runaway"
  }
}

// The verdict on a signal, in a few words.
pub fn headline(reviewed: Review, index: Size) -> Text {
  post = reviewed.layout.signals[index].post
  judged = reviewed.judgments[index]
  train = reviewed.layout.trains[judged.train].name
  outcome = match judged.margin {
    :meters(spare) if spare < 0 => "TOO LATE by {meters(-spare)} for {train}"
    :meters(spare) => "clear by {meters(spare)} for {train}"
    :unknown(at_most) if at_most < 0 => "TOO LATE by {meters(-at_most)} or more for {train}"
    :unknown(_) => "margin unknown"
    :no_warning => "no warning, so no margin"
    :runaway => "{train} CAN'T STOP"
  }

  "{post.name} at {kilometers(post.at)}: {outcome}"
}

// The reason for that verdict.
pub fn explanation(reviewed: Review, index: Size) -> Text {
  signal = reviewed.layout.signals[index]
  judged = reviewed.judgments[index]
  if judged.margin is :runaway {
    return "The line falls too steeply for its brakes to hold it."
  }

  given = if signal.warning is some(first) {
    "{first.name} warns {meters(signal.approach().spacing)} before it."
  } else {
    "Nothing warns of it."
  }

  if judged.needs.all(each => each.outcome is :stops) {
    train = reviewed.layout.trains[judged.train].name
    return "{given} {train} needs the most room, {meters(judged.needs[judged.train].meters)}."
  }

  gap = reviewed.layout.track.gradients.gap_before(signal.post.at)
  stretch = if gap.from is some(from) { "from {kilometers(from)} to" } else { "before" }
  "{given} No gradient {stretch} {kilometers(gap.to)}."
}

pub fn notice(value: Notice, reviewed: Review, selected: Size) -> Text {
  name = reviewed.layout.signals[selected].post.name
  match value {
    :no_warning => "{name} has no warning to move."
    :already_clear => "{name} is already clear."
    :no_place => "No place within reach clears {name} and makes no verdict worse."
    :nothing_to_undo => "There's no move to undo."
    :unsaved(count) =>
      "{posts(count)} unsaved. Press q again to quit without saving, or any other key to stay."
    :save(:saved(count)) => "Saved, with {posts(count)} moved."
    :save(:nothing_to_save) => "There's nothing to save."
    :save(:changed) => "Not saved: the file has changed since it was read or last saved."
    :save(:refused(error)) => "Not saved: can't write {error.unquoted()}."
    :save(:unconfirmed(error)) => "Written, but it may not survive a power cut: {error.unquoted()}."
    :read_again => "Read the file again."
    :unreadable(error) => "Not read again: can't read {error.unquoted()}."
    :mistake(problem) => {
      place = if problem.line is some(line) { "line {line}: " } else { "" }
      "Not read again: {place}{problem.message}."
    }
  }
}

table why(reason: Reason) -> Str {
  :post_gone     => "the post has gone from the file"
  :first_warning => "it would change a first warning"
}

pub fn clash(value: Clash) -> Text {
  (name, at) = (value.move.name, kilometers(value.move.at))
  match value.outcome {
    :dropped(reason) => "{name}'s move to {at} was dropped, because {why(reason)}."
    :disagrees(filed) => "{name} stays at {at}, though the file now has {kilometers(filed)}."
  }
}

// A message for any dropped moves, and then one for any disagreements.
pub fn clash_messages(all: [Clash], width: Int) -> List<Text> {
  var dropped = List<Clash>(), disagreements = Map<Text, Clash>()
  for each in all {
    // If R was typed ahead, a post can have two disagreements. The latest is shown.
    if each.outcome is :dropped(_) {
      dropped.push(each)
    } else {
      disagreements[each.move.name] = each
    }
  }

  [
    summary(dropped, "were dropped", width),
    summary(disagreements.values(), "overrule the file's new positions", width),
  ].filter_map(message => message)
}

// Names the first post, and as many more as leave the whole message within this width.
fn summary(alike: [Clash], outcome: Str, width: Int) -> Text? {
  if alike.is_empty() { return none }
  if alike is [only] { return clash(only) }

  var shown = min(alike.size, max(width, 1))
  while shown > 1 and tui.display_width(list_posts(alike, outcome, shown)) > width { shown -= 1 }
  list_posts(alike, outcome, shown)
}

fn list_posts(alike: [Clash], outcome: Str, shown: Size) -> Text {
  names = alike[..shown].map(each => each.move.name)
  rest = if shown < alike.size { " and {alike.size - shown} more" } else { "" }
  "{alike.size} moves {outcome}: {names.join(", ")}{rest}."
}
