// The verdict on one signal, from all the trains that approach it.
import ./braking { Approach, Need, Track }
import ./measures { Position, Train }
import ./physics

pub type Trains = List<Train> where it.size > 0

// A signal or a distant signal, by the side of the line.
pub data Post { name: Text, at: Position }

pub data Signal { post: Post, warning: Post? }
  where if warning is some(first) { first.at < post.at } else { true }

pub fn Signal.approach(self) -> Approach {
  claim result.signal == @post.at
  claim result.spacing == if @warning is some(first) { @post.at - first.at } else { 0 }

  Approach {
    signal: @post.at,
    spacing: if @warning is some(first) { @post.at - first.at } else { 0 },
  }
}

// Whether the signal or its first warning is at this position.
pub fn Signal.depends_on(self, at: Position) -> Bool { @post.at == at or @warning?.at == at }

pub spec fn is_moved_post(before: Post, after: Post, from: Int, to: Int) -> Bool {
  after.name == before.name and after.at == if before.at == from { to } else { before.at }
}

pub spec fn is_moved_signal(before: Signal, after: Signal, from: Int, to: Int) -> Bool {
  is_moved_post(before.post, after.post, from, to)
    and if before.warning is some(first) {
      after.warning is some(now) and is_moved_post(first, now, from, to)
    } else {
      after.warning is none
    }
}

// This post, once every post at one position has moved to another.
pub fn Post.moved(self, from: Position, to: Position) -> Post {
  Post { name: @name, at: if @at == from { to } else { @at } }
}

pub fn Signal.moved(self, from: Position, to: Position) -> Signal {
  claim is_moved_signal(self, result, from, to)

  Signal { post: @post.moved(from, to), warning: @warning.map(first => first.moved(from, to)) }
}

pub type Margin =
  // How much earlier the warning is than it has to be. It's negative if it's too late.
  | meters(Int)
  | unknown(at_most: Int)  // A gradient is missing, but the rest of the line sets a bound.
  | no_warning
  | runaway

// `needs` has an entry for each train, and `train` is the index of the one that needs the most.
pub data Judgment { needs: List<Need>, train: Size, margin: Margin } where train < needs.size

// The margin that one train has by itself.
pub fn margin_for(signal: Signal, need: Need) -> Margin {
  claim (result is :runaway) == (need.outcome is :runaway)
  claim (result is :no_warning) == (signal.warning is none and need.outcome is not :runaway)
  claim (result is :meters(_)) == (signal.warning is not none and need.outcome is :stops)
  claim if result is :meters(meters) | :unknown(meters) {
    meters == signal.approach().spacing - need.meters
  }

  spare = signal.approach().spacing - need.meters
  match need.outcome {
    :runaway => :runaway
    _ if signal.warning is none => :no_warning
    :unknown => :unknown(spare)
    :stops => :meters(spare)
  }
}

// A runaway needs more than any distance, and the same as another runaway.
spec fn needs_more(first: Need, second: Need) -> Bool {
  second.outcome is not :runaway and (first.outcome is :runaway or first.meters > second.meters)
}

// The trains' indexes, from the one that needs the most room. Ties keep the order of the file.
pub fn by_most_room(needs: [Need]) -> List<Int> {
  claim result.size == needs.size and is_permutation(result, range_list(0, needs.size))
  claim every train in result { 0 <= train < needs.size }
  claim every i in 0..result.size {
    every j in i + 1..result.size {
      needs_more(needs[result[i]], needs[result[j]])
        or (not needs_more(needs[result[j]], needs[result[i]]) and result[i] < result[j])
    }
  }

  var order = List.filled_by(needs.size, i => i)
  order.sort_by(i => if needs[i].outcome is :runaway { (0, 0) } else { (1, -needs[i].meters) })
  order
}

// Whether the signal's margin is what its trains' needs come to.
pub spec fn Judgment.follows_needs(self, signal: Signal) -> Bool {
  (@margin is :runaway) == (any need in @needs { need.outcome is :runaway })
    and (@margin is :no_warning) == (signal.warning is none and @margin is not :runaway)
    and (@margin is :meters(_))
      == (signal.warning is not none and every need in @needs { need.outcome is :stops })
    and if @margin is :meters(spare) | :unknown(spare) and signal.warning is some(first) {
      spare == signal.post.at - first.at - @needs[@train].meters
        and every need in @needs { need.meters <= @needs[@train].meters }
    } else {
      true
    }
}

pub fn judge(track: Track, trains: Trains, signal: Signal) -> Judgment {
  spec approach = signal.approach()
  spec named = result.needs[result.train]
  claim result.needs.size == trains.size and result.follows_needs(signal)
  claim every i, train in trains { braking.is_need(result.needs[i], track, train, approach) }

  // **The most room.** A runaway needs more than any distance.
  claim (result.margin is :runaway) == any need in result.needs { need.outcome is :runaway }
  claim if result.margin is :runaway {
    named.outcome is :runaway
  } else {
    every need in result.needs { need.meters <= named.meters }
  }

  // Of trains that need the same room, the first is named.
  claim every earlier in result.needs[..result.train] { needs_more(named, earlier) }

  claim (result.margin is :meters(_))
    == (signal.warning is not none and every need in result.needs { need.outcome is :stops })
  claim (result.margin is :no_warning) == (signal.warning is none and result.margin is not :runaway)
  claim if result.margin is :meters(spare) | :unknown(spare) {
    spare == approach.spacing - named.meters
  }

  // **No false comfort.** A signal that's clear stops every train, over gradients that are all
  // given.
  claim if result.margin is :meters(spare) and spare >= 0 {
    every train in trains {
      physics.is_surveyed(track.gradients, train, approach.signal, approach.spacing)
        and braking.is_in_time(track, train, approach.signal, approach.spacing)
        and not braking.shows_runaway(track, train, approach.signal, approach.spacing)
    }
  }

  // **No danger hidden by a gap.** What the gradients that are given show is never just unknown.
  claim every train in trains {
    if braking.shows_runaway(track, train, approach.signal, approach.spacing) {
      result.margin is :runaway
    }
  }

  claim every train in trains {
    if signal.warning is not none
        and physics.is_surveyed(track.gradients, train, approach.signal, approach.spacing)
        and not braking.is_in_time(track, train, approach.signal, approach.spacing) {
      result.margin is :runaway or (result.margin is :meters(spare) | :unknown(spare) and spare < 0)
    }
  }

  // **No false alarm.** A signal that stops every train is clear. If the warning is called too
  // late, the train that's named overruns, over gradients that are all given.
  claim if signal.warning is not none and every train in trains {
    physics.is_surveyed(track.gradients, train, approach.signal, approach.spacing)
      and braking.is_in_time(track, train, approach.signal, approach.spacing)
      and not braking.shows_runaway(track, train, approach.signal, approach.spacing)
  } {
    result.margin is :meters(spare) and spare >= 0
  }

  claim if result.margin is :meters(spare) | :unknown(spare) and spare < 0 {
    physics.is_surveyed(track.gradients, trains[result.train], approach.signal, approach.spacing)
      and not braking.is_in_time(track, trains[result.train], approach.signal, approach.spacing)
  }

  needs = trains.map(train => braking.room_needed(track, train, signal.approach()))
  train = by_most_room(needs)[0]

  // A train whose need is unknown might need more than this one.
  var margin = margin_for(signal, needs[train])
  if margin is :meters(spare) and needs.any(need => need.outcome is :unknown) {
    margin = :unknown(spare)
  }

  Judgment { needs, train, margin }
}
