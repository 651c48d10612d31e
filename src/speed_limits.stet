// Speed limits, and the speed that they leave a train of some length.
import ./measures { Position, Speed, Train }

// Limits may overlap, and then the lowest holds.
pub data Limit { from: Position, to: Position, speed: Speed } where from < to

// A speed that's permitted wherever the train's head is, from `since` to the place asked about.
pub data Permitted { speed: Speed, since: Int }

// A limit holds from when the head reaches it until the tail has cleared it.
pub spec fn holds(limit: Limit, train: Train, head: Int) -> Bool {
  head >= limit.from and head - train.length < limit.to
}

// The highest speed that breaks neither a limit nor the train's top speed.
pub spec fn permitted_speed(limits: [Limit], train: Train, head: Int) -> Int {
  claim 1 <= result <= train.top_speed
  claim every limit in limits {
    if holds(limit, train, head) { result <= limit.speed }
  }

  claim result == train.top_speed
    or any limit in limits { holds(limit, train, head) and result == limit.speed }

  last = limits.last() else return train.top_speed
  others = permitted_speed(limits[..limits.size - 1], train, head)
  if holds(last, train, head) { min(others, last.speed) } else { others }
}

// Also says how far back that speed holds, so that a walk along the line seldom has to ask again.
pub fn permitted_at(limits: [Limit], train: Train, head: Int) -> Permitted {
  claim result.since <= head
  claim every earlier in result.since..=head {
    result.speed == permitted_speed(limits, train, earlier)
  }

  var speed = train.top_speed, since = Int.min_value()
  for limit in limits {
    cleared = limit.to + train.length
    if cleared <= head {
      since = max(since, cleared)
    } else if limit.from <= head {
      since = max(since, limit.from)
      speed = min(speed, limit.speed)
    }
  }

  Permitted { speed, since }
}
