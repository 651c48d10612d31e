// Speed limits, and the speed that they leave a train of some length.
import ./measures { Position, Speed, Train }

// Limits may overlap, and then the lowest holds.
pub data Limit { from: Position, to: Position, speed: Speed } where from < to

// A speed that's permitted wherever the train's head is, from `since` to the place asked about.
pub data Permitted { speed: Speed, since: Int }

// A limit holds from when the head reaches it until the tail has cleared it.
pub spec fn holds(limit: Limit, train: Train, head: Int) -> Bool {
  head >= limit.from and head - train.length < limit.to
}

// The highest speed that breaks neither a limit nor the train's top speed.
pub spec fn permitted_speed(limits: [Limit], train: Train, head: Int) -> Int {
  claim 1 <= result <= train.top_speed
  claim every limit in limits {
    if holds(limit, train, head) { result <= limit.speed }
  }

  claim result == train.top_speed
    or any limit in limits { holds(limit, train, head) and result == limit.speed }

  last = limits.last() else return train.top_speed
  others = permitted_speed(limits[..limits.size - 1], train, head)
  if holds(last, train, head) { min(others, last.speed) } else { others }
}

// Also says how far back that speed holds, so that a walk along the line seldom has to ask again.
pub fn permitted_at(limits: [Limit], train: Train, head: Int) -> Permitted {
  claim result.since <= head
  claim every earlier in result.since..=head {
    result.speed == permitted_speed(limits, train, earlier)
  }

  var speed = train.top_speed, since = Int.min_value()
  for limit in limits {
    cleared = limit.to + train.length
    if cleared <= head {
      since = max(since, cleared)
    } else if limit.from <= head {
      since = max(since, limit.from)
      speed = min(speed, limit.speed)
    }
  }

  Permitted { speed, since }
}

// How far back a Lookout sees at a time, in meters. It's about as long as an approach.
const lookout_meters = 2000

// Gives a train's permitted speed on a walk back along the line. It keeps the limits that are
// nearby, so that it needn't go through all of them at each change of speed.
pub type Lookout {
  pub readonly limits: [Limit],
  pub readonly train: read Train,
  nearby: List<Limit>,
  from: Int,
  to: Int,
}
  claim every head in @from..@to {
    permitted_speed(@nearby, @train, head) == permitted_speed(@limits, @train, head)
  }

pub fn Lookout.new(limits: [Limit], train: Train) -> Lookout {
  Lookout { limits, train, nearby: [], from: 0, to: 0 }
}

pub fn Lookout.permitted_at(edit self, head: Int) -> Permitted {
  claim result.since <= head
  claim every earlier in result.since..=head {
    result.speed == permitted_speed(@limits, @train, earlier)
  }

  if not (@from <= head < @to) {
    (@from, @to) = (head - lookout_meters, head + 1)
    @nearby = holding_between(@limits, @train, @from, @to)
  }

  found = permitted_at(@nearby, @train, head)
  Permitted { ..found, since: max(found.since, @from) }
}

fn holding_between(limits: [Limit], train: Train, from: Int, to: Int) -> List<Limit> {
  claim every head in from..to {
    permitted_speed(result, train, head) == permitted_speed(limits, train, head)
  }

  limits.filter(limit => limit.from < to and limit.to + train.length > from)
}
