// A list of numbers that grows at its end, and can quickly find the lowest from any index on.

// `lows` has the index of each value that's below all the later ones.
pub type Series { pub readonly values: List<Int>, lows: List<Int> }
  claim @lows.size > 0 and @lows[@lows.size - 1] == @values.size - 1
  claim are_lows_of(@values, @lows)

// They're in order, and each is the lowest of all the values after the one before it.
spec fn are_lows_of(values: [Int], lows: [Int]) -> Bool {
  (every low in lows { 0 <= low < values.size })
    and (every i in 0..lows.size {
      every j in i + 1..lows.size { lows[i] < lows[j] }
    })
    and every place, low in lows {
      every index in start_of(lows, place)..values.size { values[low] <= values[index] }
    }
}

spec fn start_of(lows: [Int], place: Int) -> Int {
  if lows.get(place - 1) is some(low) { low + 1 } else { 0 }
}

pub fn Series.new(first: Int) -> Series {
  claim result.values == [first]

  Series { values: [first], lows: [0] }
}

pub fn Series.push(edit self, value: Int) {
  claim @values == old @values + [value]

  while @lows.last() is some(low) and @values[low] >= value { _ = @lows.pop() }

  @lows.push(@values.size)
  @values.push(value)
}

pub fn Series.lowest_from(self, start: Int) -> Int {
  require 0 <= start < @values.size

  claim every index in start..@values.size { result <= @values[index] }
  claim any index in start..@values.size { result == @values[index] }

  @values[@lows[@lows.partition_point(low => low < start)]]
}
