test "the lowest from each index is found, as the list grows" (first: i8, later: List<i8>) {
  var series = Series.new(first)
  for value in later {
    series.push(value)
    for start in 0..series.values.size {
      expect series.lowest_from(start) == series.values[start..].min()
    }
  }
}
