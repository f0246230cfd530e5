test "a container that's emptied an item at a time only gives its room back now and then" {
  var peak = Peak.new(), sizes = List<Int>()
  for size in reverse 0..1024 {
    if peak.follow(size + 1, size) { sizes.push(size) }
  }

  expect sizes == [255, 62, 14, 2]
}

test "a size that goes up and down by one doesn't give room back each time" {
  var peak = Peak.new()
  expect peak.follow(1000, 100)
  for _ in 0..10 {
    expect not peak.follow(100, 101) and not peak.follow(101, 100)
  }
}
