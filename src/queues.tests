test "a line is busy until the cycle in which the next miss may start" {
  var queues = Queues.new(2)
  expect queues.admits(3, 1, 0)
  queues.occupy(1, 40)
  expect not queues.admits(3, 1, 39) and queues.admits(3, 1, 40) and queues.admits(3, 0, 39)
}

test "waiters go in order of arrival, and the lower core first in a tie" {
  var queues = Queues.new(2)
  for (core, now) in [(63, 5), (2, 6), (7, 6), (0, 8)] { queues.join(core, 1, now) }
  queues.join(63, 1, 9)  // It keeps the place that it has.
  for next in [63, 2, 7, 0] {
    for core in 0..max_cores { expect queues.admits(core, 1, 10) == (core == next) }
    expect queues.leave(next, 10) == 1
  }

  expect queues.first(1) is none and queues.leave(0, 10) is none
}

test "a core that leaves gives up its place" {
  var queues = Queues.new(1)
  for core in 0..3 { queues.join(core, 0, core) }
  _ = queues.leave(0, 3)
  queues.join(0, 0, 4)
  expect queues.first(0) == 1
}

test "only the waits of at least a cycle are counted" {
  var queues = Queues.new(2)
  for (line, since, until) in [(LineId(0), 5, 5), (1, 5, 35), (1, 40, 41), (1, 50, 50)] {
    queues.join(0, line, since)
    _ = queues.leave(0, until)
  }

  expect queues.by_line == Map.of_pairs([(LineId(1), Waited { waits: 2, longest: 30, cycles: 31 })])
}
