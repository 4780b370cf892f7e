fn small_memory() -> Memory {
  Memory.new(Geometry { line_words: 4, read_entries: 2, write_entries: 2 }, 64)
}

test "a transaction's writes are its own until it commits" {
  var memory = small_memory()
  memory.write_through(0, 65_535, 1)
  memory.track_write(63, 0, 5)
  memory.track_write(63, 65_535, 6)
  memory.track_write(63, 65_535, 7)
  expect (memory.seen_by(63, 0), memory.seen_by(63, 65_535)) == (5, 7)
  expect (memory.seen_by(0, 0), memory.seen_by(0, 65_535)) == (0, 1)

  commits = each(true, false)
  if commits { memory.commit(63) } else { memory.discard(63) }
  core = each(0, 63)
  expect (memory.seen_by(core, 0), memory.seen_by(core, 65_535))
    == if commits { (5, 7) } else { (0, 1) }
  expect memory.rivals(0, 65_535, :write) == 0
}

test "readers share a line, and a writer conflicts with everyone on it" {
  var memory = small_memory()
  memory.track_read(1, 4)
  memory.track_read(2, 7)
  memory.track_write(3, 8, 1)
  expect memory.rivals(0, 5, :read) == 0 and memory.rivals(0, 5, :write) == 0b0110
  expect memory.rivals(1, 4, :write) == 0b0100
  expect memory.rivals(0, 11, each(Access.all)) == 0b1000
  expect memory.rivals(0, each(3, 12), :write) == 0

  memory.discard(2)
  expect memory.rivals(0, 5, :write) == 0b0010
}

test "the read table holds lines, and the write table holds words" {
  var memory = small_memory()
  for address in [u16(0), 1, 4] { memory.track_read(0, address) }
  for address in [u16(0), 0, 1] { memory.track_write(0, address, 9) }
  expect memory.can_track(0, 7, :read) and not memory.can_track(0, 8, :read)
  expect memory.can_track(0, 1, :write) and not memory.can_track(0, 2, :write)

  memory.commit(0)
  expect memory.can_track(0, 8, each(Access.all))
}
