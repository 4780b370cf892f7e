// The cores that are waiting to miss on each line. A miss keeps its line busy for a while, and the
// cores that would miss on it meanwhile go one at a time, in order of arrival.
import ./core_set { CoreId, CoreSet, has, max_cores, only }
import ./memory { LineId }

// A core's place in a queue.
pub data Wait { line: LineId, since: Int }

// The waits for one line that have ended, and lasted at least a cycle.
pub data Waited { waits: Int = 0, longest: Int = 0, cycles: Int = 0 }

pub type Waits = [Wait?; max_cores]  // Each core has one at most.

data Line { free_at: Int = 0, waiters: CoreSet = 0, first: CoreId? = none }

pub type Queues {
  lines: List<Line>,
  pub readonly waits: Waits = [none; max_cores],
  pub readonly by_line: Map<LineId, Waited> = Map(),
}
  // Each line's waiters are just the cores that are waiting for it, and it knows which is first.
  claim every at, line in @lines {
    every core in 0..max_cores { has(line.waiters, core) == is_waiting_for(@waits, core, at) }
  }

  claim every line in @lines { is_first_of(@waits, line.waiters, line.first) }

  // Only a miss makes a line busy.
  claim every method except [occupy] { @is_as_busy_as(old self) }

spec fn is_waiting_for(waits: Waits, core: CoreId, line: Int) -> Bool {
  waits[core] is some(wait) and wait.line == line
}

// Whether both are waiting, and `one` arrived earlier, or is the lower core in a tie.
spec fn came_before(waits: Waits, one: CoreId, other: CoreId) -> Bool {
  waits[one] is some(a) and waits[other] is some(b) and (a.since, one) < (b.since, other)
}

spec fn is_first_of(waits: Waits, waiters: CoreSet, first: CoreId?) -> Bool {
  (if first is some(core) { has(waiters, core) }) and every other in 0..max_cores {
    if has(waiters, other) {
      first is some(core) and (other == core or came_before(waits, core, other))
    }
  }
}

pub spec fn Queues.busy_until(self, line: LineId) -> Int? { @lines.get(line)?.free_at }

// Whether every line comes free in the same cycle as it did in `was`.
pub spec fn Queues.is_as_busy_as(self, was: Queues) -> Bool {
  every line: LineId { @busy_until(line) == was.busy_until(line) }
}

// Whether the line is busy, or has a waiter that came before this core's access.
pub spec fn Queues.holds_up(self, core: CoreId, line: LineId, now: Int) -> Bool {
  (@busy_until(line) is some(cycle) and now < cycle) or any other in 0..max_cores {
    other != core
      and is_waiting_for(@waits, other, line)
      and (not is_waiting_for(@waits, core, line) or came_before(@waits, other, core))
  }
}

pub fn Queues.new(line_count: Size) -> Queues { Queues { lines: List.filled(line_count, Line {}) } }

// Returns the first cycle in which the line's next miss may start.
pub inline fn Queues.free_at(self, line: LineId) -> Int { @lines[line].free_at }

// Returns the waiter that arrived first, and the lowest of those in a tie.
pub inline fn Queues.first(self, line: LineId) -> CoreId? {
  claim if result is some(core) { @waits[core] is not none }

  @lines[line].first
}

// Whether the line has no waiters, or this core is the first of them.
pub inline fn Queues.is_next(self, core: CoreId, line: LineId) -> Bool {
  (@first(line) else core) == core
}

// Whether the line is free in this cycle, with nobody ahead of the core.
pub inline fn Queues.admits(self, core: CoreId, line: LineId, now: Int) -> Bool {
  claim result == not @holds_up(core, line, now)

  @free_at(line) <= now and @is_next(core, line)
}

// Keeps the line busy for a miss that has just started.
pub inline fn Queues.occupy(edit self, line: LineId, until: Int) {
  claim @waits == old @waits and @busy_until(line) == until
  claim every other: LineId {
    other == line or @busy_until(other) == (old self).busy_until(other)
  }

  @lines[line].free_at = until
}

// Puts the core in the line's queue, unless it already has a place.
pub fn Queues.join(edit self, core: CoreId, line: LineId, now: Int) {
  claim @waits[core] == (old @waits[core] else Wait { line, since: now })
  claim every other in 0..max_cores { other == core or @waits[other] == old @waits[other] }

  if @waits[core] is not none { return }
  @waits[core] = Wait { line, since: now }
  @lines[line].waiters |= only(core)
  @lines[line].first = earliest(@waits, only(core) | only(@lines[line].first else core))
}

// Ends and counts the core's wait, and returns its line. Returns none if it wasn't waiting.
pub fn Queues.leave(edit self, core: CoreId, now: Int) -> LineId? {
  claim @waits[core] is none and result == (old @waits[core])?.line
  claim every other in 0..max_cores { other == core or @waits[other] == old @waits[other] }

  Wait { line, since } = try @waits[core]
  @waits[core] = none
  @lines[line].waiters &= ~only(core)
  @lines[line].first = earliest(@waits, @lines[line].waiters)
  if now > since { @by_line.get_or_insert(line, Waited {}).add(now - since) }
  line
}

inline fn earliest(waits: Waits, waiters: CoreSet) -> CoreId? {
  claim is_first_of(waits, waiters, result)

  var first: CoreId? = none, arrival = 0
  for core in core_set.members(waiters) {
    invariant is_first_of(waits, waiters & ~_rest.unvisited, first)
    invariant every other in 0..max_cores {
      if has(_rest.unvisited, other) { has(waiters, other) and (first else -1) < other }
    }

    invariant if first is some(found) { waits[found]?.since == arrival }

    since = waits[core]?.since else panic("a line's waiters are waiting")
    if first is none or since < arrival {
      first = core
      arrival = since
    }
  }

  first
}

fn Waited.add(edit self, cycles: Int) {
  @waits += 1
  @longest = max(@longest, cycles)
  @cycles += cycles
}
