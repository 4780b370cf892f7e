// The cores that are waiting to miss on each line. A miss keeps its line busy for a while, and the
// cores that would miss on it meanwhile go one at a time, in order of arrival.
import ./core_set { CoreId, CoreSet, has, max_cores, only }

// A core's place in a queue.
pub data Wait { line: u16, since: Int }

// The waits for one line that have ended, and lasted at least a cycle.
pub data Waited { waits: Int = 0, longest: Int = 0, cycles: Int = 0 }

type Waits = [Wait?; max_cores]  // Each core has one at most.

data Line { free_at: Int = 0, waiters: CoreSet = 0, first: CoreId? = none }

pub type Queues {
  lines: List<Line>,
  pub readonly waits: Waits = [none; max_cores],
  pub readonly by_line: Map<u16, Waited> = Map(),
}

pub fn Queues.new(line_count: Size) -> Queues { Queues { lines: List.filled(line_count, Line {}) } }

// Returns the first cycle in which the line's next miss may start.
pub inline fn Queues.free_at(self, line: u16) -> Int { @lines[line].free_at }

// Returns the waiter that arrived first, and the lowest of those in a tie.
pub inline fn Queues.first(self, line: u16) -> CoreId? { @lines[line].first }

// Whether the line is free in this cycle, with nobody ahead of the core.
pub inline fn Queues.admits(self, core: CoreId, line: u16, now: Int) -> Bool {
  @free_at(line) <= now and (@first(line) else core) == core
}

// Keeps the line busy for a miss that has just started.
pub inline fn Queues.occupy(edit self, line: u16, until: Int) { @lines[line].free_at = until }

// Puts the core in the line's queue, unless it already has a place.
pub fn Queues.join(edit self, core: CoreId, line: u16, now: Int) {
  if @waits[core] is not none { return }
  @waits[core] = Wait { line, since: now }
  @lines[line].waiters |= only(core)
  @lines[line].first = earliest(@waits, only(core) | only(@lines[line].first else core))
}

// Ends and counts the core's wait, and returns its line. Returns none if it wasn't waiting.
pub fn Queues.leave(edit self, core: CoreId, now: Int) -> u16? {
  Wait { line, since } = try @waits[core]
  @waits[core] = none
  @lines[line].waiters &= ~only(core)
  @lines[line].first = earliest(@waits, @lines[line].waiters)
  if now > since { @by_line.get_or_insert(line, Waited {}).add(now - since) }
  line
}

inline fn earliest(waits: Waits, waiters: CoreSet) -> CoreId? {
  var first: CoreId? = none, arrival = 0
  for core in core_set.members(waiters) {
    since = waits[core]?.since else panic("a line's waiters are waiting")
    if first is none or since < arrival {
      first = core
      arrival = since
    }
  }

  first
}

fn Waited.add(edit self, cycles: Int) {
  @waits += 1
  @longest = max(@longest, cycles)
  @cycles += cycles
}
