// Which cores have a copy of each line. This only decides how long an access takes, since the data
// is always in memory.stet. A cache never runs out of room.
import ./core_set { CoreId, CoreSet, has, only }
import ./isa { Access }
import ./memory { LineId }

pub type Caches { holders: List<CoreSet> }

pub fn Caches.new(line_count: Size) -> Caches {
  Caches { holders: List.filled(line_count, u64(0)) }
}

pub spec fn Caches.holders_of(self, line: LineId) -> CoreSet? { @holders.get(line) }

// Whether a read finds no copy of the line, or a write finds that it hasn't the only one.
pub spec fn Caches.would_miss(self, core: CoreId, line: LineId, writes: Bool) -> Bool {
  @holders_of(line) is some(holders)
    and if writes { holders != only(core) } else { not has(holders, core) }
}

// A read needs a copy of the line, and a write needs the only one.
pub inline fn Caches.hits(self, core: CoreId, line: LineId, access: Access) -> Bool {
  claim result == not @would_miss(core, line, access is :write)

  @holders_after(core, line, access) == @holders[line]
}

// Gives the core the copy that it needs, and returns true for a hit.
pub inline fn Caches.fetch(edit self, core: CoreId, line: LineId, access: Access) -> Bool {
  // The line's holders change exactly when it misses, so that's how claims can tell a miss.
  claim result == (old self).hits(core, line, access)
  claim every each: LineId {
    (@holders_of(each) != (old self).holders_of(each)) == (each == line and not result)
  }

  is_hit = @hits(core, line, access)
  @holders[line] = @holders_after(core, line, access)
  is_hit
}

inline fn Caches.holders_after(self, core: CoreId, line: LineId, access: Access) -> CoreSet {
  match access {
    :read | :peek => @holders[line] | only(core)
    :write => only(core)
  }
}

test "readers keep their copies until another core writes" {
  var caches = Caches.new(2)
  expect not caches.fetch(0, 1, :read) and caches.fetch(0, 1, :read) and caches.fetch(0, 1, :write)
  expect not caches.fetch(5, 1, :read) and caches.fetch(0, 1, :read)
  expect not caches.fetch(5, 1, :write) and caches.fetch(5, 1, :write)
  expect not caches.fetch(0, 1, :read) and not caches.fetch(0, 0, :read)
}
