// Finds the core that goes next: the one with the earliest cycle, and of those the lowest number.
//
// It's a tournament tree. Node 1 is the root, node n holds the smaller of the keys in nodes 2n and
// 2n + 1, and each core has a leaf. A key has the cycle in its high bits and the core in its low
// ones, so that one comparison also breaks ties.
import ./core_set { CoreCount, CoreId, max_cores }

const core_bits = 6
const absent = u64.max_value()

pub data Turn { cycle: Int, core: CoreId }

pub type Schedule { first_leaf: CoreCount, keys: [u64; 2 * max_cores] }

// Every core starts in cycle 0.
pub fn Schedule.new(core_count: CoreCount) -> Schedule {
  var schedule = Schedule {
    first_leaf: 1 << (core_count - 1).bit_width(),
    keys: [absent; 2 * max_cores],
  }

  for core in 0..core_count { schedule.put(core, 0) }
  schedule
}

// Returns none once every core has been removed.
pub inline fn Schedule.next(self) -> Turn? {
  key = @keys[1]
  if key == absent { return none }
  Turn { cycle: Int(key >> core_bits), core: Int(key % max_cores) }
}

pub fn Schedule.put(edit self, core: CoreId, cycle: Int) {
  @set_leaf(core, (u64(cycle) << core_bits) | u64(core))
}

pub fn Schedule.remove(edit self, core: CoreId) { @set_leaf(core, absent) }

inline fn Schedule.set_leaf(edit self, core: CoreId, key: u64) {
  require core < @first_leaf

  var node = @first_leaf + core, smallest = key
  @keys[node] = key
  while node > 1 {
    smallest = min(smallest, @keys[node ^ 1])
    node >>= 1
    @keys[node] = smallest
  }
}
