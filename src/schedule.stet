// Finds the core that goes next: the one with the earliest cycle, and of those the lowest number.
//
// It's a tournament tree. Node 1 is the root, node n holds the smaller of the keys in nodes 2n and
// 2n + 1, and each core has a leaf. A key has the cycle in its high bits and the core in its low
// ones, so that one comparison also breaks ties.
import ./core_set { CoreCount, CoreId, max_cores }

const core_bits = 6
const absent = u64.max_value()
const cycle_limit = (1 << (64 - core_bits)) - 1  // A key for an earlier cycle is never `absent`.

pub data Turn { cycle: Int, core: CoreId }

type Keys = [u64; 2 * max_cores]

pub type Schedule { first_leaf: CoreCount, keys: Keys }
  claim is_tournament(@keys, @first_leaf)
  claim every core in 0..@first_leaf {
    @keys[@first_leaf + core] == absent or @keys[@first_leaf + core] % max_cores == core
  }

spec fn is_tournament(keys: Keys, first_leaf: CoreCount) -> Bool {
  every node in 1..first_leaf { keys[node] == min(keys[2 * node], keys[2 * node + 1]) }
}

// The cycle in which the core goes next, unless it has been removed.
pub spec fn Schedule.due(self, core: Int) -> Int? {
  if not (0 <= core < @first_leaf) or @keys[@first_leaf + core] == absent { return none }
  Int(@keys[@first_leaf + core]) / max_cores
}

// Every core starts in cycle 0.
pub fn Schedule.new(core_count: CoreCount) -> Schedule {
  claim every core in 0..max_cores {
    result.due(core) == if core < core_count { some(0) } else { none }
  }

  var schedule = Schedule {
    first_leaf: 1 << (core_count - 1).bit_width(),
    keys: [absent; 2 * max_cores],
  }

  for core in 0..core_count { schedule.put(core, 0) }

  schedule
}

// Returns none once every core has been removed.
pub inline fn Schedule.next(self) -> Turn? {
  claim if result is some(turn) { @due(turn.core) == turn.cycle }

  // No core is passed over.
  claim every core in 0..max_cores {
    if @due(core) is some(cycle) {
      result is some(turn) and (turn.cycle < cycle or (turn.cycle == cycle and turn.core <= core))
    }
  }

  // The root has one of the leaves' keys, and no leaf has a smaller one.
  proof comes_from_a_leaf(self, 1)
  prove every core in 0..@first_leaf { @keys[1] <= @keys[@first_leaf + core] }

  key = @keys[1]
  if key == absent { return none }
  Turn { cycle: Int(key >> core_bits), core: Int(key % max_cores) }
}

pub fn Schedule.put(edit self, core: CoreId, cycle: Int) {
  require 0 <= cycle < cycle_limit
  claim @due(core) == cycle
  claim every other in 0..max_cores { other == core or @due(other) == (old self).due(other) }

  @set_leaf(core, (u64(cycle) << core_bits) | u64(core))
}

pub fn Schedule.remove(edit self, core: CoreId) {
  claim @due(core) is none
  claim every other in 0..max_cores { other == core or @due(other) == (old self).due(other) }

  @set_leaf(core, absent)
}

inline fn Schedule.set_leaf(edit self, core: CoreId, key: u64) {
  require core < @first_leaf
  proved require key == absent or key % max_cores == core
  claim @first_leaf == old @first_leaf
  claim every each in 0..@first_leaf {
    @keys[@first_leaf + each] == if each == core { key } else { old @keys[@first_leaf + each] }
  }

  var node = @first_leaf + core, smallest = key
  @keys[node] = key
  while node > 1 {
    invariant 1 <= node < 2 * @first_leaf and smallest == @keys[node]

    // Only the parent of `node` may be out of date.
    invariant every each in 1..@first_leaf {
      each == node / 2 or @keys[each] == min(@keys[2 * each], @keys[2 * each + 1])
    }

    smallest = min(smallest, @keys[node ^ 1])
    node >>= 1
    @keys[node] = smallest
  }
}

// Each node's key is a copy of some leaf's.
proof fn comes_from_a_leaf(schedule: Schedule, node: Int) {
  require 1 <= node < 2 * schedule.first_leaf
  decreases 2 * max_cores - node
  claim any core in 0..schedule.first_leaf {
    schedule.keys[schedule.first_leaf + core] == schedule.keys[node]
  }

  if node < schedule.first_leaf {
    comes_from_a_leaf(schedule, 2 * node)
    comes_from_a_leaf(schedule, 2 * node + 1)
  }
}
