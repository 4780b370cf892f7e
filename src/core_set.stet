// A set of cores, as one bit for each.

pub const max_cores = 64

pub type CoreId = Int where 0 <= it < max_cores
pub type CoreCount = Int where 1 <= it <= max_cores
pub type CoreSet = u64

pub inline fn only(core: CoreId) -> CoreSet { u64(1) << core }

pub inline fn has(cores: CoreSet, core: CoreId) -> Bool { (cores >> core) & 1 == 1 }

// Gives the cores of a set, lowest first.
pub type Members { pub readonly unvisited: CoreSet }

pub inline fn members(cores: CoreSet) -> Members { Members { unvisited: cores } }

pub Members is Iterator {
  fn next(edit self) -> CoreId? {
    claim if result is some(core) {
      has(old @unvisited, core) and every each in 0..max_cores {
        has(@unvisited, each) == (has(old @unvisited, each) and each != core)
      }
    } else {
      old @unvisited == 0 and @unvisited == 0
    }

    // The lowest comes first.
    claim if result is some(core) {
      every each in 0..core { not has(old @unvisited, each) }
    }

    if @unvisited == 0 { return none }
    lowest = @unvisited.trailing_zeros()
    @unvisited &= @unvisited - 1
    lowest
  }
}

expect members(0x8000_0000_0000_0005).list() == [0, 2, 63]
