// A set of cores, as one bit for each.

pub const max_cores = 64

pub type CoreId = Int where 0 <= it < max_cores
pub type CoreCount = Int where 1 <= it <= max_cores
pub type CoreSet = u64

pub inline fn only(core: CoreId) -> CoreSet { u64(1) << core }

pub inline fn has(cores: CoreSet, core: CoreId) -> Bool { (cores >> core) & 1 == 1 }

// Gives the cores of a set, lowest first.
pub type Members { remaining: CoreSet }

pub inline fn members(cores: CoreSet) -> Members { Members { remaining: cores } }

pub Members is Iterator {
  fn next(edit self) -> CoreId? {
    if @remaining == 0 { return none }
    lowest = @remaining.trailing_zeros()
    @remaining &= @remaining - 1
    lowest
  }
}

expect members(0x8000_0000_0000_0005).list() == [0, 2, 63]
