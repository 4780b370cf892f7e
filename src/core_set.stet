// A set of cores, as one bit for each.

pub const max_cores = 64

pub type CoreId = Int where 0 <= it < max_cores
pub type CoreCount = Int where 1 <= it <= max_cores
pub type CoreSet = u64

pub inline fn only(core: CoreId) -> CoreSet { u64(1) << core }

pub inline fn has(cores: CoreSet, core: CoreId) -> Bool { (cores >> core) & 1 == 1 }
