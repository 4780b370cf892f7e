// The whole multiprocessor: its options, its state, and what always holds of that state. Each of
// its jobs has a part, whose claims name the rules that it keeps.
part machine/turns, machine/waiting, machine/instructions, machine/accesses, machine/conflicts
part machine/rules, machine/terms

import ./caches { Caches }
import ./core { Cause, Core }
import ./core_set { CoreCount, CoreId, CoreSet, has }
import ./isa { Access, Instruction }
import ./memory { Address, Geometry, LineId, Memory }
import ./program { Program }
import ./queues { Queues, Wait }
import ./schedule { Schedule, Turn }

// This is as far as the clock goes. It leaves room for a schedule's keys, and for sums over cores.
pub const end_of_time = 1_000_000_000_000_000

pub const default_miss_cycles = 30
pub const default_abort_cycles = 20
pub const default_transfer_cycles = 0

// A stuck program has to end with a report, even if nobody thought to give it a limit.
pub const default_max_cycles = 1_000_000_000

pub type Delay = Int where 1 <= it <= 0xffff_ffff
pub type TransferDelay = Int where 0 <= it <= 0xffff_ffff
pub type CycleLimit = Int where 1 <= it <= end_of_time

pub data Config {
  geometry: Geometry = Geometry {},
  miss_cycles: Delay = default_miss_cycles,
  abort_cycles: Delay = default_abort_cycles,
  // A miss keeps its line busy for this long.
  transfer_cycles: TransferDelay = default_transfer_cycles,
  max_cycles: CycleLimit = default_max_cycles,  // From then on, nothing that takes time starts.
}

// The aborts that were charged to one address or one cause, and the cycles that they wasted.
pub data Blame { aborts: Int = 0, wasted_cycles: Int = 0 }

pub table FaultKind | message: Str {
  division_by_zero  | "division by zero"
  bad_address       | "the address is past the end of memory"
  in_transaction    | "that isn't allowed in a transaction"
  no_transaction    | "there's no transaction"
}

// An instruction that can't be carried out, which ends the run.
pub data Fault { core: CoreId, cycle: Int, pc: Size, instruction: Instruction, kind: FaultKind }

pub Fault is Shown {
  fn text(self) -> Text {
    "core {@core}, cycle {@cycle}, instruction {@pc} ({@instruction.assembly()}): {@kind.message}"
  }
}

pub type Machine {
  pub readonly config: Config,
  programs: List<Program>,
  program_of: List<Size>,
  pub readonly cores: List<Core>,
  pub readonly memory: Memory,
  caches: Caches,
  pub readonly queues: Queues,
  schedule: Schedule,
  pub readonly by_cause: List<Blame>,  // This is in the order of Cause.all.
  pub readonly by_address: Map<Address, Blame> = Map(),
}
  claim @cores.size <= core_set.max_cores and @memory.core_count() == @cores.size
  claim @memory.geometry == @config.geometry
  claim every id, each in @cores { each.id == id }
  claim every id in @cores.size..core_set.max_cores {
    @schedule.due(id) is none and @queues.waits[id] is none
  }

  // Nobody waits unless a miss keeps its line busy.
  claim @config.transfer_cycles > 0
    or every id in 0..core_set.max_cores { @queues.waits[id] is none }

  // No two transactions share an age: of any two, exactly one is the older.
  claim every j, second in @cores {
    every first in @cores[..j] {
      if first.is_in_transaction() and second.is_in_transaction() {
        first.is_older_than(second) != second.is_older_than(first)
      }
    }
  }

  // A transaction leaves nothing in its tables, however it ends.
  claim every id, each in @cores { each.is_in_transaction() or @memory.is_idle(id) }

  // If one transaction has read a line that another has written, then the reader is the older.
  claim every reader, first in @cores {
    every writer, second in @cores {
      every address: Address {
        if reader != writer
            and @memory.has_read(reader, address)
            and @memory.has_written(writer, address) {
          first.is_older_than(second)
        }
      }
    }
  }

  // The aborts and the wasted cycles come to the same totals by core, by cause and by address.
  // Only an `abort` instruction has no address.
  claim @by_cause.size == Cause.all.size
  claim @cores.sum(each => each.tally.aborts) == @by_cause.sum(blame => blame.aborts)
  claim @cores.sum(each => each.tally.wasted_cycles) == @by_cause.sum(blame => blame.wasted_cycles)
  claim @by_address.values().sum(blame => blame.aborts) + @by_cause[Int(Cause.explicit)].aborts
    == @by_cause.sum(blame => blame.aborts)
  claim @by_address.values().sum(blame => blame.wasted_cycles)
      + @by_cause[Int(Cause.explicit)].wasted_cycles
    == @by_cause.sum(blame => blame.wasted_cycles)

// The programs are dealt to the cores in turn.
pub fn Machine.new(programs: [Program], core_count: CoreCount, config: Config) -> Machine {
  require not programs.is_empty()
  claim result.config == config and result.is_in_step()

  shared = Memory.new(config.geometry, core_count)
  Machine {
    config,
    programs,
    program_of: List.filled_by(core_count, id => id % programs.size),
    cores: List.filled_by(core_count, id => Core.new(id, core_count)),
    caches: Caches.new(shared.line_count()),
    queues: Queues.new(shared.line_count()),
    memory: shared,
    schedule: Schedule.new(core_count),
    by_cause: List.filled(Cause.all.size, Blame {}),
  }
}

pub fn Machine.has_halted(self) -> Bool { @schedule.next() is none }

// Returns the cycles that the slowest core took.
pub fn Machine.elapsed(self) -> Int {
  claim every each in @cores { each.clock <= result }
  claim any each in @cores { each.clock == result }

  @cores.map(each => each.clock).max() else panic("a machine has a core")
}
