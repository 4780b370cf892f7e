// The whole multiprocessor. An instruction takes effect in the cycle in which it starts, and in one
// cycle the cores go in the order of their numbers.
//
// Only the instructions that other cores can observe are really run in that order. Between those, a
// core runs ahead by itself. If it's then aborted at an earlier cycle, the rollback undoes all that
// it did too soon, so the result is the same as going cycle by cycle.
//
// A core that waits for a line takes no turns meanwhile, and its clock stays at its arrival. The
// first in a queue is scheduled for when the line is free. The rest are scheduled for the limit on
// cycles, and each is called sooner when the one ahead of it leaves.
part machine_rules

import ./caches { Caches }
import ./core { Cause, Core }
import ./core_set { CoreCount, CoreId, CoreSet, has }
import ./isa { Access, Instruction }
import ./memory { Address, Geometry, Memory }
import ./program { Program }
import ./queues { Queues, Wait }
import ./schedule { Schedule, Turn }

// This is as far as the clock goes. It leaves room for a schedule's keys, and for sums over cores.
pub const end_of_time = 1_000_000_000_000_000

// This bounds the work that an abort can throw away, and how long a spinning core delays the rest.
const run_ahead_cycles = 512

const begin_cycles = 4
const commit_cycles = 4
pub const default_miss_cycles = 30
pub const default_abort_cycles = 20

pub type Delay = Int where 1 <= it <= 0xffff_ffff
pub type TransferDelay = Int where 0 <= it <= 0xffff_ffff
pub type CycleLimit = Int where 1 <= it <= end_of_time

pub data Config {
  geometry: Geometry = Geometry {},
  miss_cycles: Delay = default_miss_cycles,
  abort_cycles: Delay = default_abort_cycles,
  transfer_cycles: TransferDelay = 0,    // A miss keeps its line busy for this long.
  max_cycles: CycleLimit = end_of_time,  // From this cycle on, nothing that takes time starts.
}

// The aborts that were charged to one address or one cause, and the cycles that they wasted.
pub data Blame { aborts: Int = 0, wasted_cycles: Int = 0 }

pub table Mistake  | message: Str {
  division_by_zero | "division by zero"
  bad_address      | "the address is past the end of memory"
  in_transaction   | "that isn't allowed in a transaction"
  no_transaction   | "there's no transaction"
}

// A mistake in a byte program, which ends the run.
pub data Fault { core: CoreId, cycle: Int, pc: Size, instruction: Instruction, mistake: Mistake }

pub Fault is Shown {
  fn text(self) -> Text {
    "core {@core}, cycle {@cycle}, instruction {@pc} ({@instruction.assembly()}): {@mistake.message}"
  }
}

pub type Machine {
  pub readonly config: Config,
  programs: List<Program>,
  program_of: List<Size>,
  pub readonly cores: List<Core>,
  pub readonly memory: Memory,
  caches: Caches,
  pub readonly queues: Queues,
  schedule: Schedule,
  pub readonly by_cause: List<Blame>,  // This is in the order of Cause.all.
  pub readonly by_address: Map<Address, Blame> = Map(),
}
  claim @cores.size <= core_set.max_cores and @memory.core_count() == @cores.size
  claim @memory.geometry == @config.geometry
  claim every id, each in @cores { each.id == id }
  claim every id in @cores.size..core_set.max_cores {
    @schedule.due(id) is none and @queues.waits[id] is none
  }

  // Nobody waits unless a miss keeps its line busy.
  claim @config.transfer_cycles > 0
    or every id in 0..core_set.max_cores { @queues.waits[id] is none }

  // No two transactions share an age: of any two, exactly one is the older.
  claim every j, second in @cores {
    every first in @cores[..j] {
      if first.is_in_transaction() and second.is_in_transaction() {
        first.is_older_than(second) != second.is_older_than(first)
      }
    }
  }

  // A transaction leaves nothing in its tables, however it ends.
  claim every id, each in @cores { each.is_in_transaction() or @memory.is_idle(id) }

  // If one transaction has read a line that another has written, then the reader is the older.
  claim every reader, first in @cores {
    every writer, second in @cores {
      every address: Address {
        if reader != writer
            and @memory.has_read(reader, address)
            and @memory.has_written(writer, address) {
          first.is_older_than(second)
        }
      }
    }
  }

  // The aborts and the wasted cycles come to the same totals by core, by cause and by address.
  // Only an `abort` instruction has no address.
  claim @by_cause.size == Cause.all.size
  claim @cores.sum(each => each.tally.aborts) == @by_cause.sum(blame => blame.aborts)
  claim @cores.sum(each => each.tally.wasted_cycles) == @by_cause.sum(blame => blame.wasted_cycles)
  claim @by_address.values().sum(blame => blame.aborts) + @by_cause[Int(Cause.explicit)].aborts
    == @by_cause.sum(blame => blame.aborts)
  claim @by_address.values().sum(blame => blame.wasted_cycles)
      + @by_cause[Int(Cause.explicit)].wasted_cycles
    == @by_cause.sum(blame => blame.wasted_cycles)

// The programs are dealt to the cores in turn.
pub fn Machine.new(programs: [Program], core_count: CoreCount, config: Config) -> Machine {
  require not programs.is_empty()
  claim result.config == config and result.is_in_step()

  shared = Memory.new(config.geometry, core_count)
  Machine {
    config,
    programs,
    program_of: List.filled_by(core_count, id => id % programs.size),
    cores: List.filled_by(core_count, id => Core.new(id, core_count)),
    caches: Caches.new(shared.line_count()),
    queues: Queues.new(shared.line_count()),
    memory: shared,
    schedule: Schedule.new(core_count),
    by_cause: List.filled(Cause.all.size, Blame {}),
  }
}

// Runs until every core has halted or reached the limit on cycles. Fails with a Fault.
pub fn Machine.run(edit self) {
  proved require @is_in_step()
  claim if succeeds { @is_in_step() and @is_over() }

  while @take_turns(Int.max_value()) {}
}

// The same, but it breaks off after `count` turns. Returns false if the run is over.
pub fn Machine.take_turns(edit self, count: Int) -> Bool {
  proved require @is_in_step()
  claim if succeeds { @is_in_step() and (result or @is_over()) }

  // The compiler makes a copy of take_turn for each loop, so a run without queues pays nothing.
  if @config.transfer_cycles > 0 {
    for _ in 0..count {
      if not @take_turn(has_queues: true) { return false }
    }
  } else {
    for _ in 0..count {
      if not @take_turn(has_queues: false) { return false }
    }
  }

  true
}

// Lets the next core go, or returns false if the run is over.
inline fn Machine.take_turn(edit self, has_queues: Bool) -> Bool {
  proved require @is_in_step() and has_queues == (@config.transfer_cycles > 0)
  claim if succeeds { @is_in_step() and (result or @is_over()) }

  // A miss is only made once its line is free, and never ahead of a core that was waiting first.
  claim every line: u16 {
    if has_queues and @has_missed_on(old self, line) {
      (old @schedule).next() is some(taken)
        and not (old @queues).holds_up(taken.core, line, taken.cycle)
    }
  }

  // It then keeps the line busy, and nothing frees it sooner.
  claim @has_occupied_lines(old self, (old @schedule).next()?.cycle else 0)

  // While the run goes on, a waiter keeps its place until it's aborted or its own turn comes.
  claim if succeeds and result {
    every other, was in old @cores {
      (old @schedule).next()?.core == other
        or @cores[other].tally.aborts > was.tally.aborts
        or @queues.waits[other] == old @queues.waits[other]
    }
  }

  turn = @schedule.next() else return false
  id = turn.core
  pc = @cores[id].pc
  instruction = @programs[@program_of[id]].code[pc]

  // Halting takes no time, so it's all that a core can still do at the limit itself.
  if turn.cycle >= @config.max_cycles {
    can_halt = instruction.op is :halt and not @cores[id].is_in_transaction()
    if turn.cycle > @config.max_cycles or not can_halt {
      @end_all_waits()
      prove not @has_finished(id)  // This core shows that the run is unfinished.
      return false
    }
  }

  if has_queues and not @may_start(turn, instruction) { return true }

  @execute(id, instruction) catch mistake {
    fail Fault { core: id, cycle: turn.cycle, pc, instruction, mistake }
  }

  if instruction.op is :halt {
    @schedule.remove(id)
  } else {
    horizon = min(turn.cycle + run_ahead_cycles, @config.max_cycles)
    @cores[id].run_alone(@programs[@program_of[id]].code, horizon)
    @schedule.put(id, @cores[id].clock)
  }

  true
}

// Either ends any wait of the core's and returns true, or has it wait in place of taking its turn.
inline fn Machine.may_start(edit self, turn: Turn, instruction: Instruction) -> Bool {
  proved require @is_in_step() and @is_next_turn(turn) and @config.transfer_cycles > 0
  proved require instruction.op is :halt or not @is_at_halt(turn.core)
  claim if result {
    @is_turn_of(turn.core)
      and @is_at(turn.cycle, turn.core)
      and @cores[turn.core].clock == turn.cycle
  } else {
    @is_in_step()
  }

  claim @cores.size == old @cores.size
    and @missed_line(turn.core, instruction) == (old self).missed_line(turn.core, instruction)
  claim every line: u16 { @queues.busy_until(line) == (old @queues).busy_until(line) }
  claim every other, was in old @cores {
    other == turn.core
      or (@cores[other] == was and @queues.waits[other] == old @queues.waits[other])
  }

  // An access waits exactly when it would miss on a line that's busy, or has a waiter ahead of it.
  claim result
    == not ((old self).missed_line(turn.core, instruction) is some(missed)
      and (old @queues).holds_up(turn.core, missed, turn.cycle))

  // Waiting changes nothing that a transaction's rules are about.
  claim @memory == old @memory and @cores[turn.core].has_only_waited(old @cores[turn.core])

  // Until it starts it has no effect, and it keeps the place that it got when it arrived.
  claim if not result {
    identical(self, Machine { ..old self, queues: @queues, schedule: @schedule })
      and (old self).missed_line(turn.core, instruction) is some(missed)
      and @queues.waits[turn.core]
        == (old @queues.waits[turn.core] else Wait { line: missed, since: turn.cycle })
  }

  line = @line_to_wait_for(turn, instruction) else {
    @end_wait(turn.core, turn)
    return true
  }

  limit = @config.max_cycles
  due = if @queues.is_next(turn.core, line) { min(@queues.free_at(line), limit) } else { limit }
  @queues.join(turn.core, line, turn.cycle)
  @schedule.put(turn.core, due)
  false
}

// Returns the instruction's line, if it would miss on it and can't start yet.
inline fn Machine.line_to_wait_for(self, turn: Turn, instruction: Instruction) -> u16? {
  access = try instruction.op.access
  line = @memory.line_of(try Address.of(@cores[turn.core].value_of(instruction.x)))
  is_hit = @caches.hits(turn.core, line, access)
  if is_hit or @queues.admits(turn.core, line, turn.cycle) { none } else { line }
}

// Takes the core out of any queue that it's in. Whoever is then first tries the line at its next
// turn after this one, since the line may be left free.
fn Machine.end_wait(edit self, id: CoreId, turn: Turn) {
  claim @cores.size == old @cores.size and not @is_waiting(id)
  claim every line: u16 { @queues.busy_until(line) == (old @queues).busy_until(line) }
  claim every other, was in old @cores {
    other == id or (@cores[other] == was and @queues.waits[other] == old @queues.waits[other])
  }

  claim every other in 0..@cores.size {
    if other != id
        and turn.cycle <= @config.max_cycles
        and (old self).is_due_from(other, turn.cycle) {
      @is_due_from(other, turn.cycle)
    }
  }

  line = @queues.leave(id, turn.cycle) else return
  @cores[id].wait_until(turn.cycle)
  next = @queues.first(line) else return
  cycle = if next > turn.core { turn.cycle } else { turn.cycle + 1 }
  @schedule.put(next, min(cycle, @config.max_cycles))
}

// Ends the waits that have lasted until the limit on cycles. Their accesses aren't made.
fn Machine.end_all_waits(edit self) {
  proved require @is_in_step()
    and every id in 0..@cores.size { @is_due_from(id, @config.max_cycles) }
  claim @is_in_step() and @cores.size == old @cores.size
  claim @memory == old @memory
  claim every id, was in old @cores { not @is_waiting(id) and @cores[id].has_only_waited(was) }

  limit = @config.max_cycles
  for id in 0..@cores.size {
    invariant every other, was in old @cores {
      (other >= id or not @is_waiting(other)) and @cores[other].has_only_waited(was)
    }

    if @queues.leave(id, limit) is not none { @cores[id].wait_until(limit) }
  }
}

pub fn Machine.has_halted(self) -> Bool { @schedule.next() is none }

// Returns the cycles that the slowest core took.
pub fn Machine.elapsed(self) -> Int {
  claim every each in @cores { each.clock <= result }
  claim any each in @cores { each.clock == result }

  @cores.map(each => each.clock).max() else panic("a machine has a core")
}

// Carries out the instruction, unless it's one that the core can run alone.
inline fn Machine.execute(edit self, id: CoreId, instruction: Instruction) {
  // Instructions take effect in the order of their cycles, and none sets a clock to before its own.
  proved require @is_turn_of(id) and @is_at(@cores[id].clock, id)
  claim @is_at(old @cores[id].clock, id)

  // A transaction changes shared memory only by committing, and then with all of its writes.
  claim if succeeds and (old @cores)[id].is_in_transaction() {
    if instruction.op is :commit and not (old self).has_older_reader(id) {
      every address: Address { @memory.words[address] == (old @memory).seen_by(id, address) }
    } else {
      @memory.words == old @memory.words
    }
  }

  // No update is lost. For as long as a transaction is open, a line stays in its tables, and no
  // word of that line changes in shared memory.
  claim every other, each in @cores {
    every address: Address {
      if each.is_in_transaction() and (old @memory).holds(other, address) {
        @memory.holds(other, address) and @memory.words[address] == old @memory.words[address]
      }
    }
  }

  // An age is the cycle of the first `begin`. Only that core's `commit` or `giveup` ends it.
  claim if succeeds {
    every other, was in old @cores {
      @cores[other].birth == match instruction.op {
        :begin if other == id => some(was.birth else was.clock)
        :commit if other == id and not (old self).has_older_reader(id) => none
        :giveup if other == id => none
        else => was.birth
      }
    }
  }

  // An access that doesn't abort its own core does what README.md says.
  claim if succeeds
      and access_made_by(instruction) is not none
      and @cores[id].is_in_transaction() == (old @cores)[id].is_in_transaction() {
    Address.of((old @cores)[id].value_of(instruction.x)) is some(address)
      and @has_accessed(old self, id, instruction, address)
  }

  // A `peek` that's made shows a word of shared memory, or else its own core's write.
  claim if succeeds
      and instruction.op is :peek
      and @cores[id].is_in_transaction() == (old @cores)[id].is_in_transaction() {
    value = @cores[id].registers[instruction.a]
    Address.of((old @cores)[id].value_of(instruction.x)) is some(address)
      and (value == old @memory.words[address]
        or (old @memory).pending(id).has(memory.Write { address, value }))
  }

  // It disturbs no other core, and outside a transaction it leaves no trace in any table.
  claim if instruction.op is :peek {
    every other, was in old @cores {
      other == id or (@cores[other] == was and @memory.has_same_tables(old @memory, other))
    }
  }

  claim if instruction.op is :peek and not (old @cores)[id].is_in_transaction() {
    @memory == old @memory
  }

  // It aborts just the transactions that the rules say, and each gets its registers back.
  claim if succeeds {
    every other, was in old @cores {
      match (old self).abort_code(id, instruction, other) {
        some(code) => @cores[other].is_rollback_of(was, code)
        none if other != id => @cores[other] == was and @memory.has_same_tables(old @memory, other)
        none => instruction.op is :begin | :commit or @cores[other].checkpoint == was.checkpoint
      }
    }
  }

  // A transaction's instruction never disturbs an older transaction.
  claim every other, was in old @cores {
    if (old @cores)[id].is_in_transaction() and was.is_older_than((old @cores)[id]) {
      @cores[other] == was
    }
  }

  // `begin` saves what an abort restores, and `commit` ends the transaction.
  claim if succeeds and instruction.op is :begin {
    @cores[id].checkpoint is some(saved)
      and saved.registers == (old @cores)[id].registers
      and saved.cause_register == instruction.a
      and saved.handler == instruction.target
  }

  claim if succeeds and instruction.op is :commit { not @cores[id].is_in_transaction() }

  // Each commit, give-up and abort is counted once, on its own core.
  claim if succeeds {
    every other, was in old @cores {
      tally = @cores[other].tally
      gives_up = other == id and instruction.op is :giveup and was.birth is not none
      aborts = (old self).abort_code(id, instruction, other) is not none
      commits = other == id and instruction.op is :commit and not aborts
      tally.commits == was.tally.commits + Int(commits)
        and tally.give_ups == was.tally.give_ups + Int(gives_up)
        and tally.aborts == was.tally.aborts + Int(aborts)
    }
  }

  // An abort ends its core's wait, and every other waiter keeps its place.
  claim if succeeds {
    every other in 0..@cores.size {
      is_aborted = (old self).abort_code(id, instruction, other) is not none
      @queues.waits[other] == if is_aborted { none } else { old @queues.waits[other] }
    }
  }

  // Only a miss that's made moves its line, or makes it busy.
  claim @has_occupied_lines(old self, old @cores[id].clock)
  claim every line: u16 {
    if @has_missed_on(old self, line) {
      (old self).missed_line(id, instruction) == line
        and (old self).abort_code(id, instruction, id) is none
    }
  }

  // No abort is charged to any address but the instruction's own. For a `commit`, that's a word
  // that it wrote, in a line that another transaction has read.
  claim every each: Address {
    is_own = if instruction.op is :commit {
      (old @memory).has_other_reader(id, each)
        and any write in (old @memory).pending(id) { write.address == each }
    } else {
      each == (old @cores)[id].value_of(instruction.x)
    }

    is_own or @by_address.get(each) == (old @by_address).get(each)
  }

  // No other instruction touches memory or a table.
  claim if access_made_by(instruction) is none and instruction.op is not (:commit | :abort) {
    @memory == old @memory
  }

  // It fails for the faults that NOTES.md lists, and for nothing else.
  claim fails == match instruction.op {
    :div | :rem => (old @cores)[id].value_of(instruction.x) == 0
    :begin | :giveup | :halt => (old @cores)[id].is_in_transaction()
    :commit | :abort => not (old @cores)[id].is_in_transaction()
    else =>
      access_made_by(instruction) is not none and (old @cores)[id].value_of(instruction.x) > 65_535
  }

  x = @cores[id].value_of(instruction.x)
  if instruction.op.access is some(access) {
    @make_access(id, instruction, access, Address.of(x) else fail Mistake.bad_address)
    return
  }

  is_in_transaction = @cores[id].is_in_transaction()
  match instruction.op {
    :halt | :begin | :giveup if is_in_transaction => fail Mistake.in_transaction
    :commit | :abort if not is_in_transaction => fail Mistake.no_transaction
    :div | :rem if x == 0 => fail Mistake.division_by_zero
    :begin => @cores[id].begin(instruction.a, instruction.target, begin_cycles)
    :commit => @commit(id)
    :abort => @roll_back(id, :explicit, none, x, @cores[id].clock)
    :giveup => @cores[id].give_up()
    else => {}
  }
}

// Commits, unless another transaction has peeked at a line that this one wrote, and is still open.
// That one is the older, or it would have lost, so it has to survive and what it read has to stay.
inline fn Machine.commit(edit self, id: CoreId) {
  if @memory.peeked_write(id) is some(address) {
    @roll_back(id, :conflict, address, 0, @cores[id].clock)
    return
  }

  @memory.commit(id)
  @cores[id].commit(commit_cycles)
}

inline fn Machine.make_access(
  edit self,
  id: CoreId,
  instruction: Instruction,
  access: Access,
  address: Address,
) {
  proved require id < @cores.size and @is_at(@cores[id].clock, id)
  proved require access_made_by(instruction) == access
  claim @is_at(old @cores[id].clock, id)
  claim if @cores[id].is_in_transaction() == (old @cores)[id].is_in_transaction() {
    @has_accessed(old self, id, instruction, address)
  }

  claim every other, each in @cores {
    every held: Address {
      if each.is_in_transaction() and (old @memory).holds(other, held) {
        @memory.holds(other, held) and @memory.words[held] == old @memory.words[held]
      }
    }
  }

  claim @has_occupied_lines(old self, old @cores[id].clock)

  if not @contend(id, address, access) { return }
  @read_or_write(id, instruction, access, address)
  cycles = @fetch(id, @memory.line_of(address), access)
  @cores[id].advance(cycles)
}

inline fn Machine.read_or_write(
  edit self,
  id: CoreId,
  instruction: Instruction,
  access: Access,
  address: Address,
) {
  proved require access_made_by(instruction) == access and @may_go_ahead(id, address, access)
  claim @has_read_or_written(old self, id, instruction, address)
  claim every other, each in @cores {
    every held: Address {
      if each.is_in_transaction() and (old @memory).holds(other, held) {
        @memory.holds(other, held) and @memory.words[held] == old @memory.words[held]
      }
    }
  }

  edit accessor = @cores[id]
  found = @memory.seen_by(id, address)
  a = accessor.registers[instruction.a]
  stored = match instruction.op {
    :xadd => found +% a
    :cas => if found == a { accessor.registers[instruction.b] } else { found }
    else => a
  }

  match (access, accessor.is_in_transaction()) {
    (:read | :peek, false) => {}
    (:read | :peek, true) => @memory.track_read(id, address)
    (:write, false) => @memory.write_through(id, address, stored)
    (:write, true) => @memory.track_write(id, address, stored)
  }

  if instruction.op is not :store { accessor.set(instruction.a, found) }
}

// Brings the line to the core's cache, and returns the cycles that the access takes.
inline fn Machine.fetch(edit self, id: CoreId, line: u16, access: Access) -> Delay {
  proved require id < @cores.size
  claim @queues.waits == old @queues.waits and @has_occupied_lines(old self, @cores[id].clock)
  claim every each: u16 {
    @has_missed_on(old self, each)
      == (each == line and (old @caches).would_miss(id, line, access is :write))
  }

  is_hit = @caches.fetch(id, line, access)
  if @config.transfer_cycles > 0 and not is_hit {
    @queues.occupy(line, @cores[id].clock + @config.transfer_cycles)
  }

  if is_hit { 1 } else { @config.miss_cycles }
}

// Settles an access's conflicts. Returns true if it may go ahead, or else rolls back its own
// transaction.
inline fn Machine.contend(edit self, id: CoreId, address: Address, access: Access) -> Bool {
  proved require id < @cores.size and @is_at(@cores[id].clock, id)
  claim @is_at(old @cores[id].clock, id)
  claim @memory.words == old @memory.words and @cores.size == old @cores.size
  claim every line: u16 { @queues.busy_until(line) == (old @queues).busy_until(line) }

  // The losers are rolled back, are told why, and stop waiting. Nobody else is disturbed.
  claim result == ((old self).access_code(id, address, access, id) is none)
  claim every other, was in old @cores {
    match (old self).access_code(id, address, access, other) {
      some(code) => @cores[other].is_rollback_of(was, code)
        and @cores[other].birth == was.birth
        and @queues.waits[other] is none
      none => @cores[other] == was
        and @memory.has_same_tables(old @memory, other)
        and @queues.waits[other] == old @queues.waits[other]
    }
  }

  // Each abort is charged to this address, and to the cause that its core was told.
  claim every each: Address {
    each == address or @by_address.get(each) == (old @by_address).get(each)
  }

  claim every other in 0..@cores.size {
    every cause: Cause {
      if (old self).access_code(id, address, access, other) == Int(cause.code) {
        @has_charged_only(old self, cause, address)
      }
    }
  }

  // A transaction's access never disturbs an older transaction.
  claim if (old @cores)[id].is_in_transaction() {
    every other, was in old @cores {
      if was.is_older_than((old @cores)[id]) { @cores[other] == was }
    }
  }

  // A winner has a clear way, and sees what it saw before.
  claim if result {
    @may_go_ahead(id, address, access)
      and every each: Address { @memory.view(id, each) == (old @memory).view(id, each) }
  }

  // A peek wins without changing anything.
  claim if result and access is :peek { identical(self, old self) }

  now = @cores[id].clock
  rivals = @memory.rivals(id, address, access)
  is_in_transaction = @cores[id].is_in_transaction()
  if is_in_transaction and not @memory.can_track(id, address, access) {
    @roll_back(id, if access is :write { :write_overflow } else { :read_overflow }, address, 0, now)
    return false
  }

  if rivals == 0 { return true }
  if is_in_transaction and @has_elder(rivals, id) {
    @roll_back(id, :conflict, address, 0, now)
    return false
  }

  if access.aborts_rivals {
    cause: Cause = if is_in_transaction { :conflict } else { :plain_access }
    @abort_all(rivals, cause, address, Turn { cycle: now, core: id })
  }

  true
}

spec fn Machine.any_elder(self, rivals: CoreSet, id: CoreId) -> Bool {
  id < @cores.size and any other in 0..@cores.size {
    has(rivals, other) and @cores[other].is_older_than(@cores[id])
  }
}

fn Machine.has_elder(self, rivals: CoreSet, id: CoreId) -> Bool {
  claim result == @any_elder(rivals, id)

  for rival in core_set.members(rivals) {
    invariant every other in 0..64 {
      if has(_rest.unvisited, other) { has(rivals, other) }
    }

    invariant id >= @cores.size or every other in 0..@cores.size {
      if has(rivals, other) and not has(_rest.unvisited, other) {
        not @cores[other].is_older_than(@cores[id])
      }
    }

    if @cores[rival].is_older_than(@cores[id]) { return true }
  }

  false
}

fn Machine.abort_all(edit self, victims: CoreSet, cause: Cause, address: Address, turn: Turn) {
  proved require cause is not :explicit
  proved require @is_at(turn.cycle, turn.core)
  claim @is_at(turn.cycle, turn.core)
  claim @has_charged_only(old self, cause, address)
  claim @memory.words == old @memory.words and @cores.size == old @cores.size
  claim every other, was in old @cores {
    if has(victims, other) {
      @cores[other].is_rollback_of(was, cause.code) and @cores[other].birth == was.birth
    } else {
      @cores[other] == was and @memory.has_same_tables(old @memory, other)
    }
  }

  claim every line: u16 { @queues.busy_until(line) == (old @queues).busy_until(line) }
  claim every other in 0..@cores.size {
    @queues.waits[other] == if has(victims, other) { none } else { old @queues.waits[other] }
  }

  for victim in core_set.members(victims) {
    invariant every other in 0..@cores.size {
      is_done = has(victims, other) and not has(_rest.unvisited, other)
      @queues.waits[other] == if is_done { none } else { old @queues.waits[other] }
    }

    invariant every other in 0..64 {
      if has(_rest.unvisited, other) { has(victims, other) }
    }

    invariant every other, was in old @cores {
      if has(victims, other) and not has(_rest.unvisited, other) {
        @cores[other].is_rollback_of(was, cause.code) and @cores[other].birth == was.birth
      } else {
        @cores[other] == was and @memory.has_same_tables(old @memory, other)
      }
    }

    @end_wait(victim, turn)
    @roll_back(victim, cause, address, 0, turn.cycle)
    @schedule.put(victim, @cores[victim].clock)
  }
}

// Aborts the core's transaction, and charges that to the cause and to any address. The detail goes
// above the cause's code in the cause register.
fn Machine.roll_back(
  edit self,
  id: CoreId,
  cause: Cause,
  address: Address?,
  detail: u32,
  now: Int,
) {
  proved require (address is none) == (cause is :explicit)
  proved require id >= @cores.size or @cores[id].has_begun_by(now)
  claim @memory.words == old @memory.words and @cores.size == old @cores.size
  claim @cores[id].clock == now + @config.abort_cycles
  claim @memory.is_idle(id) and @cores[id].birth == old @cores[id].birth
  claim @cores[id].is_rollback_of(old @cores[id], (cause.code + 256 * detail) % (1 << 32))
  claim every other, was in old @cores {
    other == id or (@cores[other] == was and @memory.has_same_tables(old @memory, other))
  }

  claim @has_charged_only(old self, cause, address)

  @memory.discard(id)
  wasted = @cores[id].abort(cause.code | (detail <<% 8), now + @config.abort_cycles)
  @by_cause[Int(cause)].charge(wasted)
  if address is some(blamed) { @by_address.get_or_insert(blamed, Blame {}).charge(wasted) }
}

fn Blame.charge(edit self, wasted_cycles: Int) {
  @aborts += 1
  @wasted_cycles += wasted_cycles
}
