// One core: its registers, its clock, the instructions that no other core can observe, and its own
// side of a transaction. The reads and writes of a transaction are tracked in memory.stet.
import ./core_set { CoreCount, CoreId }
import ./isa { Instruction, Operand, Register }

pub type Registers = [u32; isa.register_count]

// Why a transaction was aborted. Its handler finds the code in the low byte of the cause register.
pub table Cause  | code: u32 | description: Str {
  conflict       | 1         | "conflict with an older transaction"
  plain_access   | 2         | "access from outside a transaction"
  read_overflow  | 3         | "read table overflow"
  write_overflow | 4         | "write table overflow"
  explicit       | 5         | "abort instruction"
}

// The cycle in which a transaction's first attempt began.
pub type Birth = Int

// What `begin` saves for an abort.
pub data Checkpoint { registers: Registers, cause_register: Register, handler: u16, began_at: Int }

// What a core has done with its time. A cycle is in at most one of the four counts of cycles.
pub data Tally {
  commits: Int = 0,
  aborts: Int = 0,
  give_ups: Int = 0,
  committed_cycles: Int = 0,
  wasted_cycles: Int = 0,
  paused_cycles: Int = 0,
  queued_cycles: Int = 0,
}

spec fn Tally.counted_cycles(self) -> Int {
  @committed_cycles + @wasted_cycles + @paused_cycles + @queued_cycles
}

pub type Core {
  pub readonly id: CoreId,
  core_count: CoreCount,
  pub readonly registers: Registers = [0; isa.register_count],
  pub readonly pc: Size = 0,
  pub readonly clock: Int = 0,  // This is the cycle in which its next instruction starts.
  pub readonly checkpoint: Checkpoint? = none,  // It has one while it's in a transaction.
  pub readonly birth: Birth? = none,  // This outlasts an abort, so that the retry inherits it.
  pub readonly tally: Tally = Tally {},
}
  claim if @checkpoint is not none { @birth is not none }
  claim every method { @id == old @id }

  // Nothing that a transaction does can touch what its abort will restore.
  claim every method except [begin, commit, abort] { @checkpoint == old @checkpoint }

  // A retry keeps its original age.
  claim every method except [commit, give_up] {
    if old @birth is not none { @birth == old @birth }
  }

  // Only a commit is counted as one, and the same goes for an abort.
  claim every method except [commit] {
    @tally.commits == old @tally.commits and @tally.committed_cycles == old @tally.committed_cycles
  }

  claim every method except [abort] {
    @tally.aborts == old @tally.aborts and @tally.wasted_cycles == old @tally.wasted_cycles
  }

  // Each cycle is counted once. No count is negative, and together they never come to more than the
  // time before the open transaction, whose cycles wait until it ends.
  claim @tally.committed_cycles >= 0 and @tally.wasted_cycles >= 0 and @tally.paused_cycles >= 0
  claim @tally.queued_cycles >= 0
  claim @tally.counted_cycles() <= (@checkpoint?.began_at else @clock) <= @clock

  // A cycle that has passed as "other" is never counted later, and none of a transaction's is one.
  claim every method { @other_cycles() >= (old self).other_cycles() }
  claim every method {
    if old @checkpoint is not none or @checkpoint is not none {
      @other_cycles() == (old self).other_cycles()
    }
  }

// The cycles outside any transaction, pause or wait for a line.
pub spec fn Core.other_cycles(self) -> Int {
  (@checkpoint?.began_at else @clock) - @tally.counted_cycles()
}

pub fn Core.new(id: CoreId, core_count: CoreCount) -> Core { Core { id, core_count } }

pub inline fn Core.value_of(self, operand: Operand) -> u32 { value_in(@registers, operand) }

inline fn value_in(registers: Registers, operand: Operand) -> u32 {
  match operand {
    :number(number) => number
    :register(register) => registers[register]
  }
}

pub fn Core.set(edit self, register: Register, value: u32) { @registers[register] = value }

// Moves past an instruction that the machine has carried out.
pub fn Core.advance(edit self, cycles: Size) {
  @pc += 1
  @clock += cycles
}

// Whether this is `was` with nothing changed but the time. That's counted once: as queued, or else
// with the transaction when it ends.
pub spec fn Core.has_only_waited(self, was: Core) -> Bool {
  queued = if was.checkpoint is none { @clock - was.clock } else { 0 }
  @tally.queued_cycles == was.tally.queued_cycles + queued
    and @tally == Tally { ..was.tally, queued_cycles: @tally.queued_cycles }
    and (@registers, @pc, @checkpoint, @birth) == (was.registers, was.pc, was.checkpoint, was.birth)
}

// Catches up after a wait for a line, during which the clock stood still.
pub fn Core.wait_until(edit self, cycle: Int) {
  require cycle >= @clock
  claim @clock == cycle and @has_only_waited(old self)

  if @checkpoint is none { @tally.queued_cycles += cycle - @clock }
  @clock = cycle
}

pub inline fn Core.is_in_transaction(self) -> Bool { @checkpoint is not none }

// Whether its transaction, if it's in one, began in this cycle or earlier.
pub spec fn Core.has_begun_by(self, cycle: Int) -> Bool {
  if @checkpoint is some(saved) { saved.began_at <= cycle }
}

// Within a cycle the lower core goes first, so that settles a tie.
pub inline fn Core.is_older_than(self, other: Core) -> Bool {
  // The transaction that first began earlier is the older.
  claim if @birth is some(mine) and other.birth is some(theirs) {
    result == if mine == theirs { @id < other.id } else { mine < theirs }
  }

  @birth is some(mine) and other.birth is some(theirs) and (mine, @id) < (theirs, other.id)
}

// Starts a transaction. It's born in this cycle, unless it's a retry.
pub fn Core.begin(edit self, cause_register: Register, handler: u16, cycles: Size) {
  require not @is_in_transaction()
  claim @checkpoint is some(saved)
    and saved.registers == old @registers
    and saved.cause_register == cause_register
    and saved.handler == handler
    and saved.began_at == old @clock
  claim @birth == (old @birth else old @clock)

  @checkpoint = Checkpoint { registers: @registers, cause_register, handler, began_at: @clock }
  if @birth is none { @birth = @clock }
  @advance(cycles)
}

pub fn Core.commit(edit self, cycles: Size) {
  claim not @is_in_transaction() and @birth is none
  claim @registers == old @registers
  claim old @checkpoint is some(saved)
    and @tally.committed_cycles == old @tally.committed_cycles + @clock - saved.began_at

  began_at = @checkpoint?.began_at else panic("only a transaction can commit")
  @checkpoint = none
  @birth = none
  @advance(cycles)
  @tally.commits += 1
  @tally.committed_cycles += @clock - began_at
}

// Whether this is `was` after an abort: at its handler, with every register as it was at `begin`
// except the one that reports the cause, and with one more abort counted. All of its cycles since
// `begin` are wasted.
pub spec fn Core.is_rollback_of(self, was: Core, cause: Int) -> Bool {
  was.checkpoint is some(saved)
    and @checkpoint is none
    and @pc == saved.handler
    and @tally.aborts == was.tally.aborts + 1
    and @tally.wasted_cycles == was.tally.wasted_cycles + @clock - saved.began_at
    and @tally.commits == was.tally.commits
    and @tally.give_ups == was.tally.give_ups
    and every r in 0..isa.register_count {
      @registers[r] == if r == saved.cause_register { cause } else { Int(saved.registers[r]) }
    }
}

// Rolls the transaction back, and returns the cycles that it wasted. The handler starts in the
// cycle `resumes_at`, even if the core had run further ahead than that.
pub fn Core.abort(edit self, cause: u32, resumes_at: Int) -> Int {
  proved require @has_begun_by(resumes_at)

  // An abort restores every register except the one that reports its cause.
  claim @is_rollback_of(old self, cause)
  claim not @is_in_transaction() and @birth == old @birth

  saved = @checkpoint else panic("only a transaction can abort")
  wasted = resumes_at - saved.began_at
  @registers = saved.registers
  @registers[saved.cause_register] = cause
  @pc = saved.handler
  @clock = resumes_at
  @checkpoint = none
  @tally.aborts += 1
  @tally.wasted_cycles += wasted
  wasted
}

// Forgets the aborted transaction, if there is one, so that the next `begin` isn't a retry.
pub fn Core.give_up(edit self) {
  require not @is_in_transaction()
  claim @birth is none

  if @birth is not none { @tally.give_ups += 1 }
  @birth = none
  @advance(1)
}

// Runs the instructions that start before `horizon`, and stops at the first that concerns the rest
// of the machine. That includes a division by zero, since it ends the run.
pub fn Core.run_alone(edit self, code: [Instruction], horizon: Int) {
  claim @clock >= old @clock

  // The clock is out of date until the end, so the loop calls none of Core's methods.
  var pc = @pc, clock = @clock
  while clock < horizon {
    // Only cycles that have passed in this call are added to the pauses.
    invariant 0 <= @tally.paused_cycles - old @tally.paused_cycles <= clock - @clock

    instruction = code[pc]
    a = instruction.a
    b = @registers[instruction.b]
    x = value_in(@registers, instruction.x)
    var next = pc + 1, cycles = 1
    match instruction.op {
      :set | :param => @registers[a] = x
      :core => @registers[a] = u32(@id)
      :cores => @registers[a] = u32(@core_count)
      :mix => @registers[a] = mix(x)
      :work => cycles = max(Int(x), 1)
      :pause => {
        cycles = max(Int(x), 1)
        if @checkpoint is none { @tally.paused_cycles += cycles }
      }
      :add => @registers[a] = b +% x
      :sub => @registers[a] = b -% x
      :mul => @registers[a] = b *% x
      :div => if x == 0 { break } else { @registers[a] = b / x }
      :rem => if x == 0 { break } else { @registers[a] = b % x }
      :bit_and => @registers[a] = b & x
      :bit_or => @registers[a] = b | x
      :bit_xor => @registers[a] = b ^ x
      :shl => @registers[a] = b <<% (x % 32)
      :shr => @registers[a] = b >> (x % 32)
      :jump => next = instruction.target
      :jeq => if @registers[a] == x { next = instruction.target }
      :jne => if @registers[a] != x { next = instruction.target }
      :jlt => if @registers[a] < x { next = instruction.target }
      :jge => if @registers[a] >= x { next = instruction.target }
      // These are named, since an `else` adds a range check that slows this loop by a twentieth.
      :load | :store | :swap | :xadd | :cas | :peek => break
      :halt | :begin | :commit | :abort | :giveup => break
    }

    pc = next
    clock += cycles
  }

  @pc = pc
  @clock = clock
}

// A hash, which turns a counter into random numbers. Since the counter is in a register, an abort
// rewinds them like everything else.
fn mix(x: u32) -> u32 {
  var bits = x +% 0x9e37_79b9
  bits = (bits ^ (bits >> 16)) *% 0x85eb_ca6b
  bits = (bits ^ (bits >> 13)) *% 0xc2b2_ae35
  bits ^ (bits >> 16)
}
