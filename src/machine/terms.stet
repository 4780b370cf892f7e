// The terms that the machine's claims are written in. They come from README.md, and go by the
// cores' own tables. None of this is built, and the machine's code mustn't share it.
part of machine

// The kind of access that the instruction makes, if it makes one.
spec fn access_made_by(instruction: Instruction) -> Access? {
  match instruction.op {
    :load => :read
    :peek => :peek
    :store | :swap | :xadd | :cas => :write
    else => none
  }
}

// What goes in the cause register of core `other`, if core `id`'s instruction aborts it.
spec fn Machine.abort_code(self, id: CoreId, instruction: Instruction, other: CoreId) -> Int? {
  if id >= @cores.size { return none }
  x = @cores[id].value_of(instruction.x)
  match instruction.op {
    :abort if other == id => (5 + 256 * Int(x)) % (1 << 32)
    :commit if other == id and @has_older_reader(id) => 1
    else => @access_code(id, try Address.of(x), try access_made_by(instruction), other)
  }
}

// The same for an access, which is to say who loses by it. The codes are README.md's.
spec fn Machine.access_code(
  self,
  id: CoreId,
  address: Address,
  access: Access,
  other: CoreId,
) -> Int? {
  if id >= @cores.size { return none }
  loses_to_winner =
    other != id and access is not :peek and @memory.conflicts_with(other, address, access)
  if not @cores[id].is_in_transaction() {
    // An access from outside a transaction always wins.
    if loses_to_winner { 2 } else { none }
  } else if @memory.overflows(id, address, access) {
    // A transaction that outgrows a table is rolled back, and nobody else is.
    if other != id { none } else if access is :write { 4 } else { 3 }
  } else if any elder, each in @cores {
    @memory.conflicts_with(elder, address, access) and each.is_older_than(@cores[id])
  } {
    // So is one that conflicts with an older transaction.
    if other == id { 1 } else { none }
  } else {
    if loses_to_winner { 1 } else { none }
  }
}

// Whether nothing stands in the access's way. A peek may pass a writer, though a transaction's may
// only pass a younger one.
spec fn Machine.may_go_ahead(self, id: CoreId, address: Address, access: Access) -> Bool {
  id < @cores.size
    and (access is :peek or @memory.is_clear_for(id, address, access))
    and if @cores[id].is_in_transaction() {
      not @memory.overflows(id, address, access) and every other, each in @cores {
        if other != id and @memory.has_written(other, address) { @cores[id].is_older_than(each) }
      }
    }
}

// Whether any of the rivals is older than the core.
spec fn Machine.has_older_rival(self, rivals: CoreSet, id: CoreId) -> Bool {
  id < @cores.size and any other in 0..@cores.size {
    has(rivals, other) and @cores[other].is_older_than(@cores[id])
  }
}

// Whether an older transaction's read table has a line that the core's transaction has written.
spec fn Machine.has_older_reader(self, id: CoreId) -> Bool {
  id < @cores.size and any write in @memory.pending(id) {
    any elder, each in @cores {
      @memory.has_read(elder, write.address) and each.is_older_than(@cores[id])
    }
  }
}

// Whether the core has gone from `was` to here by making this access.
spec fn Machine.has_accessed(
  self,
  was: Machine,
  id: CoreId,
  instruction: Instruction,
  address: Address,
) -> Bool {
  @has_read_or_written(was, id, instruction, address) and @cores[id].pc == was.cores[id].pc + 1
}

// The same, apart from moving on to the next instruction.
spec fn Machine.has_read_or_written(
  self,
  was: Machine,
  id: CoreId,
  instruction: Instruction,
  address: Address,
) -> Bool {
  if id >= @cores.size or id >= was.cores.size { return false }
  (before, after) = (was.cores[id], @cores[id])
  (a, b) = (before.registers[instruction.a], before.registers[instruction.b])
  found = was.memory.view(id, address)
  left = match instruction.op {
    :store | :swap => Int(a)
    :xadd => (Int(found) + a) % (1 << 32)
    :cas if found == a => Int(b)
    else => Int(found)
  }

  has_right_registers = every r in 0..isa.register_count {
    after.registers[r]
      == if r == instruction.a and instruction.op is not :store {
        found
      } else {
        before.registers[r]
      }
  }

  has_right_words = every each: Address {
    @memory.view(id, each) == if each == address { left } else { was.memory.view(id, each) }
  }

  // A transaction never runs on untracked, and a plain access has no table to hide a write in.
  is_tracked = if not before.is_in_transaction() {
    @memory.is_idle(id)
  } else if access_made_by(instruction) is some(:write) {
    @memory.has_written(id, address)
  } else {
    @memory.has_read(id, address)
  }

  has_right_registers and has_right_words and is_tracked
}

// Whether the core and its tables are just as they were in `was`.
spec fn Machine.has_left_alone(self, was: Machine, id: Int) -> Bool {
  @cores.get(id) is some(each)
    and was.cores.get(id) == each
    and @memory.has_same_tables(was.memory, id)
}

// Whether no other cause or address has been charged with anything since `was`.
spec fn Machine.has_charged_only(self, was: Machine, cause: Cause, address: Address?) -> Bool {
  has_right_cause = every at in 0..Cause.all.size {
    at == Int(cause) or @by_cause.get(at) == was.by_cause.get(at)
  }

  has_right_cause and every each: Address {
    each == address or @by_address.get(each) == was.by_address.get(each)
  }
}

// The line that the core's instruction would miss on, if it started now.
spec fn Machine.missed_line(self, id: CoreId, instruction: Instruction) -> LineId? {
  if id >= @cores.size { return none }
  access = try access_made_by(instruction)
  line = @memory.line_of(try Address.of(@cores[id].value_of(instruction.x)))
  if @caches.would_miss(id, line, access is :write) { line } else { none }
}

// Whether a miss has been made on the line since `was`.
spec fn Machine.has_missed_on(self, was: Machine, line: LineId) -> Bool {
  @caches.holders_of(line) != was.caches.holders_of(line)
}

spec fn Machine.is_at_halt(self, id: Int) -> Bool {
  @cores.get(id) is some(each)
    and @program_of.get(id) is some(dealt)
    and @programs.get(dealt)?.code.get(each.pc)?.op is some(:halt)
}

// Whether the core has got to a `halt` that isn't a fault, in no more cycles than the limit allows.
spec fn Machine.has_finished(self, id: Int) -> Bool {
  @cores.get(id) is some(each)
    and @is_at_halt(id)
    and not each.is_in_transaction()
    and each.clock <= @config.max_cycles
}

// What holds at the end of a run. Each core has halted or reached the limit, and the run counts as
// finished exactly when every core got to its `halt` within the limit.
pub spec fn Machine.is_over(self) -> Bool {
  (every id, each in @cores { @is_at_halt(id) or each.clock >= @config.max_cycles })
    and @has_halted() == every id in 0..@cores.size { @has_finished(id) }
}

// Whether the schedule has the core down for the cycle on its own clock, or else it has halted, or
// else it's waiting for a line, until the limit at the latest.
spec fn Machine.is_scheduled(self, id: Int) -> Bool {
  0 <= id < @cores.size and match @schedule.due(id) {
    some(cycle) if @is_waiting(id) => cycle <= @config.max_cycles and not @is_at_halt(id)
    some(cycle) => cycle == @cores[id].clock
    none => @has_finished(id) and not @is_waiting(id)
  }
}

spec fn Machine.is_waiting(self, id: Int) -> Bool {
  0 <= id < core_set.max_cores and @queues.waits[id] is not none
}

// Whether the core is scheduled, and for no cycle before this one.
spec fn Machine.is_due_from(self, id: Int, now: Int) -> Bool {
  @is_scheduled(id) and (@schedule.due(id) else now) >= now
}

// What holds between turns. No core is still to run in a cycle before one in which an open
// transaction began.
pub spec fn Machine.is_in_step(self) -> Bool {
  every id in 0..@cores.size {
    @is_scheduled(id) and every other in @cores {
      if @schedule.due(id) is some(cycle) { other.has_begun_by(cycle) }
    }
  }
}

// Whether the core is the earliest of those that haven't halted and aren't waiting for a line, and
// the lowest in a tie.
spec fn Machine.is_turn_of(self, id: CoreId) -> Bool {
  id < @cores.size
    and @schedule.due(id) is not none
    and not @is_waiting(id)
    and every other, each in @cores {
      @schedule.due(other) is none
        or @is_waiting(other)
        or (@cores[id].clock, id) <= (each.clock, other)
    }
}

// Whether the turn is the schedule's earliest, and within the limit on cycles.
spec fn Machine.is_next_turn(self, turn: Turn) -> Bool {
  turn.cycle <= @config.max_cycles
    and @schedule.due(turn.core) == turn.cycle
    and every other in 0..@cores.size {
      if @schedule.due(other) is some(cycle) { (turn.cycle, turn.core) <= (cycle, other) }
    }
}

// What holds while one core takes its turn in the cycle `now`. No transaction began after that
// cycle, and no other core is still to run before it.
spec fn Machine.is_mid_turn(self, now: Int, running: CoreId) -> Bool {
  now <= @config.max_cycles and every id, each in @cores {
    each.has_begun_by(now)
      and if id == running {
        each.clock >= now and not @is_waiting(id)
      } else {
        @is_due_from(id, now)
      }
  }
}
