// The rules that the machine is proved to keep, each under its own name. A rule is about one step,
// from `was` to here. In most, that step is core `id` carrying out the instruction. None of this is
// built, and the machine's code mustn't share it.
part of machine

// Transactions

// A transaction changes shared memory only by committing, and then with all of its writes.
spec fn Machine.writes_all_or_none(
  self,
  was: Machine,
  id: CoreId,
  instruction: Instruction,
) -> Bool {
  if was.cores[id].is_in_transaction() {
    if instruction.op is :commit and not was.has_older_reader(id) {
      every address: Address { @memory.words[address] == was.memory.seen_by(id, address) }
    } else {
      @memory.words == was.memory.words
    }
  }
}

// For as long as a transaction is open, a line stays in its tables, and no word of that line
// changes in shared memory.
spec fn Machine.loses_no_update(self, was: Machine) -> Bool {
  every other, each in @cores {
    every address: Address {
      if each.is_in_transaction() and was.memory.holds(other, address) {
        @memory.holds(other, address) and @memory.words[address] == was.memory.words[address]
      }
    }
  }
}

// An age is the cycle of the first `begin`. Only that core's `commit` or `giveup` ends it.
spec fn Machine.keeps_ages(self, was: Machine, id: CoreId, instruction: Instruction) -> Bool {
  every other, before in was.cores {
    @cores[other].birth == match instruction.op {
      :begin if other == id => some(before.birth else before.clock)
      :commit if other == id and not was.has_older_reader(id) => none
      :giveup if other == id => none
      else => before.birth
    }
  }
}

// `begin` saves what an abort restores.
spec fn Machine.saves_checkpoint(self, was: Machine, id: CoreId, instruction: Instruction) -> Bool {
  @cores[id].checkpoint is some(saved)
    and saved.registers == was.cores[id].registers
    and saved.cause_register == instruction.a
    and saved.handler == instruction.target
}

// Aborts

// Just the transactions that lose are aborted, and each gets its registers back.
spec fn Machine.aborts_just_the_losers(
  self,
  was: Machine,
  id: CoreId,
  instruction: Instruction,
) -> Bool {
  every other, before in was.cores {
    match was.abort_code(id, instruction, other) {
      some(code) => @cores[other].is_rollback_of(before, code)
      none if other != id => @has_left_alone(was, other)
      none => instruction.op is :begin | :commit or @cores[other].checkpoint == before.checkpoint
    }
  }
}

// A transaction never disturbs an older transaction.
spec fn Machine.spares_elders(self, was: Machine, id: CoreId) -> Bool {
  every other, before in was.cores {
    if was.cores[id].is_in_transaction() and before.is_older_than(was.cores[id]) {
      @cores[other] == before
    }
  }
}

// Accesses

// An access that doesn't abort its own core does what README.md says.
spec fn Machine.makes_its_access(self, was: Machine, id: CoreId, instruction: Instruction) -> Bool {
  if @cores[id].is_in_transaction() == was.cores[id].is_in_transaction() {
    Address.of(was.cores[id].value_of(instruction.x)) is some(address)
      and @has_accessed(was, id, instruction, address)
  }
}

// A `peek` that's made shows a word of shared memory, or else its own core's write.
spec fn Machine.shows_no_foreign_write(
  self,
  was: Machine,
  id: CoreId,
  instruction: Instruction,
) -> Bool {
  if @cores[id].is_in_transaction() == was.cores[id].is_in_transaction() {
    value = @cores[id].registers[instruction.a]
    Address.of(was.cores[id].value_of(instruction.x)) is some(address)
      and (value == was.memory.words[address]
        or was.memory.pending(id).has(memory.Write { address, value }))
  }
}

// A `peek` disturbs no other core, and outside a transaction it leaves no trace in any table.
spec fn Machine.disturbs_nobody(self, was: Machine, id: CoreId) -> Bool {
  (every other in 0..was.cores.size { other == id or @has_left_alone(was, other) })
    and (was.cores[id].is_in_transaction() or @memory == was.memory)
}

// Queues

// A miss is only made once its line is free, and never ahead of a core that was waiting first.
spec fn Machine.misses_in_order(self, was: Machine) -> Bool {
  every line: LineId {
    if @has_missed_on(was, line) {
      was.schedule.next() is some(taken) and not was.queues.holds_up(taken.core, line, taken.cycle)
    }
  }
}

// Only an access that misses, and is made, moves a line.
spec fn Machine.moves_only_its_line(
  self,
  was: Machine,
  id: CoreId,
  instruction: Instruction,
) -> Bool {
  every line: LineId {
    if @has_missed_on(was, line) {
      was.missed_line(id, instruction) == line and was.abort_code(id, instruction, id) is none
    }
  }
}

// Each line that was missed on in the cycle `now` is busy for --transfer-cycles, and every
// other line is as busy as it was.
spec fn Machine.occupies_missed_lines(self, was: Machine, now: Int) -> Bool {
  every line: LineId {
    if @config.transfer_cycles > 0 and @has_missed_on(was, line) {
      @queues.busy_until(line) is some(cycle) and cycle == now + @config.transfer_cycles
    } else {
      @queues.busy_until(line) == was.queues.busy_until(line)
    }
  }
}

// A waiter keeps its place until it's aborted or its own turn comes.
spec fn Machine.keeps_waiters_in_place(self, was: Machine) -> Bool {
  every other, before in was.cores {
    was.schedule.next()?.core == other
      or @cores[other].tally.aborts > before.tally.aborts
      or @queues.waits[other] == was.queues.waits[other]
  }
}

// An abort ends its core's wait, and every other waiter keeps its place.
spec fn Machine.ends_just_the_losers_waits(
  self,
  was: Machine,
  id: CoreId,
  instruction: Instruction,
) -> Bool {
  every other in 0..@cores.size {
    is_aborted = was.abort_code(id, instruction, other) is not none
    @queues.waits[other] == if is_aborted { none } else { was.queues.waits[other] }
  }
}

// The report's numbers

// Each commit, give-up and abort is counted once, on its own core.
spec fn Machine.counts_each_once(self, was: Machine, id: CoreId, instruction: Instruction) -> Bool {
  every other, before in was.cores {
    tally = @cores[other].tally
    gives_up = other == id and instruction.op is :giveup and before.birth is not none
    aborts = was.abort_code(id, instruction, other) is not none
    commits = other == id and instruction.op is :commit and not aborts
    tally.commits == before.tally.commits + Int(commits)
      and tally.give_ups == before.tally.give_ups + Int(gives_up)
      and tally.aborts == before.tally.aborts + Int(aborts)
  }
}

// No abort is charged to any address but the instruction's own. For a `commit`, that's a word that
// it wrote, in a line that another transaction has read.
spec fn Machine.blames_only_its_address(
  self,
  was: Machine,
  id: CoreId,
  instruction: Instruction,
) -> Bool {
  every each: Address {
    is_own = if instruction.op is :commit {
      was.memory.has_other_reader(id, each)
        and any write in was.memory.pending(id) { write.address == each }
    } else {
      each == was.cores[id].value_of(instruction.x)
    }

    is_own or @by_address.get(each) == was.by_address.get(each)
  }
}

// Faults

// Whether the instruction would be one of the faults that NOTES.md lists, if it started now.
spec fn Machine.is_fault(self, id: CoreId, instruction: Instruction) -> Bool {
  x = @cores[id].value_of(instruction.x)
  match instruction.op {
    :div | :rem => x == 0
    :begin | :giveup | :halt => @cores[id].is_in_transaction()
    :commit | :abort => not @cores[id].is_in_transaction()
    else => access_made_by(instruction) is not none and x > 65_535
  }
}
