// Carrying out one instruction. README.md's rules for transactions are claimed here.
part of machine

const begin_cycles = 4
const commit_cycles = 4

// Carries out the instruction, unless it's one that the core can run alone.
inline fn Machine.execute(edit self, id: CoreId, instruction: Instruction) {
  // Instructions take effect in the order of their cycles, and none sets a clock to before its own.
  proved require @is_turn_of(id) and @is_mid_turn(@cores[id].clock, id)
  claim @is_mid_turn(old @cores[id].clock, id)

  // A transaction changes shared memory only by committing, and then with all of its writes.
  claim if succeeds and (old @cores)[id].is_in_transaction() {
    if instruction.op is :commit and not (old self).has_older_reader(id) {
      every address: Address { @memory.words[address] == (old @memory).seen_by(id, address) }
    } else {
      @memory.words == old @memory.words
    }
  }

  // No update is lost. For as long as a transaction is open, a line stays in its tables, and no
  // word of that line changes in shared memory.
  claim every other, each in @cores {
    every address: Address {
      if each.is_in_transaction() and (old @memory).holds(other, address) {
        @memory.holds(other, address) and @memory.words[address] == old @memory.words[address]
      }
    }
  }

  // An age is the cycle of the first `begin`. Only that core's `commit` or `giveup` ends it.
  claim if succeeds {
    every other, was in old @cores {
      @cores[other].birth == match instruction.op {
        :begin if other == id => some(was.birth else was.clock)
        :commit if other == id and not (old self).has_older_reader(id) => none
        :giveup if other == id => none
        else => was.birth
      }
    }
  }

  // An access that doesn't abort its own core does what README.md says.
  claim if succeeds
      and access_made_by(instruction) is not none
      and @cores[id].is_in_transaction() == (old @cores)[id].is_in_transaction() {
    Address.of((old @cores)[id].value_of(instruction.x)) is some(address)
      and @has_accessed(old self, id, instruction, address)
  }

  // A `peek` that's made shows a word of shared memory, or else its own core's write.
  claim if succeeds
      and instruction.op is :peek
      and @cores[id].is_in_transaction() == (old @cores)[id].is_in_transaction() {
    value = @cores[id].registers[instruction.a]
    Address.of((old @cores)[id].value_of(instruction.x)) is some(address)
      and (value == old @memory.words[address]
        or (old @memory).pending(id).has(memory.Write { address, value }))
  }

  // It disturbs no other core, and outside a transaction it leaves no trace in any table.
  claim if instruction.op is :peek {
    every other in 0..(old @cores).size { other == id or @has_left_alone(old self, other) }
  }

  claim if instruction.op is :peek and not (old @cores)[id].is_in_transaction() {
    @memory == old @memory
  }

  // It aborts just the transactions that the rules say, and each gets its registers back.
  claim if succeeds {
    every other, was in old @cores {
      match (old self).abort_code(id, instruction, other) {
        some(code) => @cores[other].is_rollback_of(was, code)
        none if other != id => @has_left_alone(old self, other)
        none => instruction.op is :begin | :commit or @cores[other].checkpoint == was.checkpoint
      }
    }
  }

  // A transaction's instruction never disturbs an older transaction.
  claim every other, was in old @cores {
    if (old @cores)[id].is_in_transaction() and was.is_older_than((old @cores)[id]) {
      @cores[other] == was
    }
  }

  // `begin` saves what an abort restores, and `commit` ends the transaction.
  claim if succeeds and instruction.op is :begin {
    @cores[id].checkpoint is some(saved)
      and saved.registers == (old @cores)[id].registers
      and saved.cause_register == instruction.a
      and saved.handler == instruction.target
  }

  claim if succeeds and instruction.op is :commit { not @cores[id].is_in_transaction() }

  // Each commit, give-up and abort is counted once, on its own core.
  claim if succeeds {
    every other, was in old @cores {
      tally = @cores[other].tally
      gives_up = other == id and instruction.op is :giveup and was.birth is not none
      aborts = (old self).abort_code(id, instruction, other) is not none
      commits = other == id and instruction.op is :commit and not aborts
      tally.commits == was.tally.commits + Int(commits)
        and tally.give_ups == was.tally.give_ups + Int(gives_up)
        and tally.aborts == was.tally.aborts + Int(aborts)
    }
  }

  // An abort ends its core's wait, and every other waiter keeps its place.
  claim if succeeds {
    every other in 0..@cores.size {
      is_aborted = (old self).abort_code(id, instruction, other) is not none
      @queues.waits[other] == if is_aborted { none } else { old @queues.waits[other] }
    }
  }

  // Only a miss that's made moves its line, or makes it busy.
  claim @has_occupied_lines(old self, old @cores[id].clock)
  claim every line: u16 {
    if @has_missed_on(old self, line) {
      (old self).missed_line(id, instruction) == line
        and (old self).abort_code(id, instruction, id) is none
    }
  }

  // No abort is charged to any address but the instruction's own. For a `commit`, that's a word
  // that it wrote, in a line that another transaction has read.
  claim every each: Address {
    is_own = if instruction.op is :commit {
      (old @memory).has_other_reader(id, each)
        and any write in (old @memory).pending(id) { write.address == each }
    } else {
      each == (old @cores)[id].value_of(instruction.x)
    }

    is_own or @by_address.get(each) == (old @by_address).get(each)
  }

  // No other instruction touches memory or a table.
  claim if access_made_by(instruction) is none and instruction.op is not (:commit | :abort) {
    @memory == old @memory
  }

  // It fails for the faults that NOTES.md lists, and for nothing else.
  claim fails == match instruction.op {
    :div | :rem => (old @cores)[id].value_of(instruction.x) == 0
    :begin | :giveup | :halt => (old @cores)[id].is_in_transaction()
    :commit | :abort => not (old @cores)[id].is_in_transaction()
    else =>
      access_made_by(instruction) is not none and (old @cores)[id].value_of(instruction.x) > 65_535
  }

  x = @cores[id].value_of(instruction.x)
  if instruction.op.access is some(access) {
    @make_access(id, instruction, access, Address.of(x) else fail Mistake.bad_address)
    return
  }

  is_in_transaction = @cores[id].is_in_transaction()
  match instruction.op {
    :halt | :begin | :giveup if is_in_transaction => fail Mistake.in_transaction
    :commit | :abort if not is_in_transaction => fail Mistake.no_transaction
    :div | :rem if x == 0 => fail Mistake.division_by_zero
    :begin => @cores[id].begin(instruction.a, instruction.target, begin_cycles)
    :commit => @commit(id)
    :abort => @roll_back(id, :explicit, none, x, @cores[id].clock)
    :giveup => @cores[id].give_up()
    else => {}
  }
}

// Commits, unless another transaction has peeked at a line that this one wrote, and is still open.
// That one is the older, or it would have lost, so it has to survive and what it read has to stay.
inline fn Machine.commit(edit self, id: CoreId) {
  if @memory.peeked_write(id) is some(address) {
    @roll_back(id, :conflict, address, 0, @cores[id].clock)
    return
  }

  @memory.commit(id)
  @cores[id].commit(commit_cycles)
}
