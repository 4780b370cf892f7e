// Carrying out one instruction. The rules that it's held to are in rules.stet.
part of machine

const begin_cycles = 4
const commit_cycles = 4

// Carries out the instruction, unless it's one that the core can run alone.
inline fn Machine.execute(edit self, id: CoreId, instruction: Instruction) {
  // Instructions take effect in the order of their cycles, and none sets a clock to before its own.
  proved require @is_turn_of(id) and @is_mid_turn(@cores[id].clock, id)
  claim @is_mid_turn(old @cores[id].clock, id)
  claim fails == (old self).is_fault(id, instruction)

  // Transactions
  claim if succeeds { @writes_all_or_none(old self, id, instruction) }
  claim @loses_no_update(old self)
  claim if succeeds { @keeps_ages(old self, id, instruction) }
  claim if succeeds and instruction.op is :begin { @saves_checkpoint(old self, id, instruction) }
  claim if succeeds and instruction.op is :commit { not @cores[id].is_in_transaction() }

  // Aborts
  claim if succeeds { @aborts_just_the_losers(old self, id, instruction) }
  claim @spares_elders(old self, id)

  // Accesses. Apart from those, only the end of a transaction touches memory or a table.
  claim if access_made_by(instruction) is none {
    instruction.op is :commit | :abort or @memory == old @memory
  } else {
    fails or @makes_its_access(old self, id, instruction)
  }

  claim if succeeds and instruction.op is :peek {
    @shows_no_foreign_write(old self, id, instruction)
  }

  claim if instruction.op is :peek { @disturbs_nobody(old self, id) }

  // Queues
  claim @moves_only_its_line(old self, id, instruction)
  claim @occupies_missed_lines(old self, old @cores[id].clock)
  claim if succeeds { @ends_just_the_losers_waits(old self, id, instruction) }

  // The report's numbers
  claim if succeeds { @counts_each_once(old self, id, instruction) }
  claim @blames_only_its_address(old self, id, instruction)

  x = @cores[id].value_of(instruction.x)
  if instruction.op.access is some(access) {
    @make_access(id, instruction, access, Address.of(x) else fail FaultKind.bad_address)
    return
  }

  is_in_transaction = @cores[id].is_in_transaction()
  match instruction.op {
    :halt | :begin | :giveup if is_in_transaction => fail FaultKind.in_transaction
    :commit | :abort if not is_in_transaction => fail FaultKind.no_transaction
    :div | :rem if x == 0 => fail FaultKind.division_by_zero
    :begin => @cores[id].begin(instruction.a, instruction.target, begin_cycles)
    :commit => @commit(id)
    :abort => @roll_back(id, :explicit, none, x, @cores[id].clock)
    :giveup => @cores[id].give_up()
    else => {}
  }
}

// Commits, unless another transaction has peeked at a line that this one wrote, and is still open.
// That one is the older, or it would have lost, so it has to survive and what it read has to stay.
inline fn Machine.commit(edit self, id: CoreId) {
  if @memory.peeked_write(id) is some(address) {
    @roll_back(id, :conflict, address, 0, @cores[id].clock)
    return
  }

  @memory.commit(id)
  @cores[id].commit(commit_cycles)
}
