// Waiting for lines. A core that waits takes no turns meanwhile, and its clock stays at its
// arrival. The first in a queue is scheduled for when the line is free. The rest are scheduled for
// the limit on cycles, and each is called sooner when the one ahead of it leaves.
part of machine

// Either ends any wait of the core's and returns true, or has it wait in place of taking its turn.
inline fn Machine.may_start(edit self, turn: Turn, instruction: Instruction) -> Bool {
  proved require @is_in_step() and @is_next_turn(turn) and @config.transfer_cycles > 0
  proved require instruction.op is :halt or not @is_at_halt(turn.core)
  claim if result {
    @is_turn_of(turn.core)
      and @is_mid_turn(turn.cycle, turn.core)
      and @cores[turn.core].clock == turn.cycle
  } else {
    @is_in_step()
  }

  claim @cores.size == old @cores.size
    and @missed_line(turn.core, instruction) == (old self).missed_line(turn.core, instruction)
  claim @queues.is_as_busy_as(old @queues)
  claim every other, was in old @cores {
    other == turn.core
      or (@cores[other] == was and @queues.waits[other] == old @queues.waits[other])
  }

  // An access waits exactly when it would miss on a line that's busy, or has a waiter ahead of it.
  claim result
    == not ((old self).missed_line(turn.core, instruction) is some(missed)
      and (old @queues).holds_up(turn.core, missed, turn.cycle))

  // Waiting changes nothing that a transaction's rules are about.
  claim @memory == old @memory and @cores[turn.core].has_only_waited(old @cores[turn.core])

  // Until it starts it has no effect, and it keeps the place that it got when it arrived.
  claim if not result {
    identical(self, Machine { ..old self, queues: @queues, schedule: @schedule })
      and (old self).missed_line(turn.core, instruction) is some(missed)
      and @queues.waits[turn.core]
        == (old @queues.waits[turn.core] else Wait { line: missed, since: turn.cycle })
  }

  line = @line_to_wait_for(turn, instruction) else {
    @end_wait(turn.core, turn)
    return true
  }

  limit = @config.max_cycles
  due = if @queues.is_next(turn.core, line) { min(@queues.free_at(line), limit) } else { limit }
  @queues.join(turn.core, line, turn.cycle)
  @schedule.put(turn.core, due)
  false
}

// Returns the instruction's line, if it would miss on it and can't start yet.
inline fn Machine.line_to_wait_for(self, turn: Turn, instruction: Instruction) -> LineId? {
  access = try instruction.op.access
  line = @memory.line_of(try Address.of(@cores[turn.core].value_of(instruction.x)))
  is_hit = @caches.hits(turn.core, line, access)
  if is_hit or @queues.admits(turn.core, line, turn.cycle) { none } else { line }
}

// Takes the core out of any queue that it's in. Whoever is then first tries the line at its next
// turn after this one, since the line may be left free.
fn Machine.end_wait(edit self, id: CoreId, turn: Turn) {
  claim @cores.size == old @cores.size and not @is_waiting(id)
  claim @queues.is_as_busy_as(old @queues)
  claim every other, was in old @cores {
    other == id or (@cores[other] == was and @queues.waits[other] == old @queues.waits[other])
  }

  claim every other in 0..@cores.size {
    if other != id
        and turn.cycle <= @config.max_cycles
        and (old self).is_due_from(other, turn.cycle) {
      @is_due_from(other, turn.cycle)
    }
  }

  line = @queues.leave(id, turn.cycle) else return
  @cores[id].wait_until(turn.cycle)
  next = @queues.first(line) else return
  cycle = if next > turn.core { turn.cycle } else { turn.cycle + 1 }
  @schedule.put(next, min(cycle, @config.max_cycles))
}

// Ends the waits that have lasted until the limit on cycles. Their accesses aren't made.
fn Machine.end_all_waits(edit self) {
  proved require @is_in_step()
    and every id in 0..@cores.size { @is_due_from(id, @config.max_cycles) }
  claim @is_in_step() and @cores.size == old @cores.size
  claim @memory == old @memory
  claim every id, was in old @cores { not @is_waiting(id) and @cores[id].has_only_waited(was) }

  limit = @config.max_cycles
  for id in 0..@cores.size {
    invariant every other, was in old @cores {
      (other >= id or not @is_waiting(other)) and @cores[other].has_only_waited(was)
    }

    if @queues.leave(id, limit) is not none { @cores[id].wait_until(limit) }
  }
}
