// Taking turns. An instruction takes effect in the cycle in which it starts, and in one cycle the
// cores go in the order of their numbers.
//
// Only the instructions that other cores can observe are really run in that order. Between those, a
// core runs ahead by itself. If it's then aborted at an earlier cycle, the rollback undoes all that
// it did too soon, so the result is the same as going cycle by cycle.
part of machine

// This bounds the work that an abort can throw away, and how long a spinning core delays the rest.
const run_ahead_cycles = 512

// Runs until every core has halted or reached the limit on cycles. Fails with a Fault.
pub fn Machine.run(edit self) {
  proved require @is_in_step()
  claim if succeeds { @is_in_step() and @is_over() }

  while @take_turns(Int.max_value()) {}
}

// The same, but it breaks off after `count` turns. Returns false if the run is over.
pub fn Machine.take_turns(edit self, count: Int) -> Bool {
  proved require @is_in_step()
  claim if succeeds { @is_in_step() and (result or @is_over()) }

  // The compiler makes a copy of take_turn for each loop, so a run without queues pays nothing.
  if @config.transfer_cycles > 0 {
    for _ in 0..count {
      if not @take_turn(has_queues: true) { return false }
    }
  } else {
    for _ in 0..count {
      if not @take_turn(has_queues: false) { return false }
    }
  }

  true
}

// Lets the next core go, or returns false if the run is over.
inline fn Machine.take_turn(edit self, has_queues: Bool) -> Bool {
  proved require @is_in_step() and has_queues == (@config.transfer_cycles > 0)
  claim if succeeds { @is_in_step() and (result or @is_over()) }
  claim if has_queues { @misses_in_order(old self) }
  claim @occupies_missed_lines(old self, (old @schedule).next()?.cycle else 0)
  claim if succeeds and result { @keeps_waiters_in_place(old self) }

  turn = @schedule.next() else return false
  id = turn.core
  pc = @cores[id].pc
  instruction = @programs[@program_of[id]].code[pc]

  // Halting takes no time, so it's all that a core can still do at the limit itself.
  if turn.cycle >= @config.max_cycles {
    can_halt = instruction.op is :halt and not @cores[id].is_in_transaction()
    if turn.cycle > @config.max_cycles or not can_halt {
      @end_all_waits()
      prove not @has_finished(id)  // This core shows that the run is unfinished.
      return false
    }
  }

  if has_queues and not @may_start(turn, instruction) { return true }

  @execute(id, instruction) catch kind {
    fail Fault { core: id, cycle: turn.cycle, pc, instruction, kind }
  }

  if instruction.op is :halt {
    @schedule.remove(id)
  } else {
    horizon = min(turn.cycle + run_ahead_cycles, @config.max_cycles)
    @cores[id].run_alone(@programs[@program_of[id]].code, horizon)
    @schedule.put(id, @cores[id].clock)
  }

  true
}
