// Settling conflicts, and rolling back the transactions that lose.
part of machine

// Settles an access's conflicts. Returns true if it may go ahead, or else rolls back its own
// transaction.
inline fn Machine.contend(edit self, id: CoreId, address: Address, access: Access) -> Bool {
  proved require id < @cores.size and @is_mid_turn(@cores[id].clock, id)
  claim @is_mid_turn(old @cores[id].clock, id)
  claim @memory.words == old @memory.words and @cores.size == old @cores.size
  claim @queues.is_as_busy_as(old @queues)
  claim @spares_elders(old self, id)

  // The losers are rolled back, are told why, and stop waiting. Nobody else is disturbed.
  claim result == ((old self).access_code(id, address, access, id) is none)
  claim every other, was in old @cores {
    match (old self).access_code(id, address, access, other) {
      some(code) => @cores[other].is_rollback_of(was, code)
        and @cores[other].birth == was.birth
        and @queues.waits[other] is none
      none => @has_left_alone(old self, other) and @queues.waits[other] == old @queues.waits[other]
    }
  }

  // Each abort is charged to this address, and to the cause that its core was told.
  claim every each: Address {
    each == address or @by_address.get(each) == (old @by_address).get(each)
  }

  claim every other in 0..@cores.size {
    every cause: Cause {
      if (old self).access_code(id, address, access, other) == Int(cause.code) {
        @has_charged_only(old self, cause, address)
      }
    }
  }

  // A winner has a clear way, and sees what it saw before.
  claim if result {
    @may_go_ahead(id, address, access)
      and every each: Address { @memory.view(id, each) == (old @memory).view(id, each) }
  }

  // A peek wins without changing anything.
  claim if result and access is :peek { identical(self, old self) }

  now = @cores[id].clock
  rivals = @memory.rivals(id, address, access)
  is_in_transaction = @cores[id].is_in_transaction()
  if is_in_transaction and not @memory.can_track(id, address, access) {
    @roll_back(id, if access is :write { :write_overflow } else { :read_overflow }, address, 0, now)
    return false
  }

  if rivals == 0 { return true }
  if is_in_transaction and @has_elder(rivals, id) {
    @roll_back(id, :conflict, address, 0, now)
    return false
  }

  if access.aborts_rivals {
    cause: Cause = if is_in_transaction { :conflict } else { :plain_access }
    @abort_all(rivals, cause, address, Turn { cycle: now, core: id })
  }

  true
}

fn Machine.has_elder(self, rivals: CoreSet, id: CoreId) -> Bool {
  claim result == @has_older_rival(rivals, id)

  for rival in core_set.members(rivals) {
    invariant every other in 0..core_set.max_cores {
      if has(_rest.unvisited, other) { has(rivals, other) }
    }

    invariant id >= @cores.size or every other in 0..@cores.size {
      if has(rivals, other) and not has(_rest.unvisited, other) {
        not @cores[other].is_older_than(@cores[id])
      }
    }

    if @cores[rival].is_older_than(@cores[id]) { return true }
  }

  false
}

fn Machine.abort_all(edit self, victims: CoreSet, cause: Cause, address: Address, turn: Turn) {
  proved require cause is not :explicit
  proved require @is_mid_turn(turn.cycle, turn.core)
  claim @is_mid_turn(turn.cycle, turn.core)
  claim @has_charged_only(old self, cause, address)
  claim @memory.words == old @memory.words and @cores.size == old @cores.size
  claim every other, was in old @cores {
    if has(victims, other) {
      @cores[other].is_rollback_of(was, cause.code) and @cores[other].birth == was.birth
    } else {
      @has_left_alone(old self, other)
    }
  }

  claim @queues.is_as_busy_as(old @queues)
  claim every other in 0..@cores.size {
    @queues.waits[other] == if has(victims, other) { none } else { old @queues.waits[other] }
  }

  for victim in core_set.members(victims) {
    invariant every other in 0..@cores.size {
      is_done = has(victims, other) and not has(_rest.unvisited, other)
      @queues.waits[other] == if is_done { none } else { old @queues.waits[other] }
    }

    invariant every other in 0..core_set.max_cores {
      if has(_rest.unvisited, other) { has(victims, other) }
    }

    invariant every other, was in old @cores {
      if has(victims, other) and not has(_rest.unvisited, other) {
        @cores[other].is_rollback_of(was, cause.code) and @cores[other].birth == was.birth
      } else {
        @has_left_alone(old self, other)
      }
    }

    @end_wait(victim, turn)
    @roll_back(victim, cause, address, 0, turn.cycle)
    @schedule.put(victim, @cores[victim].clock)
  }
}

// Aborts the core's transaction, and charges that to the cause and to any address. The detail goes
// above the cause's code in the cause register.
fn Machine.roll_back(
  edit self,
  id: CoreId,
  cause: Cause,
  address: Address?,
  detail: u32,
  now: Int,
) {
  proved require (address is none) == (cause is :explicit)
  proved require id >= @cores.size or @cores[id].has_begun_by(now)
  claim @memory.words == old @memory.words and @cores.size == old @cores.size
  claim @cores[id].clock == now + @config.abort_cycles
  claim @memory.is_idle(id) and @cores[id].birth == old @cores[id].birth
  claim @cores[id].is_rollback_of(old @cores[id], (cause.code + 256 * detail) % (1 << 32))
  claim every other in 0..(old @cores).size { other == id or @has_left_alone(old self, other) }

  claim @has_charged_only(old self, cause, address)

  @memory.discard(id)
  wasted = @cores[id].abort(cause.code | (detail <<% 8), now + @config.abort_cycles)
  @by_cause[Int(cause)].charge(wasted)
  if address is some(blamed) { @by_address.get_or_insert(blamed, Blame {}).charge(wasted) }
}

fn Blame.charge(edit self, wasted_cycles: Int) {
  @aborts += 1
  @wasted_cycles += wasted_cycles
}
