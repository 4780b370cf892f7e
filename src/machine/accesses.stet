// Making an access: it contends for its line, reads or writes its word, and takes its time.
part of machine

inline fn Machine.make_access(
  edit self,
  id: CoreId,
  instruction: Instruction,
  access: Access,
  address: Address,
) {
  proved require id < @cores.size and @is_mid_turn(@cores[id].clock, id)
  proved require access_made_by(instruction) == access
  claim @is_mid_turn(old @cores[id].clock, id)
  claim if @cores[id].is_in_transaction() == (old @cores)[id].is_in_transaction() {
    @has_accessed(old self, id, instruction, address)
  }

  claim @loses_no_update(old self)
  claim @occupies_missed_lines(old self, old @cores[id].clock)

  if not @contend(id, address, access) { return }
  @read_or_write(id, instruction, access, address)
  cycles = @fetch(id, @memory.line_of(address), access)
  @cores[id].advance(cycles)
}

inline fn Machine.read_or_write(
  edit self,
  id: CoreId,
  instruction: Instruction,
  access: Access,
  address: Address,
) {
  proved require access_made_by(instruction) == access and @may_go_ahead(id, address, access)
  claim @has_read_or_written(old self, id, instruction, address)
  claim @loses_no_update(old self)

  edit accessor = @cores[id]
  found = @memory.seen_by(id, address)
  a = accessor.registers[instruction.a]
  stored = match instruction.op {
    :xadd => found +% a
    :cas => if found == a { accessor.registers[instruction.b] } else { found }
    else => a
  }

  match (access, accessor.is_in_transaction()) {
    (:read | :peek, false) => {}
    (:read | :peek, true) => @memory.track_read(id, address)
    (:write, false) => @memory.write_through(id, address, stored)
    (:write, true) => @memory.track_write(id, address, stored)
  }

  if instruction.op is not :store { accessor.set(instruction.a, found) }
}

// Brings the line to the core's cache, and returns the cycles that the access takes.
inline fn Machine.fetch(edit self, id: CoreId, line: LineId, access: Access) -> Delay {
  proved require id < @cores.size
  claim @queues.waits == old @queues.waits and @occupies_missed_lines(old self, @cores[id].clock)
  claim every each: LineId {
    @has_missed_on(old self, each)
      == (each == line and (old @caches).would_miss(id, line, access is :write))
  }

  is_hit = @caches.fetch(id, line, access)
  if @config.transfer_cycles > 0 and not is_hit {
    @queues.occupy(line, @cores[id].clock + @config.transfer_cycles)
  }

  if is_hit { 1 } else { @config.miss_cycles }
}
