// A plain version of the machine, which goes cycle by cycle and finds conflicts by searching every
// core. It shares only the types of its input with the real one, and should stay that way.
import ./isa { Instruction }
import ./machine { Config }

const modulus = 1 << 32

pub data Attempt {
  saved: List<Int>,
  begin: Instruction,
  began_at: Int,
  lines_read: Set<Int> = Set(),
  writes: Map<Int, Int> = Map(),
  values_read: Map<Int, Int> = Map(),
}

pub data ModelCore {
  code: List<Instruction>,
  registers: List<Int> = List.filled(16, 0),
  pc: Int = 0,
  busy_until: Int = 0,
  has_halted: Bool = false,
  attempt: Attempt? = none,
  first_began_at: Int? = none,
  cached_lines: Set<Int> = Set(),
  committed: List<Int> = [],  // This has the cycles that each commit took.
  give_ups: Int = 0,
  paused_cycles: Int = 0,
  queued_cycles: Int = 0,
}

pub data Abort { core: Int, cause: Int, address: Int?, wasted_cycles: Int }

pub data Waiter { core: Int, line: Int, cycles: Int = 0 }

pub data Model {
  config: Config,
  cores: List<ModelCore>,
  now: Int = 0,
  words: Map<Int, Int> = Map(),
  aborts: List<Abort> = [],
  last_miss: Map<Int, Int> = Map(),  // This has the cycle in which each line's last miss started.
  waiting: List<Waiter> = [],        // These are in order of arrival, for all lines.
  waited: List<Waiter> = [],
  fault: (Int, Int)? = none,  // This has the core and the cycle.
}

type Faulted {}

pub fn run(codes: [List<Instruction>], core_count: Int, config: Config) -> Model {
  cores = List.filled_by(core_count, id => ModelCore { code: codes[id % codes.size] })
  var model = Model { config, cores }
  while model.now < config.max_cycles and not model.cores.all(core => core.has_halted) {
    for id in 0..core_count {
      if model.cores[id].has_halted or model.cores[id].busy_until > model.now { continue }
      model.step(id) catch _ {
        model.fault = (id, model.now)
        return model
      }
    }

    model.now += 1
    for edit waiter in model.waiting {
      waiter.cycles += 1
      edit core = model.cores[waiter.core]
      core.busy_until = model.now
      if core.attempt is none { core.queued_cycles += 1 }
    }
  }

  for id in 0..core_count { model.stop_waiting(id) }

  // A core that has only its halt left needs no more cycles.
  for edit core in model.cores {
    is_idle = core.busy_until <= config.max_cycles and core.attempt is none
    if is_idle and core.code[core.pc].op is :halt { core.has_halted = true }
  }

  model
}

fn Model.step(edit self, id: Int) {
  core = copy @cores[id]
  instruction = core.code[core.pc]
  (a, b) = (core.registers[instruction.a], core.registers[instruction.b])
  x = match instruction.x {
    :number(number) => Int(number)
    :register(register) => core.registers[register]
  }

  if instruction.op is :halt | :begin | :giveup and core.attempt is not none { fail Faulted {} }
  if instruction.op is :div | :rem and x == 0 { fail Faulted {} }

  var new_a: Int = a, jumps = false, cycles = 1
  match instruction.op {
    :halt => {
      @cores[id].has_halted = true
      return
    }
    :set | :param => new_a = x
    :core => new_a = id
    :cores => new_a = @cores.size
    :mix => new_a = hash(x)
    :work => cycles = max(x, 1)
    :pause => {
      cycles = max(x, 1)
      if core.attempt is none { @cores[id].paused_cycles += cycles }
    }
    :add => new_a = b + x
    :sub => new_a = b - x
    :mul => new_a = times(b, x)
    :div => new_a = b / x
    :rem => new_a = b % x
    :bit_and => new_a = b & x
    :bit_or => new_a = b | x
    :bit_xor => new_a = b ^ x
    :shl => new_a = times(b, 2.pow(x % 32))
    :shr => new_a = b / 2.pow(x % 32)
    :jump => jumps = true
    :jeq => jumps = a == x
    :jne => jumps = a != x
    :jlt => jumps = a < x
    :jge => jumps = a >= x
    :load | :store | :swap | :xadd | :cas | :peek => {
      if x > 65_535 { fail Faulted {} }
      (line, writes) = (@line(x), instruction.op is not (:load | :peek))
      if @has_to_wait(id, line, writes) {
        if not @waiting.any(waiter => waiter.core == id) {
          @waiting.push(Waiter { core: id, line })
        }

        return
      }

      @stop_waiting(id)
      if not @survives(id, x, writes, is_peek: instruction.op is :peek) { return }
      found = core.attempt?.writes.get(x) else @words.get(x) else 0
      if instruction.op is not :store {
        new_a = found
        @note_read(id, x)
      }

      match instruction.op {
        :store | :swap => @write(id, x, a)
        :xadd => @write(id, x, (found + a) % modulus)
        :cas => @write(id, x, if found == a { b } else { found })
        else => if edit @cores[id].attempt is some(attempt) { attempt.lines_read.add(line) }
      }

      cycles = @fetch(id, x, writes)
    }
    :begin => {
      @cores[id].attempt = Attempt { saved: core.registers, begin: instruction, began_at: @now }
      @cores[id].first_began_at = core.first_began_at else @now
      cycles = 4
    }
    :commit => {
      attempt = core.attempt else fail Faulted {}
      for address, _ in attempt.writes {
        if @has_older_reader(id, @line(address)) {
          @abort(id, 1, address)
          return
        }
      }

      // This doesn't rely on the rules for conflicts, so it would show if they let an update be
      // lost.
      for address, value in attempt.values_read { expect (@words.get(address) else 0) == value }
      for address, value in attempt.writes { @words[address] = value }
      cycles = 4
      @cores[id].committed.push(@now + cycles - attempt.began_at)
      @cores[id].attempt = none
      @cores[id].first_began_at = none
    }
    :abort => {
      if core.attempt is none { fail Faulted {} }
      @abort(id, (5 + 256 * x) % modulus, none)
      return
    }
    :giveup => {
      if core.first_began_at is not none { @cores[id].give_ups += 1 }
      @cores[id].first_began_at = none
    }
  }

  @cores[id].registers[instruction.a] = new_a.floor_mod(modulus)
  @cores[id].pc = if jumps { Int(instruction.target) } else { core.pc + 1 }
  @cores[id].busy_until = @now + cycles
}

fn Model.has_to_wait(self, id: Int, line: Int, writes: Bool) -> Bool {
  is_busy = @last_miss.get(line) is some(start) and @now - start < @config.transfer_cycles
  is_behind =
    @waiting.first_where(waiter => waiter.line == line) is some(first) and first.core != id
  not @is_hit(id, line, writes) and (is_busy or is_behind)
}

fn Model.stop_waiting(edit self, id: Int) {
  waiter = @waiting.remove(@waiting.find_where(each => each.core == id) else return)
  if waiter.cycles > 0 { @waited.push(waiter) }
}

// Aborts whoever loses by the access, and returns whether the core may go on with it.
fn Model.survives(edit self, id: Int, address: Int, writes: Bool, is_peek: Bool) -> Bool {
  line = @line(address)
  var rivals = List<Int>()
  for other, core in @cores {
    attempt = core.attempt else continue
    has_written = attempt.writes.any((written, _) => @line(written) == line)
    if other != id and (has_written or (writes and attempt.lines_read.has(line))) {
      rivals.push(other)
    }
  }

  own = copy @cores[id].attempt
  if own is some(attempt) {
    geometry = @config.geometry
    cause = if writes and Set.of(attempt.writes.keys() + [address]).size > geometry.write_entries {
      4
    } else if not writes
        and Set.of(attempt.lines_read.keys() + [line]).size > geometry.read_entries {
      3
    } else if rivals.any(rival => @seniority(rival) < @seniority(id)) {
      1
    } else {
      0
    }

    if cause != 0 {
      @abort(id, cause, address)
      return false
    }
  }

  if is_peek { return true }
  for rival in rivals {
    @abort(rival, if own is none { 2 } else { 1 }, address)
  }

  true
}

fn Model.has_older_reader(self, id: Int, line: Int) -> Bool {
  for other, core in @cores {
    attempt = core.attempt else continue
    if attempt.lines_read.has(line) and @seniority(other) < @seniority(id) { return true }
  }

  false
}

fn Model.seniority(self, id: Int) -> (Int, Int) {
  (@cores[id].first_began_at else panic("it has begun"), id)
}

fn Model.abort(edit self, id: Int, cause: Int, address: Int?) {
  @stop_waiting(id)
  edit core = @cores[id]
  attempt = core.attempt.take() else panic("it's in a transaction")
  core.registers = attempt.saved
  core.registers[attempt.begin.a] = cause
  core.pc = attempt.begin.target
  core.busy_until = @now + @config.abort_cycles
  wasted_cycles = core.busy_until - attempt.began_at
  @aborts.push(Abort { core: id, cause: cause % 256, address, wasted_cycles })
}

fn Model.note_read(edit self, id: Int, address: Int) {
  if edit @cores[id].attempt is some(attempt) and not attempt.writes.has(address) {
    _ = attempt.values_read.get_or_insert(address, @words.get(address) else 0)
  }
}

fn Model.write(edit self, id: Int, address: Int, value: Int) {
  if edit @cores[id].attempt is some(attempt) {
    attempt.writes[address] = value
  } else {
    @words[address] = value
  }
}

// Returns the cycles that the access takes.
fn Model.fetch(edit self, id: Int, address: Int, writes: Bool) -> Int {
  line = @line(address)
  is_hit = @is_hit(id, line, writes)
  if not is_hit { @last_miss[line] = @now }
  if writes {
    for edit core in @cores { _ = core.cached_lines.swap_remove(line) }
  }

  @cores[id].cached_lines.add(line)
  if is_hit { 1 } else { @config.miss_cycles }
}

fn Model.is_hit(self, id: Int, line: Int, writes: Bool) -> Bool {
  @cores[id].cached_lines.has(line)
    and (not writes or @cores.count(core => core.cached_lines.has(line)) == 1)
}

fn Model.line(self, address: Int) -> Int { address / @config.geometry.line_words }

fn times(a: Int, b: Int) -> Int { Int(i128(a) * i128(b) % modulus) }

fn hash(x: Int) -> Int {
  first = (x + 0x9e37_79b9) % modulus
  second = times(first ^ (first / 65_536), 0x85eb_ca6b)
  third = times(second ^ (second / 8192), 0xc2b2_ae35)
  third ^ (third / 65_536)
}
