// One core: its registers, its clock, and the instructions that no other core can observe.
import ./isa { Instruction, Operand, Register }

pub const max_cores = 64  // A set of cores is one u64.

pub type CoreId = Int where 0 <= it < max_cores
pub type CoreCount = Int where 1 <= it <= max_cores
pub type Registers = [u32; isa.register_count]

// What a core has done with its time.
pub data Tally { paused_cycles: Int = 0 }

pub type Core {
  id: CoreId,
  core_count: CoreCount,
  pub readonly registers: Registers = [0; isa.register_count],
  pub readonly pc: Size = 0,
  pub readonly clock: Int = 0,  // This is the cycle in which its next instruction starts.
  pub readonly tally: Tally = Tally {},
}

pub fn Core.new(id: CoreId, core_count: CoreCount) -> Core { Core { id, core_count } }

pub inline fn Core.value_of(self, operand: Operand) -> u32 {
  match operand {
    :number(number) => number
    :register(register) => @registers[register]
  }
}

pub fn Core.set(edit self, register: Register, value: u32) { @registers[register] = value }

// Moves past an instruction that the machine has carried out.
pub fn Core.advance(edit self, cycles: Int) {
  @pc += 1
  @clock += cycles
}

// Runs the instructions that start before `horizon`, and stops at the first that concerns the rest
// of the machine. That includes a division by zero, since it ends the run.
pub fn Core.run_alone(edit self, code: [Instruction], horizon: Int) {
  var pc = @pc, clock = @clock
  while clock < horizon {
    instruction = code[pc]
    a = instruction.a
    b = @registers[instruction.b]
    x = @value_of(instruction.x)
    var next = pc + 1, cycles = 1
    match instruction.op {
      :set | :param => @registers[a] = x
      :core => @registers[a] = u32(@id)
      :cores => @registers[a] = u32(@core_count)
      :mix => @registers[a] = mix(x)
      :work => cycles = max(Int(x), 1)
      :pause => {
        cycles = max(Int(x), 1)
        @tally.paused_cycles += cycles
      }
      :add => @registers[a] = b +% x
      :sub => @registers[a] = b -% x
      :mul => @registers[a] = b *% x
      :div => if x == 0 { break } else { @registers[a] = b / x }
      :rem => if x == 0 { break } else { @registers[a] = b % x }
      :bit_and => @registers[a] = b & x
      :bit_or => @registers[a] = b | x
      :bit_xor => @registers[a] = b ^ x
      :shl => @registers[a] = b <<% (x % 32)
      :shr => @registers[a] = b >> (x % 32)
      :jump => next = instruction.target
      :jeq => if @registers[a] == x { next = instruction.target }
      :jne => if @registers[a] != x { next = instruction.target }
      :jlt => if @registers[a] < x { next = instruction.target }
      :jge => if @registers[a] >= x { next = instruction.target }
      :halt | :load | :store | :swap | :xadd | :cas | :begin | :commit | :abort | :giveup => break
    }

    pc = next
    clock += cycles
  }

  @pc = pc
  @clock = clock
}

// A hash, which turns a counter into random numbers. Since the counter is in a register, an abort
// rewinds them like everything else.
fn mix(x: u32) -> u32 {
  var bits = x +% 0x9e37_79b9
  bits = (bits ^ (bits >> 16)) *% 0x85eb_ca6b
  bits = (bits ^ (bits >> 13)) *% 0xc2b2_ae35
  bits ^ (bits >> 16)
}
