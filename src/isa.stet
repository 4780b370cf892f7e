// The instruction set, and the eight bytes that hold one instruction:
//
//   byte 0     the opcode, plus 0x80 if x is a register
//   byte 1     register a in the high four bits, and register b in the low four
//   bytes 2-3  the target, which is an instruction's number, little-endian
//   bytes 4-7  x, which is a number or a register's number, little-endian
//
// The fields that an instruction doesn't use are zero.
must not panic

pub const register_count = 16
const register_flag: u8 = 0x80

pub type Register = u8 where it < register_count
pub type Operand = number(u32) | register(Register)

// The fields that an instruction uses. Assembly text gives them in the order of these columns.
pub table Shape | has_a: Bool | has_b: Bool | has_x: Bool | has_target: Bool {
  bare          | false       | false       | false       | false
  a             | true        | false       | false       | false
  x             | false       | false       | true        | false
  target        | false       | false       | false       | true
  a_x           | true        | false       | true        | false
  a_target      | true        | false       | false       | true
  a_b_x         | true        | true        | true        | false
  a_x_target    | true        | false       | true        | true
}

// The kinds of access to memory. A peek is a read in every way but one: when it wins a conflict,
// the transactions that it met go on. What's left of that conflict is settled when they commit.
pub table Access | aborts_rivals: Bool {
  read           | true
  write          | true
  peek           | false
}

// README.md says what each one does. If it makes an access, x is an address in memory.
pub table Op | code: u8 | mnemonic: Str | shape: Shape | access: Access? = none {
  halt       | 0x00     | "halt"        | :bare
  set        | 0x01     | "set"         | :a_x
  param      | 0x02     | "param"       | :a_x
  core       | 0x03     | "core"        | :a
  cores      | 0x04     | "cores"       | :a
  mix        | 0x05     | "mix"         | :a_x
  work       | 0x06     | "work"        | :x
  pause      | 0x07     | "pause"       | :x
  add        | 0x10     | "add"         | :a_b_x
  sub        | 0x11     | "sub"         | :a_b_x
  mul        | 0x12     | "mul"         | :a_b_x
  div        | 0x13     | "div"         | :a_b_x
  rem        | 0x14     | "rem"         | :a_b_x
  bit_and    | 0x15     | "and"         | :a_b_x
  bit_or     | 0x16     | "or"          | :a_b_x
  bit_xor    | 0x17     | "xor"         | :a_b_x
  shl        | 0x18     | "shl"         | :a_b_x
  shr        | 0x19     | "shr"         | :a_b_x
  jump       | 0x20     | "jump"        | :target
  jeq        | 0x21     | "jeq"         | :a_x_target
  jne        | 0x22     | "jne"         | :a_x_target
  jlt        | 0x23     | "jlt"         | :a_x_target
  jge        | 0x24     | "jge"         | :a_x_target
  load       | 0x30     | "load"        | :a_x         | :read
  store      | 0x31     | "store"       | :a_x         | :write
  swap       | 0x32     | "swap"        | :a_x         | :write
  xadd       | 0x33     | "xadd"        | :a_x         | :write
  cas        | 0x34     | "cas"         | :a_b_x       | :write
  peek       | 0x35     | "peek"        | :a_x         | :peek
  begin      | 0x40     | "begin"       | :a_target
  commit     | 0x41     | "commit"      | :bare
  abort      | 0x42     | "abort"       | :x
  giveup     | 0x43     | "giveup"      | :bare
}

pub data Instruction {
  op: Op,
  a: Register = 0,
  b: Register = 0,
  x: Operand = :number(0),
  target: u16 = 0,
}

pub table Flaw   | message: Str {
  unknown_opcode | "the opcode is unknown"
  bad_register   | "x names a register above r15"
  unused_field   | "a field that it doesn't use isn't zero"
}

// Returns whether the fields that the instruction doesn't use are all zero.
pub fn Instruction.is_tidy(self) -> Bool {
  shape = @op.shape
  (shape.has_a or @a == 0)
    and (shape.has_b or @b == 0)
    and (shape.has_x or @x == :number(0))
    and (shape.has_target or @target == 0)
}

// Returns the instruction's eight bytes as a little-endian number.
pub fn Instruction.encode(self) -> u64 {
  (opcode, x) = match @x {
    :number(number) => (@op.code, number)
    :register(register) => (@op.code | register_flag, u32(register))
  }

  u64(opcode) | (u64(@b) << 8) | (u64(@a) << 12) | (u64(@target) << 16) | (u64(x) << 32)
}

pub fn decode(word: u64) -> Instruction {
  opcode = u8.wrap(word)
  op = Op.all.first_where(each => each.code == opcode & ~register_flag)
    else fail Flaw.unknown_opcode
  number = u32(word >> 32)
  x: Operand = if opcode & register_flag == 0 {
    :number(number)
  } else {
    :register(Register.of(number) else fail Flaw.bad_register)
  }

  a = u8((word >> 12) & 0xf)
  b = u8((word >> 8) & 0xf)
  instruction = Instruction { op, a, b, x, target: u16.wrap(word >> 16) }
  if not instruction.is_tidy() { fail Flaw.unused_field }
  instruction
}

// Every instruction that the assembler can make is read back from its bytes as itself.
pub proof fn reads_back(instruction: Instruction) {
  require instruction.is_tidy()
  claim decode(instruction.encode()) == instruction
}

// Returns the instruction as assembly text, with its target as a number.
pub fn Instruction.assembly(self) -> Text {
  shape = @op.shape
  x = match @x {
    :number(number) => "{number}"
    :register(register) => "r{register}"
  }

  var operands = List<Text>()
  if shape.has_a { operands.push("r{@a}") }
  if shape.has_b { operands.push("r{@b}") }
  if shape.has_x {
    operands.push(if @op.access is not none { "[{x}]" } else { x })
  }

  if shape.has_target { operands.push("{@target}") }
  if operands.is_empty() { @op.mnemonic } else { "{@op.mnemonic} {operands.join(", ")}" }
}

// Reads a register's name, such as r7.
pub fn parse_register(text: Str) -> Register? {
  Register.of(try (try text.strip_prefix("r")).to_u64())
}

// Reads a number in decimal, or in hexadecimal after 0x.
pub fn parse_word(text: Str) -> u32? {
  number = if text.strip_prefix("0x") is some(hex) {
    hex.parse_digits(16)
  } else {
    text.parse_digits(10)
  }

  u32.of(try number)
}
