// A byte program is the four bytes "HTM1", and then its instructions.
must not panic

import ./isa { Instruction, Register }

const magic = "HTM1"
const instruction_bytes = 8
pub const max_instructions = 1 << 16  // A target has 16 bits.

// Instructions that a core can never run out of: every target exists, and the last instruction
// doesn't fall through.
pub type Program { pub readonly code: List<Instruction> }

pub type BadProgram =
  | no_magic
  | cut_short
  | too_long
  | no_ending
  | bad_target(at: Size)
  | bad_instruction(at: Size, flaw: isa.Flaw)

pub BadProgram is Shown {
  fn text(self) -> Text {
    match self {
      :no_magic => "it doesn't begin with {magic}, so it isn't a byte program"
      :cut_short => "it ends in the middle of an instruction"
      :too_long => "a program can have at most {max_instructions} instructions"
      :no_ending => "the last instruction has to be halt or jump"
      :bad_target(at) => "the target of instruction {at} is past the end of the program"
      :bad_instruction(at, flaw) => "instruction {at}: {flaw.message}"
    }
  }
}

pub fn Program.new(take code: List<Instruction>) -> Program {
  if code.size > max_instructions { fail BadProgram.too_long }
  if code.last()?.op is not some(:halt | :jump) { fail BadProgram.no_ending }
  if code.find_where(each => each.target >= code.size) is some(at) {
    fail BadProgram.bad_target(at)
  }

  Program { code }
}

pub fn Program.decode(bytes: [u8]) -> Program {
  body = bytes.strip_prefix(magic) else fail BadProgram.no_magic
  var code = List<Instruction>()
  for offset in 0..body.size by instruction_bytes {
    word = body.le64(offset) else fail BadProgram.cut_short
    code.push(isa.decode(word) catch flaw { fail BadProgram.bad_instruction(code.size, flaw) })
  }

  Program.new(code)
}

pub fn Program.encode(self) -> List<u8> {
  var bytes = copy magic.bytes
  for instruction in @code { bytes.put_le64(instruction.encode()) }
  bytes
}

pub fn Program.has_param(self, register: Register) -> Bool {
  @code.any(each => each.op is :param and each.a == register)
}

// Makes each `param` instruction for the register give this value, in place of its own.
pub fn Program.set_param(edit self, register: Register, value: u32) {
  for edit each in @code {
    if each.op is :param and each.a == register { each.x = :number(value) }
  }
}

// Returns assembly text for the program, with each instruction's number in a comment.
pub fn Program.listing(self) -> Text {
  var text = ""
  for at, instruction in @code { text.add("{instruction.assembly().pad_end(28)} ; {at}\n") }
  text
}
