const halt = Instruction { op: :halt }

test "a program reads back as it was written" {
  code: List<Instruction> = [Instruction { op: :begin, a: 3, target: 1 }, halt]
  bytes = Program.new(code).encode()
  expect bytes == concat(["HTM1", [0x40, 0x30, 1, 0, 0, 0, 0, 0], [u8(0); 8]])
  expect Program.decode(bytes).code == code
}

test "damaged bytes are refused" {
  expect Program.decode(each("", "halt\n")) fails :no_magic
  expect Program.decode("HTM1") fails :no_ending
  expect Program.decode(concat(["HTM1", [u8(0); 9]])) fails :cut_short
  expect Program.decode(concat(["HTM1", [u8(0); 8], [u8(0x7f); 8]])) fails :bad_instruction(
    1,
    :unknown_opcode,
  )
}

test "a program that a core could run out of is refused" {
  expect Program.new([halt, Instruction { op: :commit }]) fails :no_ending
  expect Program.new([halt, Instruction { op: :jump, target: 2 }]) fails :bad_target(1)
}

test "a program can be as long as its targets can reach" {
  expect Program.new(List.filled(65_536, halt)) succeeds
  expect Program.new(List.filled(65_537, halt)) fails :too_long
}
