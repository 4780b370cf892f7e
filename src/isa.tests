test "the bytes are laid out as documented" {
  expect Instruction { op: :add, a: 1, b: 2, x: :number(0x0a0b_0c0d) }.encode().le_bytes()
    == [0x10, 0x12, 0, 0, 0x0d, 0x0c, 0x0b, 0x0a]
  expect Instruction { op: :jlt, a: 15, x: :register(3), target: 0x0102 }.encode().le_bytes()
    == [0xa3, 0xf0, 0x02, 0x01, 3, 0, 0, 0]
}

// Programs that people have saved depend on these numbers.
test "the opcodes are those in README.md" {
  var documented = Map<Int, Text>()
  for (first, mnemonics) in [
    (0x00, "halt set param core cores mix work pause"),
    (0x10, "add sub mul div rem and or xor shl shr"),
    (0x20, "jump jeq jne jlt jge"),
    (0x30, "load store swap xadd cas peek"),
    (0x40, "begin commit abort giveup"),
  ] {
    for at, mnemonic in mnemonics.words().list() { documented[first + at] = mnemonic }
  }

  for opcode in 0..0x80 {
    if documented.get(opcode) is some(mnemonic) {
      expect decode(u64(opcode)).op.mnemonic == mnemonic
    } else {
      expect decode(u64(opcode)) fails :unknown_opcode
    }
  }
}

test "an instruction reads back as it was written" (instruction: Instruction) {
  if instruction.is_tidy() {
    expect decode(instruction.encode()) == instruction
  } else {
    expect decode(instruction.encode()) fails :unused_field
  }
}

test "a word that's no instruction is refused" {
  expect decode(0x7f) fails :unknown_opcode
  expect decode(0x10_0000_0081) fails :bad_register
  expect decode(each(0x80, 0x0100, 0x1000, 0x1_0000, 0x1_0000_0000)) fails :unused_field
}

test "an instruction prints as assembly" {
  expect Instruction { op: :commit }.assembly() == "commit"
  expect Instruction { op: :cas, a: 1, b: 2, x: :register(3) }.assembly() == "cas r1, r2, [r3]"
  expect Instruction { op: :jne, a: 4, x: :number(7), target: 9 }.assembly() == "jne r4, 7, 9"
}
