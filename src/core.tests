import ./assembler

// Runs core 2 of 4 until it needs the machine, or reaches the horizon.
fn after(source: Str, horizon: Int = 1000) -> Core {
  var core = Core.new(2, 4)
  core.run_alone(assembler.assemble("{source}\nhalt").code, horizon)
  core
}

fn r1_after(instruction: Str) -> u32 { after("set r2, 13\nset r3, 5\n{instruction}").registers[1] }

test r1_after {
  "set r1, r2"             => 13
  "param r1, 9"            => 9
  "core r1"                => 2
  "cores r1"               => 4
  "mix r1, 0"              => 2462723854
  "mix r1, 1"              => 2527132011
  "add r1, r2, r3"         => 18
  "add r1, r2, 0xffffffff" => 12
  "sub r1, r3, r2"         => 0xffff_fff8
  "mul r1, r2, 0x80000001" => 0x8000_000d
  "div r1, r2, r3"         => 2
  "rem r1, r2, r3"         => 3
  "and r1, r2, 6"          => 4
  "or r1, r2, 6"           => 15
  "xor r1, r2, 6"          => 11
  "shl r1, r2, 30"         => 0x4000_0000
  "shl r1, r2, 33"         => 26
  "shr r1, r2, 34"         => 3
}

fn is_taken(jump: Str) -> Bool { after("set r2, 5\n{jump}, end\nhalt\nend:").pc == 3 }

test is_taken {
  "jeq r2, 5"          => true
  "jeq r2, 6"          => false
  "jne r2, 5"          => false
  "jne r2, 6"          => true
  "jlt r2, 5"          => false
  "jlt r2, 0xffffffff" => true
  "jge r2, 5"          => true
  "jge r2, 6"          => false
}

test "work and pause take as long as they say, and at least a cycle" {
  core = after("work 10\npause 20\nwork 0\npause 0\nset r1, 1")
  expect core.clock == 33 and core.tally.paused_cycles == 21
}

test "it stops at the horizon, at shared memory and at a division by zero" {
  expect after("spin: jump spin", 50).clock == 50
  expect after("set r1, 1\n{each("load r1, [0]", "div r1, r1, 0", "rem r1, r1, r0")}").pc == 1
}

test "it leaves the accesses, halt and the steps of a transaction to the machine, and no others" {
  op = each(isa.Op.all)
  var core = Core.new(0, 1)
  core.run_alone([Instruction { op, x: :number(1) }], 1)
  expect (core.clock == 0)
    == (op.access is not none or op is :halt | :begin | :commit | :abort | :giveup)
}

test "an abort restores every register except its cause's" (
  before: Registers,
  during: Registers,
  cause_register: Register,
) {
  var core = Core.new(0, 1)
  for r, value in before { core.set(u8(r), value) }
  core.begin(cause_register, 7, 5)
  for r, value in during { core.set(u8(r), value) }
  _ = core.abort(3, 30)

  var expected = before
  expected[cause_register] = 3
  expect core.registers == expected and core.pc == 7 and not core.is_in_transaction()
}

test "a retry keeps its age until the core commits or gives up" {
  var core = Core.new(0, 1)
  core.advance(10)
  core.begin(0, 0, 5)
  _ = core.abort(1, 30)
  core.begin(0, 0, 5)
  expect core.birth == 10

  commits = each(true, false)
  if commits {
    core.commit(5)
  } else {
    _ = core.abort(1, 60)
    core.give_up()
  }

  core.begin(0, 0, 5)
  expect core.birth == if commits { 40 } else { 61 }
}

test "a pause in a transaction is counted with the transaction" {
  code = assembler.assemble("begin r0, 0\npause 100\ncommit\nhalt").code
  var core = Core.new(0, 1)
  core.give_up()  // With nothing to give up, this isn't counted.
  core.begin(0, 0, 5)
  expect core.abort(1, 31) == 30
  core.begin(0, 0, 5)
  core.run_alone(code, 1000)
  core.commit(5)
  expect core.tally == Tally { commits: 1, aborts: 1, committed_cycles: 110, wasted_cycles: 30 }
  expect core.clock == 141
}
