// Runs random programs on the machine and on the plain model, and compares all that can be seen.
import random { Rng }
import ./assembler
import ./core { Cause, Tally }
import ./core_set { CoreCount }
import ./machine { Blame, Config, Machine }
import ./memory { Geometry }
import ./model { Abort }

fn pick(edit rng: Rng, choices: Str) -> Text {
  rng.choice(choices.words().list()) else panic("there's a choice")
}

// Few registers and few addresses, so that instructions and cores get in each other's way.
fn random_instruction(edit rng: Rng) -> Text {
  (a, b) = ("r{rng.below(4)}", "r{rng.below(4)}")
  x = pick(edit rng, "r0 r1 r2 r3 1 7 33 0xfffffffe")
  address = pick(edit rng, "0 1 2 3 8 9 17 70 65535 r5")
  match rng.below(12) {
    0..=2 => "load {a}, [{address}]"
    3..=4 => "{pick(edit rng, "store store swap xadd")} {a}, [{address}]"
    5 => "cas {a}, {b}, [{address}]"
    6..=7 => "{pick(edit rng, "add sub mul and or xor shl shr")} {a}, {b}, {x}"
    8 => "{pick(edit rng, "set param mix")} {a}, {x}"
    9 => "{pick(edit rng, "core cores")} {a}\nand r5, {b}, 15"
    10 => "{pick(edit rng, "work pause")} {pick(edit rng, "0 3 25 r5")}"
    else => "{pick(edit rng, "div rem")} {a}, {b}, {pick(edit rng, "3 1000")}"
  }
}

// Rounds of transactions, each tried a few times and followed by some plain code.
fn random_source(edit rng: Rng) -> Text {
  var source = "core r0\nmix r1, r0\nround:\n"
  for block in 0..rng.between(1, 3) {
    source += "set r6, 0\ntry{block}: begin r{pick(edit rng, "0 3 15")}, failed{block}\n"
    for _ in 0..rng.below(7) { source += "{random_instruction(edit rng)}\n" }

    // Now and then it aborts, spins until another core aborts it, or makes a mistake.
    ending = match rng.below(30) {
      0..=5 => "abort r2"
      6 => "spin{block}: jump spin{block}"
      7 => ["div r0, r0, r4", "load r0, [r1]", "halt", "commit", "giveup"][rng.below(5)]
      else => "work 1"
    }

    source += """
      {pick(edit rng, "jeq jne jlt jge")} r1, r2, keep{block}
      {ending}
      keep{block}: commit
      jump done{block}
      failed{block}: add r6, r6, 1
      jlt r6, {rng.between(1, 4)}, try{block}
      {["giveup", "giveup", "work 1"][rng.below(3)]}
      done{block}:
      """
    for _ in 0..rng.below(3) { source += "\n{random_instruction(edit rng)}" }
    source += "\n"
  }

  source + "add r7, r7, 1\njlt r7, 4, round\nhalt"
}

fn random_config(edit rng: Rng) -> Config {
  Config {
    geometry: Geometry {
      line_words: 1 << rng.below(7),
      read_entries: rng.between(1, 5),
      write_entries: rng.between(1, 4),
    },
    miss_cycles: rng.between(1, 30),
    abort_cycles: rng.between(1, 20),
    max_cycles: rng.between(1, 2500),
  }
}

fn blame_for(aborts: [Abort]) -> Blame {
  Blame { aborts: aborts.size, wasted_cycles: aborts.sum(abort => abort.wasted_cycles) }
}

fn expect_same_run(seed: u64, core_count: CoreCount) {
  var rng = random.new(seed)
  programs = List.filled_by(rng.between(1, 3), _ => assembler.assemble(random_source(edit rng)))
  config = random_config(edit rng)
  plain = model.run(programs.map(each => each.code), core_count, config)

  var fast = Machine.new(programs, core_count, config)
  fast.run() catch fault {
    expect plain.fault == (fault.core, fault.cycle)
    return
  }

  expect plain.fault is none
  expect fast.has_halted() == plain.cores.all(each => each.has_halted)
  for id, expected in plain.cores {
    actual = fast.cores[id]
    expect actual.registers.map(value => Int(value)) == expected.registers
    expect actual.pc == expected.pc and actual.clock == expected.busy_until
    aborted = blame_for(plain.aborts.filter(abort => abort.core == id))
    expect actual.tally == Tally {
      commits: expected.committed.size,
      aborts: aborted.aborts,
      give_ups: expected.give_ups,
      committed_cycles: expected.committed.sum(),
      wasted_cycles: aborted.wasted_cycles,
      paused_cycles: expected.paused_cycles,
    }
  }

  for address, value in plain.words { expect fast.memory.words[address] == value }
  expect fast.memory.words.count(word => word != 0) == plain.words.count((_, value) => value != 0)

  for at, cause in Cause.all {
    expect fast.by_cause[at] == blame_for(plain.aborts.filter(abort => abort.cause == cause.code))
  }

  expect fast.by_address.size == Set.of(plain.aborts.filter_map(abort => abort.address)).size
  for address, blame in fast.by_address {
    expect blame == blame_for(plain.aborts.filter(abort => abort.address == Int(address)))
  }
}

test "a few cores do just what the model does" (seed: u64) {
  set_time_limit(120s)
  expect_same_run(seed, Int(seed % 6) + 1)
}

test "so do the most that a machine can have" {
  set_time_limit(120s)
  expect_same_run(each(u64(1), 2, 3), each(33, 64))
}
