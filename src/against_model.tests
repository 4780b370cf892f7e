// Runs random programs on the machine and on the plain model, and compares all that can be seen.
import random { Rng }
import ./assembler
import ./core { Cause, Tally }
import ./core_set { CoreCount }
import ./machine { Blame, Config, Machine, TransferDelay }
import ./memory { Geometry }
import ./model { Abort, Model }
import ./queues { Waited }
import ./report { Detail }

fn pick(edit rng: Rng, choices: Str) -> Text {
  rng.choice(choices.words().list()) else panic("there's a choice")
}

// Few registers and few addresses, so that instructions and cores get in each other's way.
fn random_instruction(edit rng: Rng) -> Text {
  (a, b) = ("r{rng.below(4)}", "r{rng.below(4)}")
  x = pick(edit rng, "r0 r1 r2 r3 1 7 33 0xfffffffe")
  address = pick(edit rng, "0 1 2 3 8 9 17 70 65535 r5")
  match rng.below(14) {
    0..=2 => "load {a}, [{address}]"
    3..=4 => "{pick(edit rng, "store store swap xadd")} {a}, [{address}]"
    5 => "cas {a}, {b}, [{address}]"
    6..=7 => "{pick(edit rng, "add sub mul and or xor shl shr")} {a}, {b}, {x}"
    8 => "{pick(edit rng, "set param mix")} {a}, {x}"
    9 => "{pick(edit rng, "core cores")} {a}\nand r5, {b}, 15"
    10 => "{pick(edit rng, "work pause")} {pick(edit rng, "0 3 25 r5")}"
    11..=12 => "peek {a}, [{address}]"
    else => "{pick(edit rng, "div rem")} {a}, {b}, {pick(edit rng, "3 1000")}"
  }
}

// Rounds of transactions, each tried a few times and followed by some plain code.
fn random_source(edit rng: Rng) -> Text {
  var source = "core r0\nmix r1, r0\nround:\n"
  for block in 0..rng.between(1, 3) {
    source += "set r6, 0\ntry{block}: begin r{pick(edit rng, "0 3 15")}, failed{block}\n"
    for _ in 0..rng.below(7) { source += "{random_instruction(edit rng)}\n" }

    // Now and then it aborts, spins until another core aborts it, or faults.
    ending = match rng.below(30) {
      0..=5 => "abort r2"
      6 => "spin{block}: jump spin{block}"
      7 => ["div r0, r0, r4", "load r0, [r1]", "halt", "commit", "giveup"][rng.below(5)]
      else => "work 1"
    }

    source += """
      {pick(edit rng, "jeq jne jlt jge")} r1, r2, keep{block}
      {ending}
      keep{block}: commit
      jump done{block}
      failed{block}: add r6, r6, 1
      jlt r6, {rng.between(1, 4)}, try{block}
      {["giveup", "giveup", "work 1"][rng.below(3)]}
      done{block}:
      """
    for _ in 0..rng.below(3) { source += "\n{random_instruction(edit rng)}" }
    source += "\n"
  }

  source + "add r7, r7, 1\njlt r7, 4, round\nhalt"
}

fn random_config(edit rng: Rng, transfer_cycles: TransferDelay) -> Config {
  Config {
    geometry: Geometry {
      line_words: 1 << rng.below(7),
      read_entries: rng.between(1, 5),
      write_entries: rng.between(1, 4),
    },
    miss_cycles: rng.between(1, 30),
    abort_cycles: rng.between(1, 20),
    transfer_cycles,
    max_cycles: rng.between(1, 2500),
  }
}

fn blame_for(aborts: [Abort]) -> Blame {
  Blame { aborts: aborts.size, wasted_cycles: aborts.sum(abort => abort.wasted_cycles) }
}

fn waits_for(plain: Model, line: Int) -> Waited {
  lengths = plain.waited.filter(waiter => waiter.line == line).map(waiter => waiter.cycles)
  Waited { waits: lengths.size, longest: lengths.max() else 0, cycles: lengths.sum() }
}

const cause_names: List<Text> = [
  "conflict with an older transaction",
  "access from outside a transaction",
  "read table overflow",
  "write table overflow",
  "abort instruction",
]

fn blame_row(label: Str, aborts: [Abort]) -> Text {
  "{label} {aborts.size} {aborts.sum(abort => abort.wasted_cycles)}"
}

// The lines that a report should have, without its commas, shares or padding.
fn report_of(plain: Model, top: Size) -> List<Text> {
  cores = plain.cores
  committed = cores.sum(each => each.committed.sum())
  wasted = plain.aborts.sum(abort => abort.wasted_cycles)
  paused = cores.sum(each => each.paused_cycles)
  queued = cores.sum(each => each.queued_cycles)
  elapsed = cores.map(each => each.busy_until).max() else panic("there's a core")
  ending = if cores.all(each => each.has_halted) { "halted" } else { "stopped unfinished" }
  var lines: List<Text> = [
    "{cores.size.with_noun("core", "cores")} {ending} after {elapsed.with_noun("cycle", "cycles")}.".replace(
      ",",
      "",
    ),
    "commits {cores.sum(each => each.committed.size)}",
    "aborts {plain.aborts.size}",
    "give-ups {cores.sum(each => each.give_ups)}",
    "time on all cores cycles share",
    "committed {committed}",
    "wasted {wasted}",
    "paused {paused}",
  ]

  if plain.config.transfer_cycles > 0 { lines.push("queued {queued}") }
  lines.push("other {cores.sum(each => each.busy_until) - committed - wasted - paused - queued}")

  if not plain.aborts.is_empty() { lines.push("cause aborts share wasted cycles") }
  for at, name in cause_names {
    aborts = plain.aborts.filter(abort => abort.cause == at + 1)
    if not aborts.is_empty() { lines.push(blame_row(name, aborts)) }
  }

  // The sort is stable, so addresses with equally many aborts stay lowest first.
  charged = plain.aborts.filter_map(abort => abort.address)
  worst =
    Set.of(charged).keys().sorted().sorted_by(address => -charged.count(each => each == address))
  for rank, address in worst.first_items(top) {
    if rank == 0 { lines.push("address aborts share wasted cycles") }
    lines.push(blame_row("{address}", plain.aborts.filter(abort => abort.address == address)))
  }

  awaited = Set.of(plain.waited.map(waiter => waiter.line)).keys().sorted()
  for rank, line in awaited.sorted_by(line => -waits_for(plain, line).cycles).first_items(top) {
    if rank == 0 { lines.push("line waits longest cycles waited") }
    (size, waited) = (plain.config.geometry.line_words, waits_for(plain, line))
    lines.push(
      "{line * size}-{(line + 1) * size - 1} {waited.waits} {waited.longest} {waited.cycles}"
    )
  }

  lines.push("core cycles commits aborts give-ups wasted cycles")
  for id, each in cores {
    lost = blame_for(plain.aborts.filter(abort => abort.core == id))
    lines.push(
      "{id} {each.busy_until} {each.committed.size} {lost.aborts} {each.give_ups} {lost.wasted_cycles}"
    )
  }

  lines
}

fn without_layout(printed: Str) -> List<Text> {
  printed.replace(",", "").lines().filter(line => not line.is_blank()).map(line => {
    line.words().filter(word => not word.ends_with("%") and word != "-").join(" ")
  })
}

fn expect_same_run(seed: u64, core_count: CoreCount, transfer_cycles: TransferDelay = 0) {
  var rng = random.new(seed)
  programs = List.filled_by(rng.between(1, 3), _ => assembler.assemble(random_source(edit rng)))
  config = random_config(edit rng, transfer_cycles)
  plain = model.run(programs.map(each => each.code), core_count, config)

  var fast = Machine.new(programs, core_count, config)
  fast.run() catch fault {
    expect plain.fault == (fault.core, fault.cycle)
    return
  }

  expect plain.fault is none
  expect fast.has_halted() == plain.cores.all(each => each.has_halted)
  for id, expected in plain.cores {
    actual = fast.cores[id]
    expect actual.registers.map(value => Int(value)) == expected.registers
    expect actual.pc == expected.pc and actual.clock == expected.busy_until
    aborted = blame_for(plain.aborts.filter(abort => abort.core == id))
    expect actual.tally == Tally {
      commits: expected.committed.size,
      aborts: aborted.aborts,
      give_ups: expected.give_ups,
      committed_cycles: expected.committed.sum(),
      wasted_cycles: aborted.wasted_cycles,
      paused_cycles: expected.paused_cycles,
      queued_cycles: expected.queued_cycles,
    }
  }

  for address, value in plain.words { expect fast.memory.words[address] == value }
  expect fast.memory.words.count(word => word != 0) == plain.words.count((_, value) => value != 0)

  for at, cause in Cause.all {
    expect fast.by_cause[at] == blame_for(plain.aborts.filter(abort => abort.cause == cause.code))
  }

  expect fast.by_address.size == Set.of(plain.aborts.filter_map(abort => abort.address)).size
  for address, blame in fast.by_address {
    expect blame == blame_for(plain.aborts.filter(abort => abort.address == Int(address)))
  }

  expect fast.queues.by_line.size == Set.of(plain.waited.map(waiter => waiter.line)).size
  for line, waited in fast.queues.by_line { expect waited == waits_for(plain, line) }

  top = rng.below(12)
  printed = report.describe(fast, Detail { top, per_core: true })
  expect without_layout(printed) == report_of(plain, top)
}

test "a few cores do just what the model does" (seed: u64) {
  set_time_limit(120s)
  expect_same_run(seed, Int(seed % 6) + 1)
}

test "a few cores that queue for lines do just what the model does" (seed: u64) {
  set_time_limit(120s)

  // Short transfers make ties, and the longest outlast the run.
  transfers = [1, 2, 3, 7, 15, 30, 45, 200, 0xffff_ffff]
  expect_same_run(seed, Int(seed % 7) + 2, transfers[seed / 7 % 9])
}

test "33 and 64 cores do just what the model does, with queues or without" {
  set_time_limit(120s)
  expect_same_run(each(u64(1), 2, 3), each(33, 64), each(0, 4))
}
