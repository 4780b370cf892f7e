// Whole programs under contention, judged by what their users would see and not by the model.
import ./assembler
import ./comparison { Contender }
import ./core_set { CoreCount }
import ./machine { Config, Delay, Machine, TransferDelay }
import ./memory { Geometry, LineWords }
import ./test_machines { Params, run_with }

const one_lock: [u8] = embed "../examples/one_lock.s"
const item_locks: [u8] = embed "../examples/item_locks.s"
const transactions: [u8] = embed "../examples/transactions.s"
const display: [u8] = embed "../examples/display.s"
const readme: [u8] = embed "../README.md"

type FewCores = Int where 1 <= it <= 8
type Percent = u32 where it <= 100
type ShortDelay = Delay where it <= 60
type ShortTransfer = TransferDelay where it <= 60
type Attempts = u32 where it <= 3

fn run_until_halted(
  sources: [Text],
  config: Config,
  core_count: CoreCount? = none,
  params: Params = [],
) -> Machine {
  emulated = run_with(sources, Config { ..config, max_cycles: 10_000_000 }, core_count, params)
  expect emulated.has_halted()
  emulated
}

test "no sale is lost or counted twice, with locks or without" (
  core_count: FewCores,
  popular: Percent,
  attempts: Attempts,
  line_words: LineWords,
  has_tiny_table: Bool,
  transfer_cycles: ShortTransfer,
) {
  set_time_limit(120s)

  // A read table of one entry can't hold both the lock and a counter.
  config = Config {
    geometry: Geometry { line_words, read_entries: if has_tiny_table { 1 } else { 2 } },
    transfer_cycles,
  }

  params: Params = [(15, 20), (14, popular), (11, attempts)]
  optimistic = run_until_halted([transactions.utf8_lossy()], config, core_count, params)
  expect optimistic.memory.words.sum(word => Int(word)) == 20 * core_count
  for source in [one_lock, item_locks] {
    expect run_until_halted([source.utf8_lossy()], config, core_count, params).memory.words
      == optimistic.memory.words
  }
}

// What an example shows depends on its params, so a reader has to be told of them all.
test "README.md has a row for each param of the examples, with its default" {
  rows = readme.utf8_lossy().lines().map(line => line.replace(",", ""))
  var missing = List<Text>()
  for source in [one_lock, item_locks, transactions, display] {
    for instruction in assembler.assemble(source.utf8_lossy()).code {
      if instruction.op is :param and instruction.x is :number(value) {
        start = "| r{instruction.a} | {value} |"
        if not rows.any(row => row.starts_with(start)) { missing.push_unique(start) }
      }
    }
  }

  expect missing == []
}

test "the display follows the sales, and lets the orders commit as a load wouldn't" {
  (read, commits, aborts) = each(("peek", 1000, 0), ("load", 0, 8000))
  watcher = display.utf8_lossy().replace("peek", read)
  emulated =
    run_until_halted([transactions.utf8_lossy(), watcher], Config {}, params: [(14, 100), (13, 1)])
  expect emulated.cores[0].tally.commits == commits and emulated.cores[0].tally.aborts == aborts
  expect emulated.cores[1].registers[3] == 1000
}

test "the display switches off after r9 looks in a row with no sale, even if sales go on" {
  (seller, watcher) = (transactions.utf8_lossy(), display.utf8_lossy())
  early = run_until_halted([seller, watcher], Config {}, params: [(14, 5)])
  expect early.cores[1].clock == 24_031 and early.cores[1].registers[3] == 0
  expect early.cores[0].clock == 203_981 and early.memory.words[1024] == 5

  patient = run_until_halted([seller, watcher], Config {}, params: [(14, 5), (9, 10_000)])
  expect patient.cores[1].clock > patient.cores[0].clock and patient.cores[1].registers[3] == 5
}

fn against_one_lock(source: Str) -> comparison.Comparison {
  comparison.compare(comparison.Plan {
    baseline: Contender { name: "lock", program: assembler.assemble(one_lock.utf8_lossy()) },
    challenger: Contender { name: "tx", program: assembler.assemble(source) },
    core_counts: [32],
    rows: [comparison.Setting.param(15, 20)],
    config: Config {},
    checked: comparison.AddressRange { first: 0, last: 65_535 },
  })
}

test "a transaction that ignores the lock loses sales, and gets no speedup for it" {
  correct = transactions.utf8_lossy()
  expect against_one_lock(correct).describe().ends_with("x\n")
  expect against_one_lock(correct).describe_difference() is none

  broken = correct.replace("begin r5, aborted", "begin r5, aborted\njump update")
  expect against_one_lock(broken).describe().ends_with("  differs\n")
}

// Adds 1 to words 0 and 64 together, 30 times, and never gives up.
const updater = """
  again: begin r1, again
  load r2, [0]
  add r2, r2, 1
  store r2, [0]
  work 15
  store r2, [64]
  commit
  add r3, r3, 1
  mix r4, r3
  and r4, r4, 127
  work r4
  jlt r3, 30, again
  halt
  """

// It faults if it ever sees the two words differ, even in a transaction that would then abort.
const auditor = """
  again: begin r1, again
  load r2, [0]
  work 25
  load r4, [64]
  jeq r2, r4, equal
  div r0, r0, 0
  equal: commit
  add r3, r3, 1
  jlt r3, 30, again
  halt
  """

// It uses no transaction, and faults if it sees the first write of one without the second.
const onlooker = """
  again: load r2, [0]
  load r4, [64]
  jge r4, r2, complete
  div r0, r0, 0
  complete: add r3, r3, 1
  mix r4, r3
  and r4, r4, 255
  work r4
  jlt r3, 60, again
  halt
  """

test "nobody sees half of a transaction" (
  updaters: FewCores,
  peeks: Bool,
  miss_cycles: ShortDelay,
  abort_cycles: ShortDelay,
  transfer_cycles: ShortTransfer,
) {
  sources = (List<Str>.filled(updaters, updater) + [auditor, onlooker]).map(source => if peeks {
    source.replace("load", "peek")
  } else {
    Text(source)
  })

  config = Config { miss_cycles, abort_cycles, transfer_cycles }
  emulated = run_until_halted(sources, config)
  expect emulated.memory.words[0] == 30 * updaters and emulated.memory.words[64] == 30 * updaters
}

test "a long transaction isn't starved by a stream of short ones" {
  short = "again: begin r1, again\nload r2, [0]\nstore r2, [0]\ncommit\njump again"
  read = each("load", "peek")
  long = "work 100\nagain: begin r1, again\n{read} r2, [0]\nwork 1000\nstore r2, [0]\ncommit\nhalt"
  config = Config { transfer_cycles: each(0, 30), max_cycles: 3000 }
  emulated = run_with([short, short, short, long], config)
  expect emulated.cores[3].tally.commits == 1
}

test "polling a word starves a transaction that writes the same line, unless it peeks" {
  (read, polled, commits) = each(("load", 1, 0), ("load", 8, 1), ("peek", 0, 1), ("peek", 1, 1))
  writer = "again: begin r1, again\nstore r2, [0]\nwork 50\ncommit\nhalt"
  poller = "poll: {read} r2, [{polled}]\njump poll"
  emulated = run_with([writer, poller], Config { max_cycles: 3000 })
  expect emulated.cores[0].tally.commits == commits
}
