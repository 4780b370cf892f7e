// Each test gives every core a program of its own. A miss takes 30 cycles, an abort 20, and a begin
// or a commit 4.
import ./test_machines { machine_with, run_with }

// A program that tries the body once as a transaction, and leaves any cause in r15.
fn once(before: Str, body: Str) -> Text {
  "{before} | begin r15, end | {body} | commit | end: halt"
}

fn Machine.causes(self) -> List<u32> { @cores.map(each => each.registers[15]) }

test "plain and atomic accesses" {
  machine = run_with([
    "set r1, 5 | store r1, [9] | set r2, 2 | xadd r2, [9] | set r3, 1 | swap r3, [9] | set r4, 3 | cas r4, r1, [9] | load r5, [9] | set r6, 1 | cas r6, r1, [9] | halt",
  ])
  expect machine.cores[0].registers[1..7] == [5, 5, 7, 1, 1, 1] and machine.memory.words[9] == 5
  expect machine.elapsed() == 40 and machine.has_halted()
}

test "the older transaction survives, whichever touches the line first" {
  // Core 1 is the older. The line is words 8 to 15.
  (older_wait, younger_wait) = each((100, 0), (0, 50))
  (older_op, younger_op) = each(("store", "store"), ("store", "load"), ("load", "store"))
  machine = run_with([
    once("work 2", "work {younger_wait} | {younger_op} r1, [8] | work 200"),
    once("", "work {older_wait} | {older_op} r1, [15] | work 200"),
  ])
  expect machine.causes() == [1, 0]
  expect machine.by_address.keys() == [if older_wait > 0 { 15 } else { 8 }]
}

test "of two that begin in one cycle, the lower core is the older" {
  expect run_with([once("", "work 9 | store r1, [0]"), once("", "store r1, [0]")]).causes()
    == [0, 1]
}

test "readers of one line, and writers of different lines, don't conflict" {
  machine =
    run_with([once("", "load r1, [0] | store r1, [15]"), once("", "load r1, [0] | store r1, [16]")])
  expect machine.causes() == [0, 0]
}

test "a writer that loses to an older reader doesn't disturb a younger one" {
  reader = once("", "load r1, [0] | work 200")
  expect run_with([reader, once("", "work 50 | store r1, [0]"), reader]).causes() == [0, 1, 0]
}

test "a retry beats a transaction that began after its first attempt, unless it gave up" {
  gives_up = each(false, true)
  retry = once(if gives_up { "giveup" } else { "" }, "work 50 | store r1, [0]")
  machine = run_with([
    "begin r14, again | abort 0 | again: {retry}",
    once("work 10", "store r1, [0] | work 200"),
  ])
  expect machine.causes() == if gives_up { [1, 0] } else { [0, 1] }
}

test "a plain access aborts even the oldest, and sees none of its writes" {
  machine = run_with([
    once("set r1, 7", "store r1, [0] | store r1, [64] | set r1, 8 | work 500"),
    "work 100 | load r1, [0] | load r2, [64] | halt",
  ])
  expect machine.causes() == [2, 0] and machine.cores[0].registers[1] == 7
  expect machine.cores[1].registers[1..3] == [0, 0] and machine.memory.words[64] == 0

  // The abort cuts the work short.
  expect machine.cores[0].clock == 120
  expect machine.by_address.get(0) == Blame { aborts: 1, wasted_cycles: 119 }
}

test "a plain peek aborts nobody, and sees a write only once it's committed" {
  machine = run_with([
    once("set r1, 7", "store r1, [0] | work 100"),
    "work 50 | peek r1, [0] | work 100 | peek r2, [0] | halt",
  ])
  expect machine.causes() == [0, 0] and machine.cores[1].registers[1..3] == [0, 7]

  // The second peek hits, since the commit left the caches alone.
  expect machine.cores[1].clock == 181
}

test "after a peek, the writer's next write to the line misses" {
  (peeked, cycles) = each((7, 168), (8, 139))
  writer = once("", "store r1, [0] | work 100 | store r1, [0]")
  expect run_with([writer, "work 50 | peek r1, [{peeked}] | halt"]).cores[0].clock == cycles
}

test "a transaction's peek is a read: it can overflow, lose, and be aborted by a write" {
  config = Config { geometry: Geometry { read_entries: 1 } }
  (other, causes) = each(
    ("halt", [0, 3]),
    (once("", "store r1, [0] | work 200"), [0, 1]),
    (once("", "work 50 | store r1, [0]"), [0, 1]),
    ("work 50 | store r1, [0] | halt", [0, 2]),
  )
  peeker = once("work 10", "peek r1, [0] | work 100 | peek r1, [8]")
  expect run_with([other, peeker], config).causes() == causes.map(cause => u32(cause))
}

// It writes words 16, 9 and 8 by cycle 67, and commits in cycle 267.
fn younger_writer() -> Text {
  once("set r1, 7 | work 1", "store r1, [16] | store r1, [9] | store r1, [8] | work 200")
}

test "an older transaction's peek lets a younger writer go on, and both can commit" {
  machine = run_with([once("set r1, 1", "work 100 | peek r1, [8]"), younger_writer()])
  expect machine.causes() == [0, 0] and machine.cores[0].registers[1] == 0
  expect machine.memory.words[8] == 7
}

test "a younger writer can't commit while an older transaction relies on what it peeked at" {
  machine = run_with([once("", "work 100 | peek r1, [8] | work 500"), younger_writer()])
  expect machine.causes() == [0, 1] and machine.memory.words.all(word => word == 0)
  expect machine.cores[1].clock == 287 and machine.cores[1].tally.commits == 0
  expect machine.by_address.keys() == [9]
  expect machine.by_address.get(9) == Blame { aborts: 1, wasted_cycles: 285 }
}

test "a peek that has been rolled back no longer holds up the writer" {
  expect run_with([once("", "work 100 | peek r1, [8] | abort 0"), younger_writer()]).causes()
    == [5, 0]
}

test "a load or a store after a peek still aborts the younger writer" {
  peeker = once("", "work 100 | peek r1, [8] | {each("load", "store")} r1, [8]")
  machine = run_with([peeker, younger_writer()])
  expect machine.causes() == [0, 1] and machine.cores[1].clock == 154
}

test "a full table still commits, and one more entry rolls everything back" {
  config = Config { geometry: Geometry { read_entries: 2, write_entries: 2 } }
  full = "load r2, [0] | load r2, [8] | store r1, [1] | store r1, [2]"
  (extra, cause) =
    each(("load r2, [9] | store r1, [1]", 0), ("load r2, [16]", 3), ("store r1, [3]", 4))
  machine = run_with([once("set r1, 7", "{full} | {extra}")], config)
  expect machine.causes() == [u32(cause)]
  expect machine.memory.words[1..4] == if cause == 0 { [7, 7, 0] } else { [0, 0, 0] }
}

test "an abort instruction reports its operand, and is charged to no address" {
  machine = run_with([once("", "abort 0x12")])
  expect machine.causes() == [0x1205] and machine.by_address.is_empty()
}

// Runs the program beside one that never halts.
fn fault_in(source: Str) -> FaultKind? {
  _ = run_with(["spin: jump spin", "{source} | halt"]) catch Fault(fault) {
    expect fault.core == 1 and fault.pc == 1
    return fault.kind
  }

  none
}

test fault_in {
  "set r1, 1 | div r1, r1, r2"    => :division_by_zero
  "set r1, 65536 | load r1, [r1]" => :bad_address
  "set r1, 65536 | peek r1, [r1]" => :bad_address
  "begin r1, 0 | begin r1, 0"     => :in_transaction
  "begin r1, 0 | giveup"          => :in_transaction
  "begin r1, 0"                   => :in_transaction
  "work 1 | commit"               => :no_transaction
  "work 1 | abort 0"              => :no_transaction
}

test "a fault that an earlier abort would have prevented doesn't happen" {
  machine = run_with([
    once("", "load r1, [0] | work 50 | div r1, r1, r1"),
    "work 40 | store r1, [0] | halt",
  ])
  expect machine.causes() == [2, 0]
}

test "the limit on cycles stops a program that never halts" {
  machine = run_with(["spin: jump spin", "halt"], Config { max_cycles: 2000 })
  expect not machine.has_halted() and machine.elapsed() == 2000
}

test "at the limit itself, a core can halt and do nothing else" {
  config = Config { max_cycles: 100 }
  other = each(
    "set r1, 1 | work 99 | store r1, [0] | halt",
    "work 100 | commit | halt",
    "begin r1, 0 | work 96 | halt",
  )
  machine = run_with(["work 100 | halt", other], config)
  expect not machine.has_halted() and machine.elapsed() == 100 and machine.memory.words[0] == 0
  expect run_with(["work 100 | halt", "work 100 | halt"], config).has_halted()
}

// In the rest of these, a miss keeps its line busy for 100 cycles.
const queuing = Config { transfer_cycles: 100 }

fn Machine.clocks(self) -> List<Int> { @cores.map(each => each.clock) }

test "misses on one line go one at a time, in order of arrival and the lower core first in a tie" {
  sources = [9, 0, 5, 5].map(at => "work {at} | load r1, [{at % 8}] | halt")
  machine = run_with(sources, queuing)
  expect machine.clocks() == [331, 31, 131, 231]
  expect machine.cores.map(each => each.tally.queued_cycles) == [292, 0, 96, 196]
}

test "a miss that arrives as the line comes free doesn't overtake a waiter" {
  load = "load r1, [0] | halt"
  expect run_with(["work 100 | {load}", load, load], queuing).clocks() == [230, 30, 130]
}

test "a hit neither waits nor makes its line busy, and other lines aren't held up" {
  machine = run_with(
    ["load r1, [0] | work 60 | store r1, [0] | halt", "load r1, [8] | load r1, [0] | halt"],
    queuing,
  )
  expect machine.clocks() == [91, 130]
}

test "a waiter reads memory and meets its rivals only when it starts" {
  machine = run_with(
    [once("set r1, 7", "store r1, [0] | work 50"), "work 10 | load r1, [0] | halt"],
    queuing,
  )
  expect machine.causes() == [0, 0] and machine.cores[1].registers[1] == 7
}

test "the older transaction doesn't go first for its age" {
  machine = run_with(
    [once("", "work 50 | load r1, [0]"), once("work 9", "load r1, [0]"), "load r1, [0] | halt"],
    queuing,
  )
  expect machine.clocks() == [234, 134, 30]
}

test "a waiter that loses or overflows leaves the line to the next, at that core's next turn" {
  // Core 0 keeps the line busy until cycle 104, and core 2 is the first to wait for it.
  holder = once("", "load r1, [0] | work 500")
  (body, cause) = each(("store r1, [0]", 1), ("load r1, [8] | load r1, [0]", 3))
  (loser, next) = (once("", body), "work 50 | load r1, [0] | halt")
  config = Config { ..queuing, geometry: Geometry { read_entries: 1 } }
  later_core = run_with([holder, "halt", loser, next], config)
  expect later_core.causes() == [0, 0, u32(cause), 0] and later_core.clocks()[2..] == [124, 134]
  expect run_with([holder, next, loser], config).clocks()[1..] == [135, 124]
}

test "an abort ends a wait at once, and gives up the place" {
  // Core 1 waits for word 0's line from cycle 34, until core 3 aborts it in cycle 104.
  machine = run_with(
    [
      "work 20 | load r1, [0] | halt",
      once("", "load r1, [8] | load r1, [0]"),
      "work 40 | load r1, [0] | halt",
      "work 50 | store r1, [8] | halt",
    ],
    queuing,
  )
  expect machine.causes() == [0, 2, 0, 0] and machine.clocks() == [50, 124, 150, 134]
  expect machine.cores[1].tally.wasted_cycles == 124 and machine.cores[1].tally.queued_cycles == 0
}

test "the limit on cycles ends a wait, with the access not made" {
  (limit, word) = each((99, 1), (100, 1), (101, 2))
  add = "set r1, 1 | xadd r1, [0] | halt"
  machine = run_with([add, add, add], Config { transfer_cycles: 99, max_cycles: limit })
  expect not machine.has_halted() and machine.memory.words[0] == u32(word)
  expect machine.cores[2].clock == limit and machine.cores[2].tally.queued_cycles == limit - 1
}

test "a wait takes a few turns, however long it is and however many are ahead" {
  config = Config { transfer_cycles: each(1, 0xffff_ffff), max_cycles: end_of_time }
  var machine = machine_with(["store r1, [0] | halt"], config, core_count: 64)
  expect not machine.take_turns(4 * 64)
  expect machine.has_halted() and machine.elapsed() == 63 * config.transfer_cycles + 30
}
