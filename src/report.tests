import ./machine { Config }
import ./memory { Geometry }
import ./test_machines { run_with }

const one_write = Config { geometry: Geometry { write_entries: 1 } }

// Each overflow wastes 4 cycles to begin, 20 to roll back, and 1 for a store that hits.
const overflows = """
  load r1, [0]
  begin r2, second
  store r1, [0]
  store r1, [300]
  second: begin r2, third
  store r1, [0]
  store r1, [200]
  third: begin r2, fourth
  store r1, [0]
  store r1, [100]
  fourth: begin r2, fifth
  store r1, [0]
  store r1, [300]
  fifth: begin r2, last
  abort 0
  last: giveup
  pause 1000
  begin r3, last
  store r2, [7]
  commit
  halt
  """

test "every part of a report" {
  detail = Detail { top: 2, per_core: true, dump: true }
  expect describe(run_with([overflows], one_write), detail) == """
    1 core halted after 1,164 cycles.

    commits   1
    aborts    5
    give-ups  1

    time on all cores  cycles  share
    committed               9   0.8%
    wasted                124  10.7%
    paused              1,000  85.9%
    other                  31   2.7%

    cause                 aborts  share  wasted cycles
    write table overflow       4  80.0%            100
    abort instruction          1  20.0%             24

    address  aborts  share  wasted cycles
    300           2  40.0%             50
    100           1  20.0%             25

    core  cycles  commits  aborts  give-ups  wasted cycles
    0      1,164        1       5         1            124

    registers that aren't zero
    core 0: r2=5

    words that aren't zero
    [7] 5

    """
}

// Core 0 begins in cycle 0, and core 1's load aborts it in cycle 10. Core 1 halts in cycle 140.
test "the shares are of each core's time until it halted, and the dump has every core" {
  emulated = run_with([
    "begin r1, end | store r1, [5] | commit | end: halt",
    "work 10 | load r2, [6] | pause 99 | set r3, 7 | halt",
  ])
  expect describe(emulated, Detail { dump: true }) == """
    2 cores halted after 140 cycles.

    commits   0
    aborts    1
    give-ups  0

    time on all cores  cycles  share
    committed               0   0.0%
    wasted                 30  17.6%
    paused                 99  58.2%
    other                  41  24.1%

    cause                              aborts   share  wasted cycles
    access from outside a transaction       1  100.0%             30

    address  aborts   share  wasted cycles
    6             1  100.0%             30

    registers that aren't zero
    core 0: r1=2
    core 1: r3=7

    words that aren't zero

    """
}

test "a run of no cycles has no shares, and no tables of aborts" {
  expect describe(run_with(["halt"], one_write), Detail {})
    .ends_with("other                   0      -\n")
}

// Each address has a core of its own, which loads it in cycle 0.
fn report_on_loads(addresses: [Int], top: Size) -> Text {
  sources = addresses.map(address => "load r1, [{address}] | halt")
  config = Config { geometry: Geometry { line_words: 1 }, transfer_cycles: 1000 }
  describe(run_with(sources, config), Detail { top })
}

test "lines are ranked by cycles waited, and the lowest first in a tie" {
  addresses = [10, 10, 9, 9, 65_535, 65_535, 65_535, 4]
  top_two = """

    line         waits  longest  cycles waited
    65535-65535      2    2,000          3,000
    9-9              1    1,000          1,000

    """
  expect report_on_loads(addresses, 2).ends_with(top_two)
  expect report_on_loads(addresses, 9)
    .ends_with(top_two + "10-10            1    1,000          1,000\n")
  expect not report_on_loads(addresses, 0).contains("line")
}

test "if nobody waited there's still a queued row, but no table of lines" {
  expect report_on_loads([1, 2], 9)
    .ends_with("queued                  0    0.0%\nother                  60  100.0%\n")
}
