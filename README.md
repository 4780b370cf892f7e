# htm

htm shows when hardware transactions beat taking a lock, for counters that many cores update at once.
A transaction is a stretch of instructions that runs without a lock, and either commits as a whole or is
aborted, as when another core gets in its way. htm runs small programs on an emulated machine of 1 to 64
cores, and reports the commits, the wasted cycles and the addresses behind the most aborts. The same
input always gives the same report.

## Comparing transactions with a lock

The programs in examples/ model a shopping festival, where a few popular items draw most of the orders.
These commands build htm, assemble two of those programs, and compare them as the popular items' share
of the orders, r14, goes from 0 to 99 percent:

    stet build
    tmp/main asm examples/one_lock.s -o tmp/lock.bin
    tmp/main asm examples/transactions.s -o tmp/tx.bin

    $ tmp/main compare tmp/lock.bin tmp/tx.bin --vary r14=0,50,90,99
    Speedup of tmp/tx.bin over tmp/lock.bin. A * marks where it wins.

    cores       1       2       4       8       16       32       64
    r14=0   0.96x  *1.56x  *2.88x  *5.77x  *11.63x  *23.41x  *46.84x
    r14=50  0.95x  *1.53x  *2.76x  *4.88x   *6.41x   *1.00x   *1.00x
    r14=90  0.95x  *1.46x  *2.47x  *3.39x   *3.44x    0.99x    0.99x
    r14=99  0.95x  *1.44x  *2.40x  *3.11x   *2.85x    0.98x    0.99x

Each cell is the lock's cycles divided by the transactions' cycles. Transactions win by far while the
orders are spread out. To see where the time went in one run, use `run`:

    $ tmp/main run tmp/tx.bin --cores 16 --set r14=90
    16 cores halted after 785,726 cycles.

    commits   15,409
    aborts    44,493
    give-ups     591

    time on all cores     cycles  share
    committed          1,793,700  14.5%
    wasted             3,303,514  26.7%
    paused             4,354,706  35.2%
    other              2,924,803  23.6%

    cause                               aborts  share  wasted cycles
    conflict with an older transaction  40,139  90.2%      3,059,872
    access from outside a transaction    2,806   6.3%        158,502
    abort instruction                    1,548   3.5%         85,140

    address  aborts  share  wasted cycles
    1040     11,545  25.9%        881,752
    1032     10,087  22.7%        771,743
    1024     10,008  22.5%        760,421
    1048      8,499  19.1%        645,956
    0         2,806   6.3%        158,502

Addresses 1024 to 1048 are the popular counters, and 0 is the lock that an order falls back on.

## Before you draw conclusions

**The example falls back on the lock after 8 attempts,** and that limit, r11, is why the cells on 32 and
64 cores are near 1.00x. Each order that takes the lock aborts everyone else, and soon nearly all are
waiting for it. With 32 attempts, no order in the `r14=90` row falls back:

    $ tmp/main compare tmp/lock.bin tmp/tx.bin --vary r11=8,32
    Speedup of tmp/tx.bin over tmp/lock.bin. A * marks where it wins.

    cores       1       2       4       8      16      32      64
    r11=8   0.95x  *1.46x  *2.47x  *3.39x  *3.44x   0.99x   0.99x
    r11=32  0.95x  *1.46x  *2.47x  *3.37x  *3.72x  *3.85x  *3.89x

**The timings are invented, not measured, and they decide which program wins.** So try several. By
default any number of cores can miss on one line at once, which flatters spinning on a lock. Here are
the transactions against a lock for each item, as misses are made to queue:

    $ tmp/main asm examples/item_locks.s -o tmp/items.bin
    $ tmp/main compare tmp/items.bin tmp/tx.bin --vary transfer-cycles=0,10,30,100
    Speedup of tmp/tx.bin over tmp/items.bin. A * marks where it wins.

    cores                    1       2       4       8      16      32       64
    transfer-cycles=0    0.96x   0.98x  *1.05x  *1.07x   0.96x   0.26x    0.25x
    transfer-cycles=10   0.96x   0.98x  *1.06x  *1.15x  *1.79x  *2.26x   *4.61x
    transfer-cycles=30   0.96x  *1.01x  *1.25x  *2.55x  *4.10x  *5.66x  *11.01x
    transfer-cycles=100  0.96x  *1.04x   0.85x   0.41x   0.27x   0.23x    0.22x

At 10 and 30, a lock's holder has to queue behind the cores that are spinning on it. At 100, its whole
order fits in the time that it has the line to itself, so the locks win again. The retry limit matters
here too. With 32 attempts the first row ends in 0.97x, and the last two get worse from 16 cores on.

**A correct run can be slow, and prints nothing until it's done.** The time goes by the instructions
that all the cores run, so a long `work`, `pause` or wait costs no more than a short one. But every try
of a spinning core is emulated, and twice the cores can take four times as long. The first comparison
takes a second or two, but with `--set r12=5000`, which holds the lock far longer, it takes a minute or
more. A large `--transfer-cycles` does the same if some cores spin while others wait. A loop in a
transaction that's often aborted can be 15 times slower than one `work` of the same length.

For a first answer, try fewer cores, as in `--cores 1,2,4,8`, or lower `--max-cycles`. Fewer orders, as
in `--set r15=20`, are quicker too, but are only a rough guide.

**The example display can switch off while sales go on.** examples/display.s watches one counter with
`peek`, and shows it in r3. It halts after 1,000 looks in a row with no sale of that item. Beside the
transactions with `--set r14=5`, it halts showing 0, though 5 are sold in the end. With `--set r9=10000`
it shows all 5, but a run lasts until the display halts too.

## What's proved, and what's only tested

These rules are proved of the accesses, `begin`, `commit`, `abort` and `giveup`, for any program, number
of cores and options. Start from src/machine/rules.stet to read them in full.

- **Other cores see all of a transaction's writes or none.** Only a successful `commit` puts them in
  shared memory, all at once. A core sees its own pending writes and never another's, and an abort drops
  them all.
- **No update is lost.** Each access of a transaction puts its line in a table. Until the transaction
  ends, the line stays there, and none of its words changes in shared memory.
- **The older survives.** A transaction's instruction never disturbs an older transaction. An access
  or a `commit` aborts just those that [the machine's rules](#the-machine) for conflicts and full tables
  say, going by what's in the tables. No table outgrows its size, or has an entry twice.
- **A retry keeps its age.** Only its own core's `giveup` or successful `commit` ends that age. Of any
  two transactions, exactly one is the older.
- **An abort restores the registers.** The core is at its handler, with the right cause in its cause
  register, and every other register as it was at `begin`.
- **The accesses do what the table of instructions says,** and change no other register of their core,
  and no other word that it sees. A `peek` leaves other cores' registers and tables alone.
- **Cores go in order.** Of those that aren't waiting for a line, the next is the one with the earliest
  clock, and the lowest in a tie.
- **Misses queue fairly.** Two that are made on one line start at least `--transfer-cycles` apart, and
  none overtakes a waiter. An access waits exactly when it would miss on a line that's busy or has a
  waiter ahead of it, and waiting changes no register, word or table. An abort ends its core's wait.
- **A run ends when it should.** These instructions fault exactly as NOTES.md says. Otherwise a run
  only stops when each core has halted or reached `--max-cycles`, and it counts as finished exactly
  when all halted within that limit.
- **The counts add up.** Each commit, give-up and abort is counted once, and no cycle twice. Aborts and
  wasted cycles have the same totals by core, by cause and, apart from `abort` instructions, by address.
  An abort that an access causes is charged to its own cause, and to that access's address.

Three things are proved outside the machine. An instruction's bytes read back as that instruction.
`compare`'s heading has no control characters. And given a cell's two runs, `compare` judges it
unfinished exactly when one didn't halt, and otherwise finds the lowest checked word in which they
differ, or else takes their own cycles.

The proofs are about calls that return, so they don't rule out a panic. Every access also checks, as it
runs, that its table has room, and that no write goes ahead while a conflicting transaction is on record.

Everything else is only tested. Random programs are run on the machine and on a plain model that goes
cycle by cycle (src/model.tests), and have to end with the same registers, memory, counts and printed
numbers. That and the other tests cover these:

- The tables hold nothing extra, which would cause needless aborts.
- Letting a core run ahead by itself between accesses, for speed, doesn't change the result.
- A machine starts in the right state, fetches the right instructions and operands, and gets arithmetic
  and jumps right. `begin`, `giveup` and a successful `commit` keep the registers, and go on to the next
  instruction.
- Each instruction takes the right time, the caches say which accesses miss, and a waiter starts as soon
  as it may. Nothing that takes time starts from `--max-cycles` on.
- The report adds up, ranks and prints its numbers correctly. A `commit` that loses is charged to the
  right cause, and to the first word that it could be.
- `compare` gives each cell its runs, lists the cells by rows, and prints its table, names and messages.
- The options, the exit codes, the assembler and the opcodes' numbers are as this page says.
- The examples' fallback lock loses no sale, and each command that's shown after a `$` above prints just
  what's shown. Most numbers in this page's prose were found by hand.

## Reference

### Commands

| Command | What it does |
|-|-|
| `run PROGRAM...` | Deals the programs to the cores in turn, and reports. `--per-core` and `--dump` add more |
| `compare BASELINE CHALLENGER` | Prints the baseline's cycles over the challenger's, for each of `--cores` and `--vary` |
| `asm SOURCE -o PROGRAM` | Turns assembly text into a byte program |
| `list PROGRAM` | Prints a byte program as assembly text |

Each takes `--help`, which lists its options. The exit code is 1 for a mistake in a program, 2 for a bad
option or file, 3 if a run needed more than `--max-cycles`, and 4 if `compare` found that the results
differ. `--max-cycles` is 1,000,000,000 by default, so a stuck program ends with a report, though on 64
cores that can take minutes. The option goes up to 10^15. At the limit, `run` reports on the cycles so
far, and `compare` shows `unfinished` in the cell.

`--set` and `--vary` give values to a program's params. The examples have these:

| Param | Default | What it is |
|-|-|-|
| r15 | 1,000 | Orders for each core to place |
| r14 | 90 | The percent of them that go to the popular items |
| r13 | 4 | How many items are popular |
| r12 | 50 | Cycles to check an order, between reading and writing its counter |
| r11 | 8 | In transactions.s, attempts before an order falls back on the lock |
| r10 | 1024 | In display.s, the address of the counter to watch |
| r9 | 1,000 | In display.s, looks in a row without a sale, after which it switches off |

### The report

A cycle is *committed* or *wasted* by how its transaction ended, and *wasted* includes the rollback.
Outside a transaction, *paused* is time in `pause`, and *queued* is time spent waiting for a line. An
abort is charged to the address of the access that caused it, so an `abort` instruction has none.

The *queued* row only appears when `--transfer-cycles` is above 0. If any core waited, a table then ranks
the lines by cycles waited, the lowest first in a tie, and shows each as its first and last address. It
counts every wait of at least one cycle, in a transaction or not, however it ended. `--top` limits both
that table and the addresses.

### The comparison

In place of a register, `--vary` takes `transfer-cycles`, `miss-cycles`, `abort-cycles`, `line-words`,
`read-entries` or `write-entries`. Each row runs both programs with that value, even if the option was
also given. Any other name, or a value that the option would refuse, exits with 2 before anything runs.

A program that loses sales can be the faster one. So where both programs halt, `compare` compares their
final memory, but not their registers. If a word differs, the cell shows `differs` in place of a speedup.
The whole table is still printed, and standard error names the first such cell, by rows, and its lowest
differing word. A message names a cell by its options, as in `with --cores 2 --transfer-cycles 10`.

All of memory is checked by default. `--check FIRST-LAST` checks only those addresses, with both ends
included, and `--check none` checks nothing. As for `--set`, a number is decimal, or hex after `0x`.
Programs that agree may both be wrong, and correct ones may differ harmlessly, as with a ticket lock.

The heading shows each control character in a file's name as `\x` and two hex digits for each of its
bytes, as in `a\x0ab.bin`. The control characters are U+0000 to U+001F and U+007F to U+009F. Other
characters print as they are.

### The machine

A core has registers r0 to r15, and memory has 65,536 words. All are unsigned, have 32 bits and
start at 0. An address names a word. An instruction takes effect in the cycle in which it starts,
and within a cycle the lower core goes first.

- **Tables.** A transaction can load from 16 lines (`--read-entries`) and write 8 words
  (`--write-entries`). A line is 8 words (`--line-words`). Writes wait in the table until `commit`.
- **Conflicts.** Two accesses to one line conflict if either is a write, and that's settled at the
  second one. The older transaction survives. An access from outside a transaction always wins.
  So beware of polling: a core that keeps loading one word can starve a transaction that writes any
  word of the same line, even the oldest. Poll with `peek`, outside a transaction.
- **`peek`** is `load`, but where `load` would abort another core's transaction, it gets the word in
  shared memory and the other goes on. In a transaction it's still a read: it goes in the read table,
  loses to an older writer, and conflicts with later writes. A younger transaction that had already
  written the line goes on, but its `commit` aborts with cause 1 if the one that peeked is still open.
  Otherwise an update could be lost. Even outside a transaction, a `peek` takes a copy of the line, so
  the next write to it misses, and that can change who commits.
- **Falling back** on a lock is the byte program's job. The machine has no retry limit and no lock of
  its own.
- **Age** is the cycle of the first `begin`. After an abort, each `begin` is a retry and keeps that
  age, until the core commits or runs `giveup`. In a tie, the lower core is the older.
- **An abort** drops the writes, restores the registers, puts its cause in the one that `begin`
  named, and jumps to the handler. The cause is 1 for a conflict with an older transaction, 2 for an
  access from outside one, 3 or 4 for a full read or write table, and 5 + 256x for `abort x`.
- **Time.** An instruction takes 1 cycle, `halt` none, `begin` and `commit` 4, a rollback 20
  (`--abort-cycles`) and a cache miss 30 (`--miss-cycles`). A read misses unless the core has a copy
  of the line, and a write unless it has the only one. Caches never fill.
- **Queues.** A miss that starts in cycle t keeps its line busy until t + N (`--transfer-cycles`),
  and still takes `--miss-cycles` from its start. N is 0 by default. A hit never waits, and doesn't
  make its line busy. An access that would miss, in a transaction or not, waits if its line is busy
  or has waiters. They go in order of arrival, the lower core first in a tie, whatever their ages.
  Each starts at its core's usual turn in a cycle, as soon as the line is free and nobody is ahead of it.
- **A waiting access** has no effect. Overflow and conflicts are judged, and memory is read, when it
  starts, and if it loses or overflows it leaves the line free. An abort ends its core's wait at once,
  and gives up its place. `--max-cycles` ends a wait at the limit, with the access not made.

NOTES.md lists the faults that end a run, and the finer points of these rules.

### Instructions

Below, a and b are registers, x is a register or a number, and t is a label or an instruction's
number. Assembly text also has `label:`, `name = number` and `; comments`. A line ends at `\r\n`, at
`\n` or at a lone `\r`, in any mix, and at nothing else. That holds for comments, for instructions and
for the line numbers in messages.

| Opcode | Instruction | Effect |
|-|-|-|
| 00 | `halt` | Stops this core |
| 01 | `set a, x` | a = x |
| 02 | `param a, x` | The same, unless `--set` or `--vary` gives a value for a |
| 03, 04 | `core a`, `cores a` | a = this core's number from 0, or how many there are |
| 05 | `mix a, x` | a = a hash of x, for random numbers |
| 06, 07 | `work x`, `pause x` | Takes x cycles, and at least 1. The report counts pauses apart |
| 10 to 19 | `add sub mul div rem and or xor shl shr`, each with `a, b, x` | a = b op x. Results wrap, and shifts are by x mod 32 |
| 20 | `jump t` | Goes to t |
| 21 to 24 | `jeq jne jlt jge`, each with `a, x, t` | Goes to t if a is =, ≠, < or ≥ x |
| 30, 31 | `load a, [x]`, `store a, [x]` | Reads or writes the word at x |
| 32, 33 | `swap a, [x]`, `xadd a, [x]` | Atomically stores a or adds it. a = the old word |
| 34 | `cas a, b, [x]` | Atomically stores b if the word equals a. a = the old word |
| 35 | `peek a, [x]` | Reads the word at x as `load` does, but aborts no other core |
| 40 | `begin a, t` | Starts a transaction, with cause register a and handler t |
| 41, 42 | `commit`, `abort x` | Ends it |
| 43 | `giveup` | Forgets the aborted transaction's age, as on the way to a fallback lock |

A byte program is `HTM1` and then up to 65,536 instructions, of which the last is `halt` or `jump`.
Each has 8 bytes: the opcode (in hex above, plus 80 if x is a register), 16a + b, two bytes of t and
four of x. Numbers are little-endian, and unused fields are zero.
