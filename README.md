# htm

Emulates a multiprocessor with hardware transactions, to show when optimistic updates to popular
counters beat taking a lock. It runs byte programs on 1 to 64 invented cores, and reports commits,
wasted cycles and the addresses behind the most aborts. The same input always gives the same report.

## Try it

examples/ has one shopping festival written three ways: with one lock, with a lock for each item,
and with transactions that fall back on a lock. The results below depend on their params, which
`--set` and `--vary` change:

| Param | Default | What it is |
|-|-|-|
| r15 | 1,000 | Orders for each core to place |
| r14 | 90 | The percent of them that go to the popular items |
| r13 | 4 | How many items are popular |
| r12 | 50 | Cycles to check an order, between reading and writing its counter |
| r11 | 8 | In transactions.s, attempts before an order falls back on the lock |

To compare the transactions with one lock:

    stet build
    tmp/main asm examples/one_lock.s -o tmp/lock.bin
    tmp/main asm examples/transactions.s -o tmp/tx.bin

    $ tmp/main compare tmp/lock.bin tmp/tx.bin --vary r14=0,50,90,99
    Speedup of tmp/tx.bin over tmp/lock.bin. A * marks where it wins.

    cores       1       2       4       8       16       32       64
    r14=0   0.96x  *1.56x  *2.88x  *5.77x  *11.63x  *23.41x  *46.84x
    r14=50  0.95x  *1.53x  *2.76x  *4.88x   *6.41x   *1.00x   *1.00x
    r14=90  0.95x  *1.46x  *2.47x  *3.39x   *3.44x    0.99x    0.99x
    r14=99  0.95x  *1.44x  *2.40x  *3.11x   *2.85x    0.98x    0.99x

Transactions win by far while orders are spread out. The cells near 1.00x on 32 and 64 cores come from
the example's retry limit, r11: **it falls back on the lock after 8 attempts.** With enough cores on the
popular items, some orders get that far, each of those aborts everyone else, and soon nearly all are
waiting for the lock. Here is the `r14=90` row again, with 8 attempts and with 32:

    $ tmp/main compare tmp/lock.bin tmp/tx.bin --vary r11=8,32
    Speedup of tmp/tx.bin over tmp/lock.bin. A * marks where it wins.

    cores       1       2       4       8      16      32      64
    r11=8   0.95x  *1.46x  *2.47x  *3.39x  *3.44x   0.99x   0.99x
    r11=32  0.95x  *1.46x  *2.47x  *3.37x  *3.72x  *3.85x  *3.89x

With 32, no order in that row falls back, and transactions beat one lock from 2 cores on, in every row
of the first table. A lock for each item is harder to beat. Against item_locks.s, their best cell in
the first table is 1.07x, or 1.08x with 32 attempts. Their worst is 0.14x, or 0.96x with 32.

`run` shows where the time went. This is with 8 attempts, so it has give-ups:

    $ tmp/main run tmp/tx.bin --cores 16 --set r14=90
    16 cores halted after 785,726 cycles.

    commits   15,409
    aborts    44,493
    give-ups     591

    time on all cores     cycles  share
    committed          1,793,700  14.5%
    wasted             3,303,514  26.7%
    paused             4,354,706  35.2%
    other              2,924,803  23.6%

    cause                               aborts  share  wasted cycles
    conflict with an older transaction  40,139  90.2%      3,059,872
    access from outside a transaction    2,806   6.3%        158,502
    abort instruction                    1,548   3.5%         85,140

    address  aborts  share  wasted cycles
    1040     11,545  25.9%        881,752
    1032     10,087  22.7%        771,743
    1024     10,008  22.5%        760,421
    1048      8,499  19.1%        645,956
    0         2,806   6.3%        158,502

Addresses 1024 to 1048 are the popular counters, and 0 is the lock. A cycle is *committed* or
*wasted* by how its transaction ended, and *wasted* includes the rollback. *Paused* is `pause`
outside a transaction. An abort is charged to the address of the access that caused it, so an
`abort` instruction has none.

| Command | What it does |
|-|-|
| `run PROGRAM...` | Deals the programs to the cores in turn, and reports. `--per-core` and `--dump` add more |
| `compare BASELINE CHALLENGER` | Prints the baseline's cycles over the challenger's, for each of `--cores` and `--vary` |
| `asm SOURCE -o PROGRAM` | Turns assembly text into a byte program |
| `list PROGRAM` | Prints a byte program as assembly text |

Each takes `--help`. The exit code is 1 for a mistake in a program, 2 for a bad option or file,
3 if a run needed more than `--max-cycles`, and 4 if `compare` found that the results differ.
`--max-cycles` is 1,000,000,000 by default, so a stuck program ends with a report, though on 64 cores
that can take minutes. So can a correct program, as the next section says. The option goes up to 10^15.

`compare`'s heading shows each control character in a file's name as `\x` and two hex digits for each
of its bytes, as in `a\x0ab.bin`. The control characters are U+0000 to U+001F and U+007F to U+009F.
Other characters print as they are.

### When a run is slow

`run` and `compare` print nothing until they're done, so a correct run can look hung. The time goes by
how many instructions all the cores run, and not by cycles. A long `work`, `pause` or wait for a line
takes no longer to emulate than a short one. But these are slow:

- **Cores that spin.** While one core holds a lock, every try of every other core is emulated. So twice
  the cores can take four times as long. The comparison of one lock with transactions takes a second or
  two, but with `--set r12=5000`, which holds the lock far longer, it takes a minute or more. A large
  `--transfer-cycles` does the same, if some cores spin while others wait.
- **A loop in a transaction that's often aborted.** A core runs up to 512 cycles ahead of the others,
  and an abort throws that work away, so a loop costs time even if the abort comes before it. That can
  be 15 times slower than one `work` of the same length.

To get a first answer sooner:

- **Try fewer cores.** `compare` goes up to 64 by default. With `--cores 1,2,4,8`, the slow comparison
  above takes about a second, and those cells are exact.
- **Do less work.** In the examples, `--set r15=20` places 20 orders on each core in place of 1,000. That
  also takes about a second, but it's only a rough guide: on 8 cores it gives 2.98x in place of 3.54x.
- **Lower `--max-cycles`.** `run` then reports on the cycles so far, and `compare` shows `unfinished` in
  the cells that needed more.
- **Write `work`** in place of a loop that only passes time.

### Watching a counter

examples/display.s is a live display, which reads one item's counter with `peek`, and shows it in r3.
It can't know when the sales have stopped, so it switches off after 1,000 looks in a row with no sale of
that item. `--set r9` raises that limit.

| Param | Default | What it is |
|-|-|-|
| r10 | 1024 | The address of the counter to watch |
| r9 | 1,000 | Looks in a row without a sale, after which it switches off |

So it can switch off while sales go on. Beside the transactions with `--set r14=5`, it halts in cycle
24,031 showing 0, while the seller goes on to cycle 203,981 and sells 5 of that item. With
`--set r9=10000` it shows all 5. A run lasts until the display halts too, so a higher limit lengthens it.

Here it runs beside one core whose orders are all for that item:

    $ tmp/main asm examples/display.s -o tmp/display.bin
    $ tmp/main run tmp/tx.bin tmp/display.bin --set r14=100 --set r13=1
    2 cores halted after 233,095 cycles.

    commits   1,000
    aborts        0
    give-ups      0

    time on all cores   cycles  share
    committed           92,029  20.8%
    wasted                   0   0.0%
    paused             169,220  38.3%
    other              180,912  40.9%

With `load` in place of its `peek`, there are no commits, 8,000 aborts and 1,000 give-ups, since each
order uses up its 8 attempts. With 32, orders still don't commit until the display has switched off.
Watching with `peek` isn't free either, since each one takes a copy of the line, and so the next write
to it misses.

### Queuing for a line

By default any number of cores can miss on one line at once, which flatters spinning on a lock. With
`--transfer-cycles N`, from 0 to 4294967295, a miss keeps its line busy for N cycles, and other misses
queue for it. When N is above 0, the report shows that:

    $ tmp/main asm examples/item_locks.s -o tmp/items.bin
    $ tmp/main run tmp/items.bin --cores 16 --transfer-cycles 30 --top 2
    16 cores halted after 4,424,369 cycles.

    commits   0
    aborts    0
    give-ups  0

    time on all cores      cycles  share
    committed                   0   0.0%
    wasted                      0   0.0%
    paused              8,425,320  13.8%
    queued             42,661,476  69.6%
    other              10,171,466  16.6%

    line         waits  longest  cycles waited
    1024-1031  141,807      450     42,338,230
    1048-1055    2,532      180        167,626

*Queued* is waiting outside a transaction. A wait inside one counts as its other cycles do. The last
table ranks the lines by cycles waited, the lowest first in a tie, and shows each as its first and last
address. It counts every wait of at least one cycle, in a transaction or not, however it ended. `--top`
limits it as it does the addresses, and it's left out if it has no rows.

### Trying several machines

The timings are invented, so see whether the winner depends on them. In place of a register,
`--vary` takes `transfer-cycles`, `miss-cycles`, `abort-cycles`, `line-words`, `read-entries` or
`write-entries`. Each row runs both programs with that value, even if the option was also given.
Here are transactions against a lock for each item:

    $ tmp/main compare tmp/items.bin tmp/tx.bin --vary transfer-cycles=0,10,30,100
    Speedup of tmp/tx.bin over tmp/items.bin. A * marks where it wins.

    cores                    1       2       4       8      16      32       64
    transfer-cycles=0    0.96x   0.98x  *1.05x  *1.07x   0.96x   0.26x    0.25x
    transfer-cycles=10   0.96x   0.98x  *1.06x  *1.15x  *1.79x  *2.26x   *4.61x
    transfer-cycles=30   0.96x  *1.01x  *1.25x  *2.55x  *4.10x  *5.66x  *11.01x
    transfer-cycles=100  0.96x  *1.04x   0.85x   0.41x   0.27x   0.23x    0.22x

On 16 cores or more, the winner changes twice. At 10 and 30, a lock's holder has to queue behind the
cores that are spinning on it. At 100, its whole order fits in the time that it has the line to itself,
so the locks win again. But that's with the example's limit of 8 attempts. Here it is with 32:

    $ tmp/main compare tmp/items.bin tmp/tx.bin --vary transfer-cycles=0,10,30,100 --set r11=32
    Speedup of tmp/tx.bin over tmp/items.bin. A * marks where it wins.

    cores                    1       2       4       8      16      32      64
    transfer-cycles=0    0.96x   0.98x  *1.05x  *1.07x  *1.04x  *1.00x   0.97x
    transfer-cycles=10   0.96x   0.98x  *1.06x  *1.15x  *2.50x  *5.38x  *8.41x
    transfer-cycles=30   0.96x  *1.01x  *1.25x  *2.55x  *4.09x  *4.47x  *6.81x
    transfer-cycles=100  0.96x  *1.04x   0.85x   0.40x   0.17x   0.09x   0.11x

The `transfer-cycles=0` row now ends in 0.97x, not 0.25x, so the locks' wide lead there came from the
limit. That row is close to a tie, and the winner changes twice only on 64 cores. In the other rows
each cell keeps its winner. More attempts aren't always better: at 30 and 100, they make transactions
slower on 16 cores or more.

A message about a cell gives the option, as in `with --cores 2 --transfer-cycles 10`. Any other name,
or a value that the option would refuse, exits with 2 before anything runs.

### Checking the results

A program that loses sales can be the faster one. So in each cell where both programs halt, `compare`
compares their final memory, but not their registers. If a word differs, the cell shows `differs` in
place of a speedup. The whole table is still printed, and standard error names the first such cell,
by rows, and its lowest differing word:

    htm: with --cores 2 --set r3=0: word 64 is 2 after safe.bin, but 1 after racy.bin

All of memory is checked by default. But two correct programs may leave different words behind, as a
ticket lock does. So `--check FIRST-LAST` checks only those addresses, with both ends included, and
`--check none` checks nothing. As for `--set`, a number is decimal, or hex after `0x`. An `unfinished`
cell isn't checked.

The check has a limit: programs that agree may both be wrong, and results that depend on the order of
updates may differ harmlessly.

## The machine

A core has registers r0 to r15, and memory has 65,536 words. All are unsigned, have 32 bits and
start at 0. An address names a word. An instruction takes effect in the cycle in which it starts,
and within a cycle the lower core goes first.

- **Tables.** A transaction can load from 16 lines (`--read-entries`) and write 8 words
  (`--write-entries`). A line is 8 words (`--line-words`). Writes wait in the table until `commit`.
- **Conflicts.** Two accesses to one line conflict if either is a write, and that's settled at the
  second one. The older transaction survives. An access from outside a transaction always wins.
  So beware of polling: a core that keeps loading one word can starve a transaction that writes any
  word of the same line, even the oldest. Poll with `peek`, outside a transaction.
- **`peek`** is `load`, but where `load` would abort another core's transaction, it gets the word in
  shared memory and the other goes on. In a transaction it's still a read: it goes in the read table,
  loses to an older writer, and conflicts with later writes. A younger transaction that had already
  written the line goes on, but its `commit` aborts with cause 1 if the one that peeked is still open.
  Otherwise an update could be lost.
- **Falling back** on a lock is the byte program's job. The machine has no retry limit and no lock of
  its own.
- **Age** is the cycle of the first `begin`. After an abort, each `begin` is a retry and keeps that
  age, until the core commits or runs `giveup`. In a tie, the lower core is the older.
- **An abort** drops the writes, restores the registers, puts its cause in the one that `begin`
  named, and jumps to the handler. The cause is 1 for a conflict with an older transaction, 2 for an
  access from outside one, 3 or 4 for a full read or write table, and 5 + 256x for `abort x`.
- **Time.** An instruction takes 1 cycle, `halt` none, `begin` and `commit` 4, a rollback 20
  (`--abort-cycles`) and a cache miss 30 (`--miss-cycles`). A read misses unless the core has a copy
  of the line, and a write unless it has the only one. Caches never fill. These timings are
  invented, not measured, and they decide which program wins.
- **Queues.** A miss that starts in cycle t keeps its line busy until t + N (`--transfer-cycles`),
  and still takes `--miss-cycles` from its start. N is 0 by default, so a contended line is then
  cheaper than on a real chip. A hit never waits, and doesn't make its line busy. An access that
  would miss, in a transaction or not, waits if its line is busy or has waiters. They go in order of
  arrival, the lower core first in a tie, whatever their ages. Each starts at its core's usual turn
  in a cycle, as soon as the line is free and nobody is ahead of it.
- **A waiting access** has no effect. Overflow and conflicts are judged, and memory is read, when it
  starts, and if it loses or overflows it leaves the line free. An abort ends its core's wait at once,
  and gives up its place. `--max-cycles` ends a wait at the limit, with the access not made.

### Instructions

Below, a and b are registers, x is a register or a number, and t is a label or an instruction's
number. Assembly text also has `label:`, `name = number` and `; comments`. A line ends at `\r\n`, at
`\n` or at a lone `\r`, in any mix, and at nothing else. That holds for comments, for instructions and
for the line numbers in messages.

| Opcode | Instruction | Effect |
|-|-|-|
| 00 | `halt` | Stops this core |
| 01 | `set a, x` | a = x |
| 02 | `param a, x` | The same, unless `--set` or `--vary` gives a value for a |
| 03, 04 | `core a`, `cores a` | a = this core's number from 0, or how many there are |
| 05 | `mix a, x` | a = a hash of x, for random numbers |
| 06, 07 | `work x`, `pause x` | Takes x cycles, and at least 1. The report counts pauses apart |
| 10 to 19 | `add sub mul div rem and or xor shl shr`, each with `a, b, x` | a = b op x. Results wrap, and shifts are by x mod 32 |
| 20 | `jump t` | Goes to t |
| 21 to 24 | `jeq jne jlt jge`, each with `a, x, t` | Goes to t if a is =, ≠, < or ≥ x |
| 30, 31 | `load a, [x]`, `store a, [x]` | Reads or writes the word at x |
| 32, 33 | `swap a, [x]`, `xadd a, [x]` | Atomically stores a or adds it. a = the old word |
| 34 | `cas a, b, [x]` | Atomically stores b if the word equals a. a = the old word |
| 35 | `peek a, [x]` | Reads the word at x as `load` does, but aborts no other core |
| 40 | `begin a, t` | Starts a transaction, with cause register a and handler t |
| 41, 42 | `commit`, `abort x` | Ends it |
| 43 | `giveup` | Forgets the aborted transaction's age, as on the way to a fallback lock |

A byte program is `HTM1` and then up to 65,536 instructions, of which the last is `halt` or `jump`.
Each has 8 bytes: the opcode (in hex above, plus 80 if x is a register), 16a + b, two bytes of t and
four of x. Numbers are little-endian, and unused fields are zero.

## What's proved, and what's only tested

These are proved of the accesses, `begin`, `commit`, `abort` and `giveup`, for any program, number
of cores and options. The claims start at `Machine.take_turn` and `Machine.execute` in
src/machine/, where rules.stet has each rule by name. Below, N is `--transfer-cycles`.

- **All or none.** A transaction's instructions leave shared memory alone, apart from `commit`,
  which, unless it aborts, makes every word what the transaction saw. A core sees its own writes and
  never another's pending ones, and an abort drops them all.
- **No update is lost.** Each access of a transaction puts its line in a table. Until the
  transaction ends, the line stays there, and none of its words changes in shared memory.
- **The older survives.** A transaction's instruction never disturbs an older one. An access that
  fits in its table loses exactly when it conflicts with an older transaction, and one from outside a
  transaction never loses. Apart from `peek`, an access that wins aborts the transactions that it
  conflicts with, and no others. A `commit` loses exactly when an older transaction's read table has a
  line that it wrote.
- **`peek`** shows a word of shared memory or its own core's write, and never another's pending one.
  It aborts no other core, and leaves their registers and tables alone. But in a transaction it's a
  read, so a younger writer can lose to it later. Outside one it changes no word or table. It can still
  slow other cores down, and that can change which transactions commit.
- **Ages.** An age is the cycle of the first `begin`, and only that core's `giveup` or successful
  `commit` ends it. Of any two transactions, exactly one is the older: the one that first began
  earlier, or the lower core in a tie.
- **Aborts.** An aborted core is at its handler, with the right cause in its cause register, and
  every other register as it was at `begin`.
- **Overflow.** A transaction is rolled back for it exactly when it needs a new entry in a full
  table. No table outgrows its size, or has an entry twice.
- **Accesses.** `load`, `peek`, `store`, `swap`, `xadd` and `cas` do what the table of instructions
  says. They change no other register of their core, and no other word that it sees.
- **Order.** Of the cores that aren't waiting for a line, the next to go is the one with the earliest
  clock, and the lowest in a tie.
- **Faults.** These instructions fault exactly as NOTES.md says.
- **Queues.** Two misses that are made on one line start at least N cycles apart, and a miss is never
  made ahead of a core that was waiting first. At its turn, an access waits exactly when it would miss
  on a line that's busy or has a waiter ahead of it. Only a miss that's made keeps a line busy, and at
  N = 0 nobody waits. Waiting changes no register, word or table. An abort ends its core's wait, and
  every other waiter keeps its place.
- **The end.** A run that has no fault only stops when each core has halted or reached
  `--max-cycles`. It counts as finished exactly when every core got to its `halt` within that limit.
- **Counts.** Each commit, give-up and abort is counted once, on its own core. When a transaction
  ends, all of its cycles become committed or wasted, and a wait outside one is queued. No cycle is
  counted twice, and no count of cycles is negative, even "other". Aborts and wasted cycles have the
  same totals by core, by cause and, apart from `abort` instructions, by address.
- **Blame.** An abort that an access causes is charged to its own cause, and to that access's address.
  A `commit` that loses is charged to a word that it wrote, in a line that another transaction has read.
  That it's the first such word, and the cause that it's charged to, are only tested.

It's also proved that an instruction's bytes read back as that instruction.

Of `compare`, it's proved how a cell is judged from its two runs (`judge` in src/comparison/judging.stet). It's
unfinished exactly when a run didn't halt. Otherwise it differs exactly when the runs left different
values in a checked word, and then the lowest such word is found, with both values. If it doesn't
differ, it's given the runs' own cycles. The cell that's picked for the message is the first in the
list of cells that differs. The heading has no control characters, and so no line feed or carriage
return, whatever the files are called. How it shows the names is only tested.

The proofs are about calls that return. They don't rule out a panic, such as an index out of range,
and they stop short of these, which are only tested:

- **That the tables hold nothing extra.** The rules above judge conflicts and overflow by what's in the
  tables. It's proved that each access is there, but only tested that nothing else is, as when a write
  takes no entry in the read table. An extra entry would cause needless aborts.
- **Running ahead.** For speed, a core runs ahead by itself through its other instructions. That it
  stops at each of the instructions above and at a division by zero, and that the result is the same
  as going cycle by cycle, are tested. Random programs are run both that way and on a plain model
  (src/model.tests), and have to end with the same registers, memory, counts and printed numbers.
- **Fetching an instruction and its operand,** arithmetic, jumps and the state that a machine starts
  in. Also that `begin`, `giveup` and a successful `commit` keep the registers, and go on to
  the next instruction.
- **Timing:** what each instruction costs, which cycles count as paused, and that nothing that takes
  time starts from `--max-cycles` on.
- **The caches.** The rule on queues relies on them to say which accesses miss.
- **When a waiter gets its turn:** that it starts as soon as it may, and that a long wait takes no
  longer to emulate, unless other cores spin meanwhile. The plain model queues too, and tries each
  waiter in every cycle.
- **The report's text:** adding up the cores, the shares, counting each line's waits, and ranking the
  addresses and the lines.
- **The rest of `compare`:** reading `--check` and `--vary`, giving each cell its runs, listing the
  cells by rows, and printing the table and the message. Random pairs of programs are compared with
  and without checking, and only the cells that should differ may change.
- **The rest of the command:** the options, the exit codes, the assembler and the opcodes' numbers.
  Random sources with any mix of line endings have to give every instruction, and each mistake's line.
- **The examples,** including that their fallback lock loses no sale. That's the byte program's job.
  The output that this page shows after each `$` is compared with what the built program prints.

Every access also checks, as it runs, that its table has room, and that no write goes ahead
while a conflicting transaction is on record.
