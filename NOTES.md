# Notes

## Rules that must always hold
These hold for every program, and whatever the options are.

1. Other cores see all of a transaction's writes or none. Not even `peek` shows them one before its commit.
2. No update is lost: a transaction only commits if nothing that it read has changed since.
3. When two transactions conflict, the older survives, and a retry keeps its original age.
4. An abort restores every register except the one that reports its cause.
5. A transaction that outgrows a table is rolled back, and never runs on untracked.
6. Two misses that are made on one line never start fewer than `--transfer-cycles` apart, and a later
   miss never overtakes a waiter. At 0 nothing waits, and no report mentions queues.
7. A long wait takes no longer to emulate than a short one. That's for the wait itself: cores that spin
   meanwhile still take their time.
8. The output can be trusted: the same input gives the same numbers and messages, each cycle is counted
   once, and each conflict or overflow is charged to one address.
9. `compare` never shows a speedup for two runs that leave different values in a checked word, and
   never shows `differs` for two that don't. Checking changes no run's cycles.
10. `compare`'s heading is one line with no control characters, whatever the files are called.
11. A source gives the same byte program, or the same mistake on the same line, whichever line endings
    it has.

## Other rules that a user would notice
README.md gives the rest.

### The machine
- A fault ends the whole run with no report, even inside a transaction. The faults are a division by
  zero, an address above 65,535, `begin`, `giveup` or `halt` inside a transaction, and `commit` or
  `abort` outside one. So transactions don't nest. A bad address faults at once, since it has no line
  to wait for.
- `swap`, `xadd` and `cas` count as writes, even a `cas` that fails. In a transaction they take an
  entry in the write table, and none in the read table.
- An access that overflows a table, or loses to an older transaction, isn't made. It aborts nobody
  else, and moves no line between caches. If it was waiting and its line is free, the next waiter
  starts in that same cycle if its core's turn is still to come, and otherwise in the next cycle. The
  same goes when a waiter is aborted.
- A `commit` that loses to an older transaction's `peek` takes the time of a rollback in place of its
  own. It's charged to the first word that it wrote in a line that's still being read.
- An abort interrupts whatever its core is doing, even a long `work`, and leaves the caches alone.
- The cause register has room for only the low 24 bits of `abort`'s operand.

### The report
- A give-up is only counted if there was an aborted transaction to give up.
- At `--max-cycles`, an instruction that has started is counted in full, and the cycles of an open
  transaction are counted as "other", even those that it spent waiting for a line.
- Addresses with equally many aborts are listed lowest first.

### The command line
- An option with a value is refused if it's given twice, apart from `--set`, where a register's last value
  wins. A flag such as `--dump` may be repeated.
- `--set` and `--vary` refuse a register that no program has a `param` for. `--vary` overrides `--set`.
- `--vary` reads an option's values as the option does, so they can't be hex, though a register's can.
- A fault ends `compare` with no table. If several runs would fault, it names the first, by rows.
- A table with both a `differs` and an `unfinished` cell exits with 4, and its one line on standard
  error is about the difference.
