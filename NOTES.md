# Notes

## Open questions about the spec
**Should `compare`'s heading also escape direction marks, and the separators U+2028 and U+2029?** The
ticket escapes control characters, and leaves all others as they were. That's taken to mean Unicode's
controls, U+0000 to U+001F and U+007F to U+009F. So a name with U+202E can still turn the heading's text
around, in a terminal that obeys it. The message about a differing cell does escape these.

## Rules that must always hold
1. Other cores see all of a transaction's writes or none.
2. No update is lost: a transaction only commits if nothing that it read has changed since.
3. When two transactions conflict, the older survives.
4. A retry keeps its original age.
5. An abort restores every register except the one that reports its cause.
6. A transaction that outgrows a table is rolled back, and never runs on untracked.
7. The report can be trusted: the same input gives the same numbers, each cycle is counted once, and
   each conflict or overflow is charged to one address.
8. `compare` never shows a speedup for two runs that leave different values in a checked word, and
   never shows `differs` for two that don't.
9. Checking changes no run's cycles, and the same input always names the same cell and word.
10. Two misses that are made on one line never start fewer than `--transfer-cycles` apart, and a later
    miss never overtakes a waiter.
11. Rules 1 to 7 hold for any `--transfer-cycles`. At 0 nothing waits, and no report mentions queues.
12. A long wait takes no longer to emulate than a short one. That's for the wait itself: cores that spin
    meanwhile still take their time.
13. `peek` never shows a write that another core hasn't committed.
14. A program without `peek` gives the same report as before there was one, and runs as fast.
15. A source gives the same byte program, or the same mistake on the same line, whichever line endings
    it has.
16. `compare`'s heading is one line with no control characters, whatever the files are called.

## Other rules that a user would notice
- A retry lasts until a commit or `giveup`, since a core can't tell a retry from the next piece of
  work. A program runs `giveup` on its way to the fallback lock.
- A plain access other than `peek` beats any transaction, even the oldest, since it can't be rolled
  back. That's what lets a fallback lock shut transactions out.
- In a transaction, `peek` is a read for all of the rules above. It takes an entry in the read table,
  can overflow it, and loses to an older writer. Later writes to its line conflict with it.
- If a transaction peeks at a line that a younger one has written, both go on. But the younger's `commit`
  loses while the older is still open, which keeps rules 2 and 3.
- A `peek` outside a transaction aborts nobody, but the miss that it causes can change who commits.
- A `commit` that loses to an older transaction's `peek` has cause 1, and takes the time of a rollback
  in place of its own. It's charged to the first word that it wrote in a line that's still being read.
- The fallback lock is the byte program's job. The machine has no retry limit and no lock of its own.
- The timings are invented, and README.md has to say so.
- A fault ends the whole run with no report, even inside a transaction. The faults are a division by
  zero, an address above 65,535, `begin`, `giveup` or `halt` inside a transaction, and `commit` or
  `abort` outside one. So transactions don't nest.
- `swap`, `xadd` and `cas` count as writes, even a `cas` that fails. In a transaction they take an
  entry in the write table, and none in the read table.
- An access that overflows a table, or loses to an older transaction, isn't made. It aborts nobody
  else, moves no line between caches, and leaves its line free. It still has to wait its turn first.
- When a waiter loses, overflows or is aborted and its line is free, the next one starts in that same
  cycle if its core's turn is still to come, and otherwise in the next cycle.
- A bad address faults at once, since it has no line to wait for.
- An abort interrupts whatever its core is doing, even a long `work`, and leaves the caches alone.
- The cause register has room for only the low 24 bits of `abort`'s operand.
- A give-up is only counted if there was an aborted transaction to give up.
- At `--max-cycles`, an instruction that has started is counted in full, and the cycles of an open
  transaction are counted as "other", even those that it spent waiting for a line.
- Addresses with equally many aborts are listed lowest first.
- `--set` and `--vary` refuse a register that no program has a `param` for. `--vary` overrides `--set`.
- `--vary` reads an option's values as the option does, so they can't be hex, though a register's can.
- An option with a value is refused if it's given twice, apart from `--set`, where a register's last value
  wins. A flag such as `--dump` may be repeated.
- A fault ends `compare` with no table. If several runs would fault, it names the first, by rows.
- A table with both a `differs` and an `unfinished` cell exits with 4, and its one line on standard
  error is about the difference.
