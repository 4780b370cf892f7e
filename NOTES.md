# Notes

## Open questions about the spec
- **What counts as a retry?** A core can't tell a retry from the next piece of work. So every
  `begin` after an abort is a retry, until the core commits or runs `giveup`. A program runs
  `giveup` on its way to the fallback lock.
- **Who wins between a transaction and a plain access?** The spec only ranks transactions. A plain
  access can't be rolled back, so it always wins, even against the oldest transaction. That's also
  what lets a fallback lock shut transactions out. But a core that polls any word of a line can keep
  a transaction that writes that line from ever committing.
- **Whose job is the fallback lock?** The spec says that failures "lead the program" to it, so it's
  the byte program's. The machine has no retry limit and no lock of its own.
- **What do things cost?** The spec gives no timings, and they decide which side wins. The ones in
  README.md are invented, and the main ones are options.
- **Should the default limit be lower?** Without `--max-cycles`, a program that never halts can
  run for weeks, and prints nothing if it's killed. A lower default would give a report, but would
  also cut off long runs that do end.
- **Should `compare` check the results?** It only times the two programs, so one that loses sales
  can be marked as the winner. It could compare their final memory, but two correct programs may
  leave different words behind. For now, `run --dump` is the way to check.

## Rules that must always hold
1. Other cores see all of a transaction's writes or none.
2. No update is lost: a transaction only commits if nothing that it read has changed since.
3. When two transactions conflict, the older survives.
4. A retry keeps its original age.
5. An abort restores every register except the one that reports its cause.
6. A transaction that outgrows a table is rolled back, and never runs on untracked.
7. The report can be trusted: the same input gives the same numbers, each cycle is counted once, and
   each conflict or overflow is charged to one address.

## Other rules that a user would notice
- A fault ends the whole run with no report, even inside a transaction. The faults are a division by
  zero, an address above 65,535, `begin`, `giveup` or `halt` inside a transaction, and `commit` or
  `abort` outside one. So transactions don't nest.
- `swap`, `xadd` and `cas` count as writes, even a `cas` that fails. In a transaction they take an
  entry in the write table, and none in the read table.
- An access that overflows a table, or loses to an older transaction, isn't made. It aborts nobody
  else, and moves no line between caches.
- An abort interrupts whatever its core is doing, even a long `work`, and leaves the caches alone.
- The cause register has room for only the low 24 bits of `abort`'s operand.
- A give-up is only counted if there was an aborted transaction to give up.
- At `--max-cycles`, an instruction that has started is counted in full, and the cycles of an open
  transaction are counted as "other". Without the option, a run stops at 10^15 cycles.
- Addresses with equally many aborts are listed lowest first.
- `--set` and `--vary` refuse a register that no program has a `param` for. `--vary` overrides `--set`.
- An option that's given twice is refused, apart from `--set`, where a register's last value wins.
- A fault ends `compare` with no table. If several runs would fault, it names the first, by rows.
