# Notes

## Open questions about the spec
- **What counts as a retry?** A core can't tell a retry from the next piece of work. So every
  `begin` after an abort is a retry, until the core commits or runs `giveup`. A program runs
  `giveup` on its way to the fallback lock.
- **Who wins between a transaction and a plain access?** The spec only ranks transactions. A plain
  access can't be rolled back, so it always wins, even against the oldest transaction. That's also
  what lets a fallback lock shut transactions out.
- **Whose job is the fallback lock?** The spec says that failures "lead the program" to it, so it's
  the byte program's. The machine has no retry limit and no lock of its own.
- **What do things cost?** The spec gives no timings, and they decide which side wins. The ones in
  README.md are invented, and the main ones are options.

## Rules that must always hold
1. Other cores see all of a transaction's writes or none.
2. No update is lost: a transaction only commits if nothing that it read has changed since.
3. When two transactions conflict, the older survives.
4. A retry keeps its original age.
5. An abort restores every register except the one that reports its cause.
6. A transaction that outgrows a table is rolled back, and never runs on untracked.
7. The report can be trusted: the same input gives the same numbers, each cycle is counted once, and
   each conflict or overflow is charged to one address.
