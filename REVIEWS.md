# Reviews

## 2027-01-07, at 35d012e

**No bug was found in the program.** One sentence in NOTES.md is false, and there are five things for
the owner to decide.

### What was tried
- A separate cycle-by-cycle model, written for this review, against the built program. It ran 8,000
  random sets of programs on 3 to 64 cores, with every access, retries, queues, tiny tables and faults.
  Runs that halted were repeated with `--max-cycles` at their last cycle, and one below it. In all
  16,018 runs, every count, ranking, register, word, fault and exit code agreed.
- Every run and table that README.md prints. Sixteen runs without `peek` gave the same report as the
  build before it, and one timed workload showed no difference beyond noise.
- Odd assembly text (a byte order mark, CR LF, bad UTF-8, huge numbers, names like registers), 65,536
  instructions, `list` piped into `asm`, byte programs cut short or doubled, `--out` as a link to the
  source, a full disk, and the edges of the options.

### A false sentence in NOTES.md
It says that a `peek` outside a transaction "never costs anyone a commit". It aborts nobody, but the
miss that it causes can keep a transaction open for longer. With `/` for a new line:

    old.s    store r1, [0] / begin r5, end / work 40 / peek r2, [64] / store r1, [0] / commit / end: halt
    young.s  work 35 / begin r5, end / store r1, [64] / work 50 / commit / end: halt
    look.s   work 40 / peek r1, [0] / halt

`run old.bin young.bin` gives 2 commits and no aborts. Add look.bin, and young's `commit` loses.
Likewise, 16 cores of examples/transactions.s commit 15,409 orders alone, and 15,331 beside the display.
The ticket asks for that miss, so the program is right. README.md called the same thing proved, and is
corrected in the next commit. NOTES.md still needs the correction.

### For the owner to decide
1. **A `peek` in a transaction can cost another core its commit,** though the ticket says that the
   other goes on. This is the open question in NOTES.md. Run these on cores 0 and 1:

       begin r5, end / work 10 / peek r2, [64] / work 100 / commit / end: halt
       begin r5, end / store r1, [64] / commit / end: halt

   Core 1 is aborted with cause 1, and its write is dropped. So a display that peeks inside a
   transaction, to see several counters at one moment, can still stop sales.
2. **A stuck program can run for a long time in silence.** The default limit is in cycles for each
   core. This lock, which is never released, took 50 s to reach it on 4 cores. On 64 it was still
   going when it was stopped after 9 minutes. README.md says "minutes", and `compare` tries 64 cores
   by default.

       set r1, 1 / swap r1, [0] / jeq r1, 0, end / spin: load r1, [0] / jne r1, 0, spin / end: halt

3. **A long wait is slow to emulate if another core spins meanwhile,** and rule 12 in NOTES.md doesn't
   say so. examples/one_lock.s, with `--cores 4 --max-cycles 1000000000000000`, took 0.3 s at
   `--transfer-cycles 1000000` and 10 s at 100000000. At 4294967295 it was stopped after 400 s. Values
   like README.md's aren't affected.
4. **The example display can switch off while sales go on.** README.md says that it watches "until the
   sales stop", but it stops after 1,000 looks with no sale of its item. With
   `run tx.bin display.bin --set r14=5 --dump`, it halts in cycle 24,031 showing 0, and the seller goes
   on to cycle 203,981 and sells 5. `--set r9` raises that limit, but only the example's source says so.
5. **`compare` crowns a program that loses sales if the baseline loses as many,** as README.md warns.
   `load r1, [64] / add r1, r1, 1 / store r1, [64] / halt` on 4 cores leaves 1 in place of 4. Against
   the same program with `work 50` first, it gets `*1.82x`. Against one that uses `xadd`, it rightly
   gets `differs`.

## 2027-01-07, at d7a58d7

**No bug was found in the program.** This review looked where the one above didn't, and has four more
things for the owner to decide. It didn't check what README.md calls proved.

### What was tried
- Whether transactions behave as if they ran one at a time, judged with no model of the machine. In
  6,000 random runs on 2 to 64 cores, each transaction wrote its own number and logged what it read, by
  `load`, `peek` or `swap`. Every run halted, lost no update, and had a serial order that explained it.
- 1,000 random `compare` tables against separate runs of `run --dump`, varying every hardware option and
  three params, with `--check`, faults and limits. Every cell and exit code agreed, as did the message
  for each fault or difference. A table of 6,464 cells took 2 s and 42 MB. Another was the same on 1
  host processor as on 4.
- 6,522 damaged sources, with control characters and Unicode spaces: no panic, and each that assembled
  came back the same through `list`. 3,344 cases of arithmetic and jumps at the edges of 32 bits.
- The command piped into itself, the source as its own output by a hard link or a redirection, odd file
  names, and odd numbers in an option against the same in `--vary`.
- Speed without `peek` against the build before it, on four workloads, two of them nearly all commits.
  The reports were the same, and none was more than 2% slower.

### NOTES.md
The false sentence above ("never costs anyone a commit") is still there. It also says that an option
that's given twice is refused, but `--dump --dump` is accepted, which does no harm.

### For the owner to decide
1. **README.md's main result depends on a retry limit that it never mentions.** Its first table has
   transactions doing no better than one lock on 32 and 64 cores, and it warns only that the timings
   decide the winner. The example falls back after 8 attempts, which is r11, and only its source says so.
   The numbers are right, but a reader could take them for a limit of transactions themselves:

       $ tmp/main compare tmp/lock.bin tmp/tx.bin --vary r11=8,32
       cores       1       2       4       8      16      32      64
       r11=8   0.95x  *1.46x  *2.47x  *3.39x  *3.44x   0.99x   0.99x
       r11=32  0.95x  *1.46x  *2.47x  *3.37x  *3.72x  *3.85x  *3.89x

   Against item_locks.s, the same change turns 0.25x on 64 cores into 0.97x.
2. **A lone carriage return doesn't end a comment,** though some editors show it as a new line. With
   `\r` and `\n` for those bytes, `set r1, 1 ; one\rstore r1, [0]\nhalt\n` assembles with exit code 0,
   and the `store` is gone. A copy of one_lock.s with only carriage returns is refused.
3. **Transactions that are often aborted are slow to emulate if they have a loop,** even one that they
   don't get to before the abort. With `/` for a new line:

       writer.s  l: store r1, [0] / add r1, r1, 1 / jlt r1, 1000000, l / halt
       loop.s    next: begin r5, next / load r3, [0] / set r4, 0 / l: add r4, r4, 1 / jlt r4, 300, l / commit / halt

   One writer and 63 of loop.s took 76 s. With `work 601` in place of the `set` and the loop, the very
   same report took 7 s. That has 63 million aborts, so it's an extreme. The examples use `work`.
4. **A correct program can also take minutes in silence,** and README.md warns only of a stuck one.
   `compare tmp/lock.bin tmp/tx.bin --set r12=5000`, for orders that take 5,000 cycles to check, took
   129 s on 4 host processors, and halted within the default limit. This is like item 3 of the review
   above, with 63 cores spinning on a lock, but it needs no huge value.
