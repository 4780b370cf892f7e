# Reviews

## 2027-01-07, at 35d012e

**No bug was found in the program.** One sentence in NOTES.md is false, and there are five things for
the owner to decide.

### What was tried
- A separate cycle-by-cycle model, written for this review, against the built program. It ran 8,000
  random sets of programs on 3 to 64 cores, with every access, retries, queues, tiny tables and faults.
  Runs that halted were repeated with `--max-cycles` at their last cycle, and one below it. In all
  16,018 runs, every count, ranking, register, word, fault and exit code agreed.
- Every run and table that README.md prints. Sixteen runs without `peek` gave the same report as the
  build before it, and one timed workload showed no difference beyond noise.
- Odd assembly text (a byte order mark, CR LF, bad UTF-8, huge numbers, names like registers), 65,536
  instructions, `list` piped into `asm`, byte programs cut short or doubled, `--out` as a link to the
  source, a full disk, and the edges of the options.

### A false sentence in NOTES.md
It says that a `peek` outside a transaction "never costs anyone a commit". It aborts nobody, but the
miss that it causes can keep a transaction open for longer. With `/` for a new line:

    old.s    store r1, [0] / begin r5, end / work 40 / peek r2, [64] / store r1, [0] / commit / end: halt
    young.s  work 35 / begin r5, end / store r1, [64] / work 50 / commit / end: halt
    look.s   work 40 / peek r1, [0] / halt

`run old.bin young.bin` gives 2 commits and no aborts. Add look.bin, and young's `commit` loses.
Likewise, 16 cores of examples/transactions.s commit 15,409 orders alone, and 15,331 beside the display.
The ticket asks for that miss, so the program is right. README.md called the same thing proved, and is
corrected in the next commit. NOTES.md still needs the correction.

### For the owner to decide
1. **A `peek` in a transaction can cost another core its commit,** though the ticket says that the
   other goes on. This is the open question in NOTES.md. Run these on cores 0 and 1:

       begin r5, end / work 10 / peek r2, [64] / work 100 / commit / end: halt
       begin r5, end / store r1, [64] / commit / end: halt

   Core 1 is aborted with cause 1, and its write is dropped. So a display that peeks inside a
   transaction, to see several counters at one moment, can still stop sales.
2. **A stuck program can run for a long time in silence.** The default limit is in cycles for each
   core. This lock, which is never released, took 50 s to reach it on 4 cores. On 64 it was still
   going when it was stopped after 9 minutes. README.md says "minutes", and `compare` tries 64 cores
   by default.

       set r1, 1 / swap r1, [0] / jeq r1, 0, end / spin: load r1, [0] / jne r1, 0, spin / end: halt

3. **A long wait is slow to emulate if another core spins meanwhile,** and rule 12 in NOTES.md doesn't
   say so. examples/one_lock.s, with `--cores 4 --max-cycles 1000000000000000`, took 0.3 s at
   `--transfer-cycles 1000000` and 10 s at 100000000. At 4294967295 it was stopped after 400 s. Values
   like README.md's aren't affected.
4. **The example display can switch off while sales go on.** README.md says that it watches "until the
   sales stop", but it stops after 1,000 looks with no sale of its item. With
   `run tx.bin display.bin --set r14=5 --dump`, it halts in cycle 24,031 showing 0, and the seller goes
   on to cycle 203,981 and sells 5. `--set r9` raises that limit, but only the example's source says so.
5. **`compare` crowns a program that loses sales if the baseline loses as many,** as README.md warns.
   `load r1, [64] / add r1, r1, 1 / store r1, [64] / halt` on 4 cores leaves 1 in place of 4. Against
   the same program with `work 50` first, it gets `*1.82x`. Against one that uses `xadd`, it rightly
   gets `differs`.
