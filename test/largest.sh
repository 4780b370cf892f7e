#!/bin/sh
# Runs the built program, $PROGRAM, at each of its limits.
set -eu
. "$(dirname "$0")/helpers.sh"

# The longest program, on the most cores. Its listing assembles to the same bytes.
{ yes 'add r1, r1, 1' | head -n 65535; echo halt; } > long.s
"$PROGRAM" asm long.s -o long.bin
"$PROGRAM" list long.bin > listed.s
"$PROGRAM" asm listed.s -o listed.bin
cmp long.bin listed.bin
"$PROGRAM" run long.bin --cores 64 > out
expect_line out '64 cores halted after 65,535 cycles.'

# A label isn't an instruction, so one more of those still fits.
{ cat long.s; echo end:; } > labeled.s
"$PROGRAM" asm labeled.s -o labeled.bin
cmp long.bin labeled.bin

# Lone carriage returns end its lines, and their comments, just as well.
tr '\n' '\r' < listed.s > returns.s
"$PROGRAM" asm returns.s -o returns.bin
cmp long.bin returns.bin

echo halt >> long.s
expect_exit 1 "$PROGRAM" asm long.s -o too-long.bin
expect_line err 'htm: long.s:65537: a program can have at most 65536 instructions'

# Every core adds 1 to every word of memory, in transactions that fill the largest tables. Nothing
# falls back on a lock, so this only ends because the oldest always survives.
cat > sweep.s <<'END'
next:   begin r5, next
word:   load r2, [r1]
        add r2, r2, 1
        store r2, [r1]
        add r1, r1, 1
        and r3, r1, 63
        jne r3, 0, word
        commit
        jlt r1, 65536, next
        halt
END
"$PROGRAM" asm sweep.s -o sweep.bin
"$PROGRAM" run sweep.bin --cores 64 --line-words 1 --read-entries 64 --write-entries 64 \
  --top 65536 --dump > out
expect_line out 'commits +65,536'
[ "$(grep -c '^\[[0-9]*\] 64$' out)" = 65536 ]

# This leaves the same in every word but the very last.
printf 'next: set r2, 1\nxadd r2, [r1]\nadd r1, r1, 1\njlt r1, 65535, next\nhalt\n' > short.s
"$PROGRAM" asm short.s -o short.bin
options='--cores 64 --line-words 1 --read-entries 64 --write-entries 64'
"$PROGRAM" compare sweep.bin short.bin $options --check 0-65534 > out
expect_line out 'speedup +\*?[0-9.]+x'
expect_exit 4 "$PROGRAM" compare sweep.bin short.bin $options
expect_line out 'speedup +differs'
expect_line err 'htm: with --cores 64: word 65535 is 64 after sweep.bin, but 0 after short.bin'

# A core that waits for a lock that's never released is stopped by the default limit.
printf 'take: pause 10\nset r1, 1\nswap r1, [0]\njne r1, 0, take\nhalt\n' > stuck.s
"$PROGRAM" asm stuck.s -o stuck.bin
expect_exit 3 "$PROGRAM" run stuck.bin --cores 2
expect_line out '2 cores stopped unfinished after 1,000,000,00[0-9] cycles.'

# A program that never halts stops at the end of the clock, and nothing overflows.
printf 'again: pause 0xffffffff\njump again\n' > forever.s
"$PROGRAM" asm forever.s -o forever.bin
expect_exit 3 "$PROGRAM" run forever.bin --cores 64 --max-cycles 1000000000000000
expect_line out 'paused +64,000,[0-9,]+ +100.0%'

# Every core but the first queues for every line, since each is quicker than the one ahead of it.
cat > queue.s <<'END'
        core r2
        set r3, 64
        sub r3, r3, r2
next:   set r2, 1
        xadd r2, [r1]
        work r3
        add r1, r1, 1
        jlt r1, 65536, next
        halt
END
"$PROGRAM" asm queue.s -o queue.bin
slowest='--cores 64 --line-words 1 --max-cycles 1000000000000000'
"$PROGRAM" run queue.bin $slowest --transfer-cycles 4294967295 --top 65536 --dump > out
expect_line out '0-0 +63 +270,582,939,585 +8,658,654,066,720'
[ "$(grep -cE '^[0-9]+-[0-9]+ +63 ' out)" = 65536 ]
[ "$(grep -c '^\[[0-9]*\] 64$' out)" = 65536 ]
"$PROGRAM" compare queue.bin queue.bin $slowest --vary transfer-cycles=0,4294967295 > out
expect_line out 'transfer-cycles=4294967295 +1.00x'

# The cores queue for one line until the end of the clock, and the long waits take no time.
printf 'again: xadd r1, [0]\npause 0xffffffff\njump again\n' > crowd.s
"$PROGRAM" asm crowd.s -o crowd.bin
expect_exit 3 timeout 30 "$PROGRAM" run crowd.bin $slowest --transfer-cycles 4294967295
expect_line out 'queued +62,99[0-9](,[0-9]{3}){4} +98.4%'

# The sweep again, with a peek for each load. It still ends, and loses no update.
sed 's/load/peek/' sweep.s > peek.s
"$PROGRAM" asm peek.s -o peek.bin
"$PROGRAM" run peek.bin $options --dump > out
expect_line out 'commits +65,536'
[ "$(grep -c '^\[[0-9]*\] 64$' out)" = 65536 ]

# One core sweeps while 63 poll a word of each of its transactions, and none of them aborts it.
cat > watch.s <<'END'
next:   peek r2, [r1]
        jeq r2, 0, next
        add r1, r1, 64
        jlt r1, 65536, next
        halt
END
"$PROGRAM" asm watch.s -o watch.bin
"$PROGRAM" run sweep.bin $(yes watch.bin | head -n 63) $options --miss-cycles 2 > out
expect_line out 'commits +1,024'
expect_line out 'aborts +0'
