#!/bin/sh
# Tests on real threads that compare reports a fault without waiting for the runs after it.
set -eu
. "$(dirname "$0")/helpers.sh"

# With r1=0 it faults, once the other runs have had time to start. Otherwise it never halts.
cat > p.s <<'END'
        param r1, 0
count:  add r2, r2, 1
        jlt r2, 5000000, count
        div r2, r2, r1
spin:   jump spin
END
"$PROGRAM" asm p.s -o p.bin

# The default limit would end the later runs by itself, and hide a wait for them.
expect_exit 1 timeout 30 "$PROGRAM" compare p.bin p.bin --cores 1 --vary r1=0,1,2,3,4 \
  --max-cycles 1000000000000000
[ ! -s out ]
expect_text err 'p.bin with --cores 1 --set r1=0: core 0, cycle 10000001, instruction 3'
