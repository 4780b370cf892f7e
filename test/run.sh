#!/bin/sh
# Tests the output and exit codes of the built program, $PROGRAM. It runs in an empty folder.
set -eu
. "$(dirname "$0")/helpers.sh"

# A program that was written byte by byte: load r1, [64], and then halt.
printf 'HTM1\060\020\0\0\100\0\0\0\0\0\0\0\0\0\0\0' > by-hand.bin
expect_exit 0 "$PROGRAM" list by-hand.bin
expect_text out 'load r1, [64]'
expect_exit 0 "$PROGRAM" run by-hand.bin --cores 2
expect_text out '2 cores halted after 30 cycles.'
expect_exit 0 "$PROGRAM" compare by-hand.bin by-hand.bin
expect_text out 1.00x
expect_exit 3 "$PROGRAM" run by-hand.bin --max-cycles 1

expect_exit 2 "$PROGRAM" list missing
expect_text err 'no such file or folder'

expect_exit 0 "$PROGRAM" --help
expect_text out usage
