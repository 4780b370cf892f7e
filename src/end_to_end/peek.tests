// What run reports of programs that peek.
import server/scenarios { CommandResult, run_command, write_file }
import ../main { output_of, with_tool, write_program }
import ./samples { peeked_writer, shop, undo }

test "a transaction that's watched commits, and peeks at its own write" with scenarios {
  with_tool(() => {
    write_program("p.bin", shop)
    expect output_of("run p.bin --cores 2 --dump") == """
      2 cores halted after 144 cycles.

      commits   1
      aborts    0
      give-ups  0

      time on all cores  cycles  share
      committed              90  38.0%
      wasted                  0   0.0%
      paused                110  46.4%
      other                  37  15.6%

      registers that aren't zero
      core 0: r1=7 r2=7 r15=64
      core 1: r0=1 r4=7 r15=64

      words that aren't zero
      [64] 7

      """
  })
}

test "a peek never shows a write that's rolled back" with scenarios {
  with_tool(() => {
    write_program("p.bin", undo)
    expect output_of("run p.bin --cores 2 --dump") == """
      2 cores halted after 212 cycles.

      commits   0
      aborts    1
      give-ups  0

      time on all cores  cycles  share
      committed               0   0.0%
      wasted                 86  26.0%
      paused                150  45.3%
      other                  95  28.7%

      cause              aborts   share  wasted cycles
      abort instruction       1  100.0%             86

      registers that aren't zero
      core 0: r1=3 r5=517
      core 1: r0=1 r3=3 r4=3

      words that aren't zero
      [64] 3

      """
  })
}

test "a commit loses while an older transaction has peeked at its line" with scenarios {
  with_tool(() => {
    write_program("p.bin", peeked_writer)
    expect output_of("run p.bin --cores 2 --per-core --dump") == """
      2 cores halted after 878 cycles.

      commits    2
      aborts    15
      give-ups   0

      time on all cores  cycles  share
      committed             878  57.8%
      wasted                635  41.8%
      paused                  0   0.0%
      other                   5   0.3%

      cause                               aborts   share  wasted cycles
      conflict with an older transaction      15  100.0%            635

      address  aborts   share  wasted cycles
      9            15  100.0%            635

      core  cycles  commits  aborts  give-ups  wasted cycles
      0        640        1       0         0              0
      1        878        1      15         0            635

      registers that aren't zero
      core 0:
      core 1: r0=1 r1=7 r5=1

      words that aren't zero
      [8] 7
      [9] 7
      [16] 7

      """
  })
}

test "a peek queues as a load does" with scenarios {
  with_tool(() => {
    write_program("p.bin", shop)
    expect output_of("run p.bin --cores 3 --transfer-cycles 45 --dump") == """
      3 cores halted after 229 cycles.

      commits   1
      aborts    0
      give-ups  0

      time on all cores  cycles  share
      committed              90  17.8%
      wasted                  0   0.0%
      paused                220  43.5%
      queued                125  24.7%
      other                  71  14.0%

      line   waits  longest  cycles waited
      64-71      2       85            125

      registers that aren't zero
      core 0: r1=7 r2=7 r15=64
      core 1: r0=1 r4=7 r15=64
      core 2: r0=2 r3=7 r4=7 r15=64

      words that aren't zero
      [64] 7

      """
  })
}

test "a peek needs an address in brackets, and inside memory" with scenarios {
  with_tool(() => {
    write_file("bad.s", "peek r1, 64\nhalt\n")
    expect run_command("asm bad.s -o bad.bin") == CommandResult {
      exit_code: 1,
      stderr: "htm: bad.s:1: expected an address in brackets, and not '64'\n",
    }

    write_program("shop.bin", shop)
    expect run_command("run shop.bin --cores 2 --set r15=65536") == CommandResult {
      exit_code: 1,
      stderr: "htm: shop.bin: core 1, cycle 13, instruction 11 (peek r3, [r15]): the address is past the end of memory\n",
    }
  })
}
