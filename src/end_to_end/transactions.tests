// What run reports of ages and aborts.
import server/scenarios
import ../main { output_of, with_tool, write_program }
import ./samples { second_attempt, three_causes }

test "a retry keeps its age, and beats a transaction that began meanwhile" with scenarios {
  with_tool(() => {
    write_program("p.bin", second_attempt)
    expect output_of("run p.bin --cores 2 --per-core --dump") == """
      2 cores halted after 117 cycles.

      commits   1
      aborts    2
      give-ups  0

      time on all cores  cycles  share
      committed              89  40.5%
      wasted                114  51.8%
      paused                  0   0.0%
      other                  17   7.7%

      cause                               aborts  share  wasted cycles
      conflict with an older transaction       1  50.0%             90
      abort instruction                        1  50.0%             24

      address  aborts  share  wasted cycles
      64            1  50.0%             90

      core  cycles  commits  aborts  give-ups  wasted cycles
      0        117        1       1         0             24
      1        103        0       1         0             90

      registers that aren't zero
      core 0: r1=1 r5=1797
      core 1: r0=1 r6=1

      words that aren't zero
      [64] 1

      """
  })
}

test "after giveup, the next attempt is the younger and loses" with scenarios {
  with_tool(() => {
    write_program("p.bin", second_attempt)
    command = "run p.bin --cores 2 --set r9=0 --set r9=1 --dump --dump"
    expect output_of(command) == """
      2 cores halted after 252 cycles.

      commits   1
      aborts    2
      give-ups  1

      time on all cores  cycles  share
      committed             239  67.1%
      wasted                 99  27.8%
      paused                  0   0.0%
      other                  18   5.1%

      cause                               aborts  share  wasted cycles
      conflict with an older transaction       1  50.0%             75
      abort instruction                        1  50.0%             24

      address  aborts  share  wasted cycles
      64            1  50.0%             75

      registers that aren't zero
      core 0: r5=1797 r6=1 r9=1
      core 1: r0=1 r1=2 r9=1

      words that aren't zero
      [65] 2

      """
  })
}

test "both overflows and a plain access each abort with their own cause" with scenarios {
  with_tool(() => {
    write_program("p.bin", three_causes)
    command = "run p.bin --cores 4 --read-entries 1 --write-entries 1 --top 2 --dump"
    expect output_of(command) == """
      4 cores halted after 137 cycles.

      commits   0
      aborts    3
      give-ups  0

      time on all cores  cycles  share
      committed               0   0.0%
      wasted                234  60.6%
      paused                  0   0.0%
      other                 152  39.4%

      cause                              aborts  share  wasted cycles
      access from outside a transaction       1  33.3%            121
      read table overflow                     1  33.3%             57
      write table overflow                    1  33.3%             56

      address  aborts  share  wasted cycles
      17            1  33.3%             56
      41            1  33.3%            121

      registers that aren't zero
      core 0: r1=5 r5=3 r8=1
      core 1: r0=1 r1=5 r5=4 r8=1
      core 2: r0=2 r1=5 r5=2 r8=1
      core 3: r0=3 r1=6 r2=6 r8=1

      words that aren't zero
      [41] 5

      """
  })
}
